// One night's conversation. It takes a line that was typed, and returns the lines to print.
import unicode
import ./cart { Cart, Scrap }
import ./poet
import ./street { Street }
import ./subject { Subject }
import ./text { Passage }

const help: List<Text> = [
  "/quit       say good night",
  "Type anything else to tell him about your day.",
]

pub type Night { cart: Cart, street: Street, pub readonly is_over: Bool = false }

pub fn Night.new(seed: u64, scraps: Size) -> Night {
  var night = Night { cart: Cart(), street: Street(seed) }
  night.sweep(scraps)
  night
}

pub fn Night.greeting(self) -> List<Text> {
  [
    "The shops have shut. A sweeper stops his cart beside you, with {@stock()} in it.",
    "Tell him about your day, or type /help.",
    "",
  ]
}

pub fn Night.farewell(self) -> List<Text> {
  ["He touches his cap, and wheels {@stock()} off into the dark."]
}

pub fn Night.hear(edit self, typed: Str) -> List<Text> {
  reply = match unicode.words(typed) {
    [] => []
    [first, ..] if not first.starts_with("/") => @talk(text.read(typed))
    ["/help"] => help
    ["/quit"] => {
      @is_over = true
      []
    }
    else => ["He doesn't follow. /help lists what he understands."]
  }

  if reply.is_empty() { [] } else { [""] + reply + [""] }
}

// What he's told falls in after he has answered, so that he doesn't just say it back.
fn Night.talk(edit self, told: Passage) -> List<Text> {
  first_line = @cart.lines.size
  var reply: List<Text> = match poet.answer(edit @cart, Subject.of(told)) {
    :poem => @poem(first_line) + [""]
    :nothing_relevant => ["\"Nothing left in the cart touches on that,\" he says."]
    :nothing_joins => ["\"I've a little on that,\" he says, \"but nothing that will join up.\""]
  }

  used = 2 * (@cart.lines.size - first_line)
  sentences = told.sentences()
  for sentence in sentences { @cart.gather(Scrap { source: :yours, passage: sentence }) }

  reply.push("({used} used, {sentences.size} of yours picked up, {@cart.remaining()} in the cart)")
  reply
}

// Lines are numbered through the whole night.
fn Night.poem(self, first_line: Size) -> List<Text> {
  var printed = List<Text>()
  for at in first_line..@cart.lines.size {
    printed.push("{"{at + 1}".pad_start(4)}  {text.quote(@cart.lines[at].words())}")
  }

  printed
}

fn Night.sweep(edit self, scraps: Size) {
  for _ in 0..scraps { @cart.gather(@street.find_scrap()) }
}

fn Night.stock(self) -> Text { @cart.remaining().with_noun("scrap", "scraps") }
