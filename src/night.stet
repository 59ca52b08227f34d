// One night's conversation. It takes a line that was typed, and returns the lines to print.
import unicode
import ./cart { Cart, Scrap }
import ./poet
import ./show
import ./street { Street }
import ./subject { Subject }
import ./text { Passage }

const help: List<Text> = [
  "/unpick N   show where line N came from, or the last line if there's no N",
  "/quit       say good night",
  "Type anything else to tell him about your day.",
]

pub type Night { cart: Cart, street: Street, pub readonly is_over: Bool = false }

pub fn Night.new(seed: u64, scraps: Size) -> Night {
  var night = Night { cart: Cart(), street: Street(seed) }
  night.sweep(scraps)
  night
}

pub fn Night.greeting(self) -> List<Text> {
  [
    "The shops have shut. A sweeper stops his cart beside you, with {@stock()} in it.",
    "Tell him about your day, or type /help.",
    "",
  ]
}

pub fn Night.farewell(self) -> List<Text> {
  ["He touches his cap, and wheels {@stock()} off into the dark."]
}

pub fn Night.hear(edit self, typed: Str) -> List<Text> {
  reply = match unicode.words(typed) {
    [] => []
    [first, ..] if not first.starts_with("/") => @talk(text.read(typed))
    ["/unpick"] => @unpick(@cart.lines.size)
    ["/unpick", number] => @unpick(number.to_int())
    ["/help"] => help
    ["/quit"] => {
      @is_over = true
      []
    }
    else => ["He doesn't follow. /help lists what he understands."]
  }

  if reply.is_empty() { [] } else { [""] + reply + [""] }
}

// What he's told falls in after he has answered, so that he doesn't just say it back.
fn Night.talk(edit self, told: Passage) -> List<Text> {
  first_line = @cart.lines.size
  answer = poet.answer(edit @cart, Subject.of(told))
  said = @cart.lines.size - first_line
  var reply: List<Text> = match answer {
    :poem => List<Text>.filled_by(said, at => show.line(@cart, first_line + at)) + [""]
    :nothing_relevant => ["\"Nothing left in the cart touches on that,\" he says."]
    :nothing_joins => ["\"I've a little on that,\" he says, \"but nothing that will join up.\""]
  }

  used = 2 * said
  sentences = told.sentences()
  for sentence in sentences { @cart.gather(Scrap { source: :yours, passage: sentence }) }

  reply.push("({used} used, {sentences.size} of yours picked up, {@cart.remaining()} in the cart)")
  reply
}

fn Night.unpick(self, number: Int?) -> List<Text> {
  said = @cart.lines.size
  if said == 0 { return ["He hasn't said a line yet."] }
  if number is some(chosen) and 1 <= chosen <= said { return show.unpicked(@cart, chosen - 1) }

  ["There's no such line. They go from 1 to {said}."]
}

fn Night.sweep(edit self, scraps: Size) {
  for _ in 0..scraps { @cart.gather(@street.find_scrap()) }
}

fn Night.stock(self) -> Text { @cart.remaining().with_noun("scrap", "scraps") }
