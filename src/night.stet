// One night's conversation. It takes a line that was typed, and returns the lines to print.
import unicode
import ./cart { Cart, Scrap, has_fallen_in, is_fixed, is_reread_if_unused, keeps_the_rules, to_fix }
import ./memory { Extent, Memory, Poem, Revision }
import ./poet
import ./show
import ./street { Street }
import ./subject { Subject }
import ./text { Passage }

part night/answering, night/fixing, night/recalling, night/saving, night/tipping

const help: List<Text> = [
  "/unpick N     show where line N came from, or the last line if there's no N",
  "/poems N      show the poems of night N, or all of them if there's no N",
  "/paste TEXT   give him a scrap",
  "/paste        give him several, with a blank line between them and /done after the last",
  "/fix OLD NEW  put NEW in place of OLD in the unused scraps that you said or pasted",
  "/sweep        have him gather {scraps_per_sweep} more from the street",
  "/cart         list what's in the cart",
  "/quit         say good night",
  "Type anything else to tell him about your day.",
]

const first_litter = 300
const later_litter = 100
const scraps_per_sweep = 100

pub type Night {
  cart: Cart,
  street: Street,
  number: Size,
  poems: List<Poem>,
  revised: List<Size> = [],     // each scrap's position, each time that it was fixed or reread
  pasting: List<Text>? = none,  // the lines since /paste, until /done
  pub readonly is_over: Bool = false,
}
  // Nothing that's typed can change a line or a used scrap, so a line always unpicks the same way.
  // A scrap keeps its number and its source, and changes only if it may be fixed and is noted.
  claim every method {
    (old @cart.lines).is_prefix_of(@cart.lines)
      and (old @revised).is_prefix_of(@revised)
      and differs_only_at(@revised[old @revised.size..], old @cart, @cart)
  }
  claim every method { (old @poems).is_prefix_of(@poems) and @number == old @number }
  // Every line is in just one poem.
  claim @number >= 1 and memory.is_history(@poems, @cart.lines.size, @number)

// Begins the night after those that he remembers. Returns none if they broke his rules.
pub fn Night.after(take past: Memory, seed: u64, litter: Size?) -> Night? {
  // It's the next night, and he has every scrap, line and poem in its old place.
  claim if result is some(night) {
    night.number == (old past).nights + 1
      and (old past).scraps.size <= night.cart.scraps.size
      and every at, was in (old past).scraps {
        is_reread_if_unused((old past).lines, at, was, night.cart.scraps[at])
      }
      and night.cart.lines == (old past).lines
      and night.poems == (old past).poems
  }

  // Any scrap that has changed is noted, to be saved.
  claim if result is some(night) {
    every at, was in (old past).scraps { night.cart.scraps[at] == was or night.revised.has(at) }
  }

  claim (result is not none) == (is_restorable(old past) and (old past).nights < 1 << 56)

  Memory { nights, scraps, lines, poems, .. } = take past
  if not memory.are_in_order(poems, lines.size, nights) { return none }

  // A scrap that's reread has to be saved again, since its line will go by the new words.
  var cart = try Cart.restore(scraps, lines)
  revised = cart.reread_unused()
  var night = Night { cart, street: Street(seed), number: try Size.of(nights + 1), poems, revised }
  night.sweep(litter else if nights == 0 { first_litter } else { later_litter })
  night
}

pub fn Night.greeting(self) -> List<Text> {
  var lines: List<Text> = [
    "The shops have shut. A sweeper stops his cart beside you, with {@stock()} in it.",
  ]
  if @number > 1 { lines.push("He knows you. This is night {@number}.") }

  lines + ["Tell him about your day, or type /help.", ""]
}

// Ends the night, which also ends any paste.
pub fn Night.farewell(edit self) -> List<Text> {
  set_apart(@finish_pasting()) + ["He touches his cap, and wheels {@stock()} off into the dark."]
}

pub fn Night.hear(edit self, typed: Str) -> List<Text> {
  // Outside a paste, all that isn't a command falls into the cart. Nothing else uses a scrap up.
  spec said = unicode.trim(typed)
  claim if old @pasting is none and not said.is_empty() and not said.starts_with("/") {
    has_fallen_in(old @cart, @cart, :yours, text.read(said).sentences())
      and result.size > 2
      and result[0] == ""
      and result[result.size - 1] == ""
      and is_reply(result[1..result.size - 1], old @cart, @cart, Subject.of(text.read(said)))
  } else {
    @cart.lines == old @cart.lines
  }

  // Only /fix changes a scrap.
  claim (old @cart.scraps).is_prefix_of(@cart.scraps)
    or (old @pasting is none and unicode.words(said) is ["/fix", _, _])

  line = unicode.trim(typed)
  if line == "/quit" {
    @is_over = true
    return []
  }

  if edit @pasting is some(lines) {
    if line == "/done" { return set_apart(@finish_pasting()) }

    lines.push(line)
    return []
  }

  if line.is_empty() { return [] }

  set_apart(if line.starts_with("/") { @obey(unicode.words(line)) } else { @talk(text.read(line)) })
}

fn set_apart(reply: [Text]) -> List<Text> {
  if reply.is_empty() { [] } else { [""] + reply + [""] }
}

fn Night.obey(edit self, command: [Str]) -> List<Text> {
  claim command is ["/fix", _, _] or (old @cart.scraps).is_prefix_of(@cart.scraps)

  match command {
    ["/unpick"] => @unpick(@cart.lines.size)
    ["/unpick", number] => @unpick(number.to_int())
    ["/poems"] => @show_poems(@poems)
    ["/poems", number] => @show_night(number.to_int())
    ["/paste"] => {
      @pasting = []
      ["He holds out the shovel. Leave a blank line between scraps, and end with /done."]
    }
    ["/paste", ..] => @paste([command[1..].join(" ")])
    ["/fix", wrong, right] => @fix(wrong, right)
    ["/fix", ..] => [needs_two_words]
    ["/sweep"] => {
      @sweep(scraps_per_sweep)
      ["He sweeps another street. ({scraps_per_sweep} picked up, {@cart.remaining()} in the cart)"]
    }
    ["/cart"] => show.contents(@cart) + ["({@cart.remaining()} in the cart)"]
    ["/help"] => help
    else => ["He doesn't follow. /help lists what he understands."]
  }
}

fn Night.finish_pasting(edit self) -> List<Text> {
  lines = @pasting.take() else return []
  @paste(lines)
}

// Each paragraph that has a word in it is a scrap.
fn Night.paste(edit self, lines: [Text]) -> List<Text> {
  claim has_fallen_in(old @cart, @cart, :pasted, text.read_paragraphs(lines))
  claim @cart.lines == old @cart.lines

  passages = text.read_paragraphs(lines)
  picked_up = passages.size
  @cart.gather_all(:pasted, passages)
  ["({picked_up} picked up, {@cart.remaining()} in the cart)"]
}

fn Night.sweep(edit self, scraps: Size) {
  claim @cart.scraps.size == old @cart.scraps.size + scraps and @cart.lines == old @cart.lines

  for _ in 0..scraps { @cart.gather(@street.find_scrap()) }
}

fn Night.stock(self) -> Text { @cart.remaining().with_noun("scrap", "scraps") }

// The terms that the claims use.

// Every scrap is in its old place, from its old source. Any that has changed is one of these, and
// could be fixed.
spec fn differs_only_at(revised: [Size], before: Cart, after: Cart) -> Bool {
  before.scraps.size <= after.scraps.size and every at, scrap in before.scraps {
    after.scraps[at] == scrap
      or (revised.has(at) and before.may_fix(at) and after.scraps[at].source == scrap.source)
  }
}

// Each line keeps the rules, and is in just one poem.
spec fn is_restorable(past: Memory) -> Bool {
  memory.is_history(past.poems, past.lines.size, past.nights)
    and every at, line in past.lines { keeps_the_rules(past.scraps, past.lines[..at], line) }
}
