// One night's conversation. It takes a line that was typed, and returns the lines to print.
part of night

const scraps_per_sweep = 100

const help: List<Text> = [
  "/unpick N     show where line N came from, or the last line if there's no N",
  "/poems N      show the poems of night N, or all of them if there's no N",
  "/paste TEXT   give him a scrap",
  "/paste        give him several, with a blank line between them and /done after the last",
  "/fix OLD NEW  put NEW in place of OLD in the unused scraps that you said or pasted",
  "/sweep        have him gather {scraps_per_sweep} more from the street",
  "/cart         list what's in the cart",
  "/quit         say good night",
  "Type anything else to tell him about your day.",
]

pub fn Night.greeting(self) -> List<Text> {
  var lines: List<Text> = [
    "The shops have shut. A sweeper stops his cart beside you, with {@stock()} in it.",
  ]
  if @number > 1 { lines.push("He knows you. This is night {@number}.") }

  lines + ["Tell him about your day, or type /help.", ""]
}

// Ends the night, which also ends any paste.
pub fn Night.farewell(edit self) -> List<Text> {
  set_apart(@finish_pasting()) + ["He touches his cap, and wheels {@stock()} off into the dark."]
}

pub fn Night.hear(edit self, typed: Str) -> List<Text> {
  // Outside a paste, all that isn't a command falls into the cart. Nothing else uses a scrap up.
  spec said = unicode.trim(typed)
  claim if old @pasting is none and not said.is_empty() and not said.starts_with("/") {
    has_fallen_in(old @cart, @cart, :yours, text.read(said).sentences())
      and result.size > 2
      and result[0] == ""
      and result[result.size - 1] == ""
      and is_reply(result[1..result.size - 1], old @cart, @cart, Subject.of(text.read(said)))
  } else {
    @cart.lines == old @cart.lines
  }

  // Only /fix changes a scrap.
  claim (old @cart.scraps).is_prefix_of(@cart.scraps)
    or (old @pasting is none and unicode.words(said) is ["/fix", _, _])

  line = unicode.trim(typed)
  if line == "/quit" {
    @is_over = true
    return []
  }

  if edit @pasting is some(lines) {
    if line == "/done" { return set_apart(@finish_pasting()) }

    lines.push(line)
    return []
  }

  if line.is_empty() { return [] }

  set_apart(if line.starts_with("/") { @obey(unicode.words(line)) } else { @talk(text.read(line)) })
}

fn Night.obey(edit self, command: [Str]) -> List<Text> {
  claim command is ["/fix", _, _] or (old @cart.scraps).is_prefix_of(@cart.scraps)

  match command {
    ["/unpick"] => @unpick(@cart.lines.size)
    ["/unpick", number] => @unpick(number.to_int())
    ["/poems"] => @show_poems(@poems)
    ["/poems", number] => @show_night(number.to_int())
    ["/paste"] => {
      @pasting = []
      ["He holds out the shovel. Leave a blank line between scraps, and end with /done."]
    }
    ["/paste", ..] => @paste([command[1..].join(" ")])
    ["/fix", wrong, right] => @fix(wrong, right)
    ["/fix", ..] => [needs_two_words]
    ["/sweep"] => {
      @sweep(scraps_per_sweep)
      ["He sweeps another street. " + @tally("{scraps_per_sweep} picked up")]
    }
    ["/cart"] => show.contents(@cart) + [@tally()]
    ["/help"] => help
    else => ["He doesn't follow. /help lists what he understands."]
  }
}

fn Night.finish_pasting(edit self) -> List<Text> {
  lines = @pasting.take() else return []
  @paste(lines)
}

// Each paragraph that has a word in it is a scrap.
fn Night.paste(edit self, lines: [Text]) -> List<Text> {
  claim has_fallen_in(old @cart, @cart, :pasted, text.read_paragraphs(lines))
  claim @cart.lines == old @cart.lines

  passages = text.read_paragraphs(lines)
  picked_up = passages.size
  @cart.gather_all(:pasted, passages)
  [@tally("{picked_up} picked up")]
}

fn set_apart(reply: [Text]) -> List<Text> {
  if reply.is_empty() { [] } else { [""] + reply + [""] }
}

// Returns any counts and then how many scraps are left, as in "(2 fixed, 5 in the cart)".
fn Night.tally(self, counts: Str = "") -> Text {
  separator = if counts.is_empty() { "" } else { ", " }
  "({counts}{separator}{@cart.remaining()} in the cart)"
}

fn Night.stock(self) -> Text { @cart.remaining().with_noun("scrap", "scraps") }
