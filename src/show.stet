// Puts lines and scraps into words for the terminal.
import ./cart { Cart, Line, Piece, Scrap, is_unused }
import ./memory { Poem }
import ./text { Passage }

// How many words of a long scrap are shown on each side of a piece.
const context_words = 25

// What a scrap's line breaks are shown as.
const line_break = " / "

// Lines and scraps are numbered from 1, through the cart's whole life.
fn margin(at: Size) -> Text {
  claim result == signed_decimal(at + 1).pad_start(4, ' ') + "  "

  "{at + 1}".pad_start(4) + "  "
}

pub fn line(cart: Cart, at: Size) -> Text {
  require at < cart.lines.size

  // He speaks the head and then the tail, with the shared word once, and nothing else.
  claim result == numbered(at, cart.lines[at])

  margin(at) + text.quote(cart.lines[at].words())
}

pub spec fn numbered(at: Int, said: Line) -> [u8] {
  signed_decimal(at + 1).pad_start(4, ' ') + "  " + said.spoken()
}

pub fn poem(cart: Cart, said: Poem) -> List<Text> {
  require said.start <= said.end <= cart.lines.size

  // Under its heading are its lines, just as he said them.
  claim result.size == 1 + said.end - said.start
  claim every at in said.start..said.end {
    result[1 + at - said.start] == numbered(at, cart.lines[at])
  }

  ["Night {said.night}: {said.told}"]
    + List<Text>.filled_by(said.end - said.start, at => line(cart, said.start + at))
}

pub fn unpicked(cart: Cart, at: Size) -> List<Text> {
  require at < cart.lines.size

  // It repeats the line, names the scraps that its pieces are from, and brackets those pieces.
  spec said = cart.lines[at]
  claim result.size == 6 and result[0] == line(cart, at)
  claim result[2] == "It starts in {origin(cart, said.head)}:"
  claim result[3] == "      {in_context(cart, said.head)}"
  claim result[4]
    == "and turns on \"{said.tail.words[0].spelling}\" into {origin(cart, said.tail)}:"
  claim result[5] == "      {in_context(cart, said.tail)}"

  (head, tail) = (cart.lines[at].head, cart.lines[at].tail)
  [
    line(cart, at),
    "",
    "It starts in {origin(cart, head)}:",
    "      {in_context(cart, head)}",
    "and turns on \"{tail.words[0].spelling}\" into {origin(cart, tail)}:",
    "      {in_context(cart, tail)}",
  ]
}

pub fn contents(cart: Cart) -> List<Text> {
  // It lists just the scraps that no line has used, once each and in order.
  spec unused = range_list(0, cart.scraps.size).filter(at => is_unused(cart.lines, at))
  claim result.size == unused.size == cart.remaining()
  claim every row, at in unused { result[row] == entry(at, cart.scraps[at]) }

  var listed = List<Text>()
  for at, scrap in cart.scraps {
    spec done = range_list(0, at).filter(other => is_unused(cart.lines, other))

    invariant listed.size == done.size

    if cart.holds(at) { listed.push(entry(at, scrap)) }
  }

  listed
}

fn entry(at: Size, scrap: Scrap) -> Text {
  writing = on_one_line(scrap.passage.opening) + text.write(scrap.passage.words, line_break)
  "{margin(at)}{scrap.source.description()}: {writing.trim()}"
}

fn origin(cart: Cart, piece: Piece) -> Text {
  spec source = cart.scraps[piece.scrap].source
  claim result == "scrap ".bytes + signed_decimal(piece.scrap + 1) + ", " + source.description()

  "scrap {piece.scrap + 1}, {cart.scraps[piece.scrap].source.description()}"
}

// Returns the piece's scrap, with brackets around the piece.
fn in_context(cart: Cart, piece: Piece) -> Text {
  spec count = brackets_for(cart.scraps[piece.scrap].passage)
  claim result
    == lead_up(cart.scraps[piece.scrap].passage, piece.start).bytes
      + "[".repeat(count)
      + text.quoted(piece.words, " / ")
      + "]".repeat(count)
      + follow_on(cart.scraps[piece.scrap].passage, piece.start + piece.words.size).bytes

  passage = cart.scraps[piece.scrap].passage
  end = piece.start + piece.words.size
  brackets = brackets_for(passage)
  marked = "[".repeat(brackets) + text.quote(piece.words, line_break) + "]".repeat(brackets)
  "{lead_up(passage, piece.start)}{marked}{follow_on(passage, end)}"
}

// A piece gets more brackets than its scrap has in a row, so that they stand out.
fn brackets_for(passage: Passage) -> Size {
  claim result >= 1

  var most = most_brackets_in_a_row(passage.opening)
  for word in passage.words { most = max(most, most_brackets_in_a_row(word.gap)) }

  most + 1
}

fn most_brackets_in_a_row(marks: [u8]) -> Size {
  marks.chunks_by(mark => mark).filter(run => run[0] is '[' | ']').map(run => run.size).max() else 0
}

fn lead_up(passage: Passage, start: Size) -> Text {
  opening = if start > context_words { "… " } else { on_one_line(passage.opening) }
  opening + text.write(passage.words[..start].last_items(context_words), line_break)
}

fn follow_on(passage: Passage, end: Size) -> Text {
  after = passage.words[end..]
  gap = on_one_line(passage.words[end - 1].gap)
  shown = gap + text.write(after.first_items(context_words), line_break)
  if after.size > context_words { "{shown}…" } else { shown.trim_end() }
}

fn on_one_line(writing: Str) -> Text { writing.replace("\n", line_break) }
