// Puts lines and scraps into words for the terminal.
import ./cart { Cart, Piece }
import ./text { Word }

// How many words of a long scrap are shown on each side of a piece.
const context_words = 25

// Lines and scraps are numbered from 1, through the whole night.
fn numbered(at: Size, words: Str) -> Text { "{"{at + 1}".pad_start(4)}  {words}" }

pub fn line(cart: Cart, at: Size) -> Text { numbered(at, text.quote(cart.lines[at].words())) }

pub fn unpicked(cart: Cart, at: Size) -> List<Text> {
  (head, tail) = (cart.lines[at].head, cart.lines[at].tail)
  [
    line(cart, at),
    "",
    "It starts in {origin(cart, head)}:",
    "      {in_context(cart, head)}",
    "and turns on \"{tail.words[0].spelling}\" into {origin(cart, tail)}:",
    "      {in_context(cart, tail)}",
  ]
}

pub fn contents(cart: Cart) -> List<Text> {
  var listed = List<Text>()
  for at, scrap in cart.scraps {
    if not cart.holds(at) { continue }

    writing = on_one_line(scrap.passage.opening + written(scrap.passage.words))
    listed.push(numbered(at, "{scrap.source.description}: {writing}"))
  }

  listed
}

fn origin(cart: Cart, piece: Piece) -> Text {
  "scrap {piece.scrap + 1}, {cart.scraps[piece.scrap].source.description}"
}

// Returns the piece's scrap, with brackets around the piece.
fn in_context(cart: Cart, piece: Piece) -> Text {
  passage = cart.scraps[piece.scrap].passage
  before = passage.words[..piece.start]
  after = passage.words[piece.start + piece.words.size..]
  (last, inner) = (piece.words[piece.words.size - 1], piece.words[..piece.words.size - 1])
  var shown: Text = if before.size > context_words { "… " } else { passage.opening }
  shown.add(written(before.last_items(context_words)))
  shown.add("[{written(inner)}{last.spelling}]{last.gap}")
  shown.add(written(after.first_items(context_words)))
  if after.size > context_words { shown.add("…") }

  on_one_line(shown)
}

fn written(words: [Word]) -> Text { words.map(word => word.spelling + word.gap).join("") }
fn on_one_line(writing: Str) -> Text { writing.trim().replace("\n", " / ") }
