import ./helpers { cart_of }

fn example() -> Cart {
  cart_of([
    "I waited in the rain, all night.",
    "Rain or shine we deliver",
    "I WAITED IN THE rain again",
    "no rain no rain no rain",
    "rain for the roses",
  ])
}

fn Cart.piece(self, scrap: Size, start: Size, end: Size) -> Piece {
  Piece { scrap, start, words: @scraps[scrap].passage.words[start..end] }
}

test "a line says its shared word once, and takes just its scraps out of the cart" {
  var cart = example()
  expect cart.recite(Line { head: cart.piece(0, 0, 5), tail: cart.piece(1, 0, 5) })
  expect text.quote(cart.lines[0].words()) == "I waited in the rain or shine we deliver"
  expect not cart.holds(0) and not cart.holds(1) and cart.holds(2) and not cart.holds(5)
  expect cart.remaining() == 3
}

test "a line that breaks a rule is refused" {
  var cart = example()
  (head, tail) = (cart.piece(0, 0, 5), cart.piece(1, 0, 5))
  made_up = Piece { ..head, words: text.read("I danced in the rain, all").words[..5] }
  expect not cart.recite(Line { head: made_up, tail })
  expect not cart.recite(Line { head: Piece { ..head, scrap: 9 }, tail })
  expect not cart.recite(Line { head: cart.piece(0, 0, 4), tail })  // "the" isn't "Rain".
  expect not cart.recite(Line { head, tail: cart.piece(0, 4, 7) })  // It stays in one scrap.
  expect not cart.recite(Line { head, tail: cart.piece(1, 0, 2) })  // The tail is too short.
  expect not cart.recite(Line { head, tail: cart.piece(3, 1, 6) })  // The tail repeats itself.
  expect cart.lines.is_empty() and cart.remaining() == 5
}

test "words that were said aren't said again, even from another scrap" {
  var cart = example()
  expect cart.recite(Line { head: cart.piece(0, 0, 5), tail: cart.piece(1, 0, 5) })
  expect not cart.recite(Line { head: cart.piece(2, 2, 5), tail: cart.piece(4, 0, 4) })
  expect cart.recite(Line { head: cart.piece(3, 1, 4), tail: cart.piece(4, 0, 4) })
}

test "the words across a join can't also be elsewhere in the line" {
  var cart = cart_of(["good coffee for me and good coffee", "coffee for you"])
  tail = cart.piece(1, 0, 3)
  expect not cart.recite(Line { head: cart.piece(0, 0, 7), tail })
  expect cart.recite(Line { head: cart.piece(0, 1, 7), tail })
}

fn word(writing: Str) -> Word { text.read_word(writing) else panic("not a word") }

test "a fix reaches just the scraps that you said or pasted" {
  var cart = Cart()
  sources: List<Source> = [:shopping_list, :yours, :flyer, :love_note, :page("a"), :pasted]
  for source in sources {
    cart.gather(Scrap { source, passage: text.read("teh end, teh") })
  }

  expect cart.fix(word("teh"), word("the")) == [1, 5]
  for at, scrap in cart.scraps {
    expect scrap.source == sources[at]
    expect scrap.passage.writing() == if at is 1 | 5 { "the end, the" } else { "teh end, teh" }
  }
}

test "a fix leaves a used scrap alone, inside its piece and outside it" {
  var cart = example()
  expect cart.recite(Line { head: cart.piece(0, 1, 5), tail: cart.piece(1, 0, 5) })

  used = copy cart.scraps[..2]
  expect cart.fix(word(each("I", "waited")), word("we")) == [2]
  expect cart.scraps[..2] == used and Cart.restore(cart.scraps, cart.lines) is not none
}
