import random
import ./helpers { cart_of }

// Every run of words in every scrap, of any size.
fn all_pieces(cart: Cart) -> List<Piece> {
  var pieces = List<Piece>()
  for scrap, found in cart.scraps {
    words = found.passage.words
    for end in 1..=words.size {
      for start in 0..end {
        pieces.push(Piece { scrap, start, words: words[start..end] })
      }
    }
  }

  pieces
}

// Offers the cart every head with every tail, until it takes one.
fn can_recite_any(take cart: Cart) -> Bool {
  pieces = all_pieces(cart)
  for head in pieces {
    for tail in pieces {
      if cart.recite(Line { head, tail }) { return true }
    }
  }

  false
}

test "he finds a line just when trying every pair of pieces does" (seed: u64) {
  // With two words, most stretches are in several scraps, and many are soon said.
  var rng = random.new(seed), writings = List<Text>()
  for _ in 0..rng.between(2, 6) {
    words = List<Text>.filled_by(rng.between(2, 6), _ => if rng.chance(0.5) { "a" } else { "b" })
    writings.push(words.join(" "))
  }

  var cart = cart_of(writings.map(writing => writing[..]))
  loop {
    unused = List<Size>.filled_by(writings.size, at => at).filter(scrap => cart.holds(scrap))
    line = find_line(cart, unused) else break
    expect cart.recite(line)
  }

  expect not can_recite_any(cart)
}

test "he uses only the scraps that he's offered" {
  cart = cart_of(["out in rain", "rain for roses", "rain or shine"])
  expect find_line(cart, [0, 2])?.tail.scrap == 2 and find_line(cart, [1, 2]) is none
}
