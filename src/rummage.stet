// The sweeper's last resort: finds a line whenever the rules allow one, however it sounds.
//
// A line that keeps the rules still does when both its pieces are cut down to the three words at
// the join. So it's enough to look for two stretches that can be joined.
import ./cart { Cart, Line, Piece, Stretch, shortest_piece, stretch_at }
import ./text { Word }

// A piece of three words. It borrows them, since there's a spot for nearly every word in the cart.
data Spot { scrap: Size, start: Size, words: [Word] } where words.size == shortest_piece

fn Spot.stretch(self) -> Stretch { stretch_at(@words, 0) }
fn Spot.piece(self) -> Piece { Piece { scrap: @scrap, start: @start, words: @words } }

// Returns a line that could be made of two of these scraps, or none if there's no such line.
pub fn find_line(cart: Cart, scraps: [Size]) -> Line? {
  spots = unsaid_spots(cart, scraps)
  groups = spots.group_by(spot => spot.words[2].key)
  var heads_by_word = Map<Text, List<Spot>>()
  for word, heads in groups { heads_by_word[word] = stand_ins(heads) }

  for tail in spots {
    heads = heads_by_word.get(tail.words[0].key) else continue
    if heads.first_where(head => can_share_line(head, tail)) is some(head) {
      return Line { head: head.piece(), tail: tail.piece() }
    }
  }

  none
}

fn unsaid_spots(cart: Cart, scraps: [Size]) -> List<Spot> {
  var spots = List<Spot>()
  for scrap in scraps {
    words = cart.scraps[scrap].passage.words
    for start in 0..words.size - 2 {
      spot = Spot { scrap, start, words: words[start..start + shortest_piece] }
      if not cart.has_said(spot.stretch()) { spots.push(spot) }
    }
  }

  spots
}

fn can_share_line(head: Spot, tail: Spot) -> Bool {
  head.scrap != tail.scrap and head.stretch() != tail.stretch()
}

// Returns at most five of the heads, one of which suits any tail that some head does. Trying every
// head with every tail would take hours on one long scrap, or on many copies of a short one.
//
// A tail that can't have the first head shares either its scrap or its stretch. So keep a head that
// differs from the first in that way, and a spare in case the tail matches that one the other way.
fn stand_ins(heads: [Spot]) -> List<Spot> {
  first = heads.first() else return []
  var kept: List<Spot> = [first]
  if heads.first_where(head => head.scrap != first.scrap) is some(other) {
    kept.push(other)
    spare =
      heads.first_where(head => head.scrap != first.scrap and head.stretch() != other.stretch())
    if spare is some(head) { kept.push(head) }
  }

  if heads.first_where(head => head.stretch() != first.stretch()) is some(other) {
    kept.push(other)
    spare =
      heads.first_where(head => head.stretch() != first.stretch() and head.scrap != other.scrap)
    if spare is some(head) { kept.push(head) }
  }

  kept
}
