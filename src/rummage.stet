// The sweeper's last resort: finds a line whenever the rules allow one, however it sounds.
//
// A line that keeps the rules still does when both its pieces are cut down to the three words at
// the join. So it's enough to look for two stretches that can be joined.
import ./cart { Cart, Line, Piece, Stretch, shortest_piece, stretch_at }
import ./text { Word }

// A piece of three words. It borrows them, since there's a spot for nearly every word in the cart.
data Spot { scrap: Size, start: Size, words: [Word] } where words.size == shortest_piece

fn Spot.stretch(self) -> Stretch { stretch_at(@words, 0) }
fn Spot.piece(self) -> Piece { Piece { scrap: @scrap, start: @start, words: @words } }

// Returns a line that could be made of two of these scraps, or none if there's no such line.
pub fn find_line(cart: Cart, scraps: [Size]) -> Line? {
  proved require every scrap in scraps { cart.holds(scrap) }
  claim if result is some(line) { is_possible(cart, scraps, line) }
  claim if result is none {
    every line: Line { not is_possible(cart, scraps, line) }
  }

  spots = unsaid_spots(cart, scraps)
  if join_any(spots) is some(line) { return line }

  prove every line: Line { not is_possible(cart, scraps, line) } by {
    if is_possible(cart, scraps, line) { cart.join_is_unsaid(line) }
  }

  none
}

fn join_any(spots: [Spot]) -> Line? {
  claim if result is some(line) {
    any head in spots, tail in spots {
      can_join(head, tail) and line.head == head.piece() and line.tail == tail.piece()
    }
  }

  claim if result is none {
    every head in spots, tail in spots { not can_join(head, tail) }
  }

  groups = spots.group_by(spot => spot.words[2].key)
  var heads_by_word = Map<Text, List<Spot>>()
  for word, heads in groups {
    invariant every other, all in groups {
      _rest.has(other) or heads_by_word.get(other) is some(kept) and stands_in_for(kept, all)
    }

    invariant every other, _ in heads_by_word { groups.has(other) }

    heads_by_word[word] = stand_ins(heads)
  }

  prove every word, all in groups {
    every head in all { spots.has(head) and head.words[2].key == word }
  }

  for at, tail in spots {
    invariant every earlier in spots[..at], head in spots { not can_join(head, earlier) }

    heads = heads_by_word.get(tail.words[0].key) else continue
    if heads.first_where(head => can_share_line(head, tail)) is some(head) {
      spec all = groups.get(tail.words[0].key) else []
      prove stands_in_for(heads, all)
      prove spots.has(head) and can_join(head, tail)
      return Line { head: head.piece(), tail: tail.piece() }
    }
  }

  none
}

fn unsaid_spots(cart: Cart, scraps: [Size]) -> List<Spot> {
  proved require every scrap in scraps { scrap < cart.scraps.size }
  claim every spot in result {
    scraps.has(spot.scrap)
      and is_free(cart, spot.scrap, spot.start)
      and spot.words == cart.scraps[spot.scrap].passage.words[spot.start..spot.start + 3]
  }

  claim every scrap in scraps, start: Size {
    if is_free(cart, scrap, start) {
      any spot in result { spot.scrap == scrap and spot.start == start }
    }
  }

  var spots = List<Spot>()
  for scrap in scraps {
    words = cart.scraps[scrap].passage.words
    for start in 0..words.size - 2 {
      spot = Spot { scrap, start, words: words[start..start + shortest_piece] }
      if not cart.has_said(spot.stretch()) { spots.push(spot) }
    }
  }

  spots
}

fn can_share_line(head: Spot, tail: Spot) -> Bool {
  head.scrap != tail.scrap and head.stretch() != tail.stretch()
}

// Returns at most five of the heads, one of which suits any tail that some head does. Trying every
// head with every tail would take hours on one long scrap, or on many copies of a short one.
//
// A tail that can't have the first head shares either its scrap or its stretch. So keep a head that
// differs from the first in that way, and a spare in case the tail matches that one the other way.
fn stand_ins(heads: [Spot]) -> List<Spot> {
  claim stands_in_for(result, heads)

  first = heads.first() else return []
  var kept: List<Spot> = [first]
  if heads.first_where(head => head.scrap != first.scrap) is some(other) {
    kept.push(other)
    spare =
      heads.first_where(head => head.scrap != first.scrap and head.stretch() != other.stretch())
    if spare is some(head) { kept.push(head) }
  }

  if heads.first_where(head => head.stretch() != first.stretch()) is some(other) {
    kept.push(other)
    spare =
      heads.first_where(head => head.stretch() != first.stretch() and head.scrap != other.scrap)
    if spare is some(head) { kept.push(head) }
  }

  kept
}

// The terms that the claims use.

spec fn is_possible(cart: Cart, scraps: [Size], line: Line) -> Bool {
  cart.allows(line) and scraps.has(line.head.scrap) and scraps.has(line.tail.scrap)
}

spec fn can_join(head: Spot, tail: Spot) -> Bool {
  head.words[2].key == tail.words[0].key and can_share_line(head, tail)
}

// Three words start there, and they haven't been said.
spec fn is_free(cart: Cart, scrap: Int, start: Int) -> Bool {
  0 <= scrap < cart.scraps.size
    and 0 <= start <= cart.scraps[scrap].passage.words.size - 3
    and not cart.has_said(stretch_at(cart.scraps[scrap].passage.words, start))
}

// The kept heads are some of the heads, and one of them suits any tail that some head does.
spec fn stands_in_for(kept: [Spot], heads: [Spot]) -> Bool {
  opaque
  every head in kept { heads.has(head) } and every head in heads, tail: Spot {
    if can_share_line(head, tail) {
      any other in kept { can_share_line(other, tail) }
    }
  }
}
