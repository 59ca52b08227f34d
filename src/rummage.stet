// The sweeper's last resort: finds a line whenever the rules allow one, however it sounds.
//
// A line that keeps the rules still does when both its pieces are cut down to the three words at
// the join. So it's enough to look for two stretches that can be joined.
import ./cart { Cart, Line, Piece, Stretch, shortest_piece, stretch_across, stretch_at }
import ./text { Word }

// A piece of three words. It borrows them, since there's a spot for nearly every word in the cart.
data Spot { scrap: Size, start: Size, words: [Word] } where words.size == shortest_piece

fn Spot.stretch(self) -> Stretch { stretch_at(@words, 0) }
fn Spot.piece(self) -> Piece { Piece { scrap: @scrap, start: @start, words: @words } }

// Returns a line that could be made of two of these scraps, or none if there's no such line.
pub fn find_line(cart: Cart, scraps: [Size]) -> Line? {
  proved require every scrap in scraps { cart.holds(scrap) }
  claim if result is some(line) { is_possible(cart, scraps, line) }
  claim if result is none {
    every line: Line { not is_possible(cart, scraps, line) }
  }

  spots = unsaid_spots(cart, scraps)
  if join_any(cart, spots) is some(line) { return line }

  prove every line: Line { not is_possible(cart, scraps, line) } by {
    if is_possible(cart, scraps, line) { cart.join_is_unsaid(line) }
  }

  none
}

fn join_any(cart: Cart, spots: [Spot]) -> Line? {
  claim if result is some(line) { is_made_of(cart, spots, spots, line) }
  claim if result is none { none_join(cart, spots, spots) }

  tails_by_word = spots.group_by(spot => spot.words[0].key)
  heads_by_word = spots.group_by(spot => spot.words[2].key)
  for word, heads in heads_by_word {
    invariant every done, its_heads in heads_by_word {
      if not _rest.has(done) and tails_by_word.get(done) is some(its_tails) {
        none_join(cart, its_heads, its_tails)
      }
    }

    tails = tails_by_word.get(word) else continue
    if is_one_scrap(heads, tails) { continue }  // This only saves thinning them out.

    prove every head in heads { spots.has(head) and head.words[2].key == word }
    prove every tail in tails { spots.has(tail) and tail.words[0].key == word }
    (kept_heads, kept_tails) = (thin_out(heads), thin_out(tails))
    if try_pairs(cart, kept_heads, kept_tails) is some(line) {
      prove every head in kept_heads { spots.has(head) }
      prove every tail in kept_tails { spots.has(tail) }
      return line
    }

    proof no_head_is_missed(cart, word, kept_heads, heads, kept_tails)
    proof no_tail_is_missed(cart, word, heads, kept_tails, tails)
  }

  prove every head in spots, tail in spots { not can_join(cart, head, tail) } by {
    prove heads_by_word.get(head.words[2].key) is some(heads) and heads.has(head)
    prove tails_by_word.get(tail.words[0].key) is some(tails) and tails.has(tail)
  }

  none
}

fn is_one_scrap(heads: [Spot], tails: [Spot]) -> Bool {
  scrap = heads[0].scrap
  heads.all(head => head.scrap == scrap) and tails.all(tail => tail.scrap == scrap)
}

// Once the spots are thinned out, each stretch that was said rules out only a few pairs. But one
// long scrap could rule out millions, so a head passes over its own scrap's tails all at once.
fn try_pairs(cart: Cart, heads: [Spot], tails: [Spot]) -> Line? {
  claim if result is some(line) { is_made_of(cart, heads, tails, line) }
  claim if result is none { none_join(cart, heads, tails) }

  tails_by_scrap = tails.group_by(tail => tail.scrap)
  for scrap, its_tails in tails_by_scrap {
    invariant every done, tried in tails_by_scrap {
      _rest.has(done) or none_join(cart, heads, tried)
    }

    prove every tail in its_tails { tails.has(tail) and tail.scrap == scrap }
    for at, head in heads {
      invariant none_join(cart, heads[..at], its_tails)

      if head.scrap == scrap { continue }

      if its_tails.first_where(tail => can_join(cart, head, tail)) is some(tail) {
        return Line { head: head.piece(), tail: tail.piece() }
      }
    }
  }

  prove every tail in tails {
    tails_by_scrap.get(tail.scrap) is some(tried) and tried.has(tail)
  }

  none
}

fn unsaid_spots(cart: Cart, scraps: [Size]) -> List<Spot> {
  proved require every scrap in scraps { scrap < cart.scraps.size }
  claim every spot in result {
    scraps.has(spot.scrap)
      and is_free(cart, spot.scrap, spot.start)
      and spot.words == cart.scraps[spot.scrap].passage.words[spot.start..spot.start + 3]
  }

  claim every scrap in scraps, start: Size {
    if is_free(cart, scrap, start) {
      any spot in result { spot.scrap == scrap and spot.start == start }
    }
  }

  var spots = List<Spot>()
  for scrap in scraps {
    words = cart.scraps[scrap].passage.words
    for start in 0..words.size - 2 {
      spot = Spot { scrap, start, words: words[start..start + shortest_piece] }
      if not cart.has_said(spot.stretch()) { spots.push(spot) }
    }
  }

  spots
}

fn can_join(cart: Cart, head: Spot, tail: Spot) -> Bool {
  across = stretch_across(head.words, tail.words)
  head.words[2].key == tail.words[0].key
    and head.scrap != tail.scrap
    and head.stretch() != tail.stretch()
    and across != head.stretch()
    and across != tail.stretch()
    and not cart.has_said(across)
}

// Of the heads or the tails on one shared word, keeps a few for each middle word, since that's what
// they bring to the stretch across the join. Trying every head with every tail would take hours on
// many copies of a short scrap.
fn thin_out(spots: [Spot]) -> List<Spot> {
  claim stands_in_for(result, spots)

  var kept = List<Spot>()
  by_middle = spots.group_by(spot => spot.words[1].key)
  for _, alike in by_middle {
    invariant every middle, group in by_middle { _rest.has(middle) or covers(kept, group) }

    chosen = stand_ins(alike)
    prove every _, group in by_middle {
      if covers(kept, group) or covers(chosen, group) { covers(kept + chosen, group) }
    } by {
      more_still_cover(kept, chosen, group)
    }

    kept.append(chosen)
  }

  kept
}

// Returns at most five of the spots, one of which suits any partner that some spot does.
//
// A partner that can't have the first spot rules out either its scrap or its stretch. So keep a
// spot that differs from the first in that way, and a spare in case that one is ruled out the other
// way.
fn stand_ins(take spots: List<Spot>) -> List<Spot> {
  proved require every spot in spots, other in spots { spot.words[1].key == other.words[1].key }
  claim stands_in_for(result, spots)

  first = spots.first() else return []
  var kept: List<Spot> = [first]
  if spots.first_where(spot => spot.scrap != first.scrap) is some(other) {
    kept.push(other)
    spare =
      spots.first_where(spot => spot.scrap != first.scrap and spot.stretch() != other.stretch())
    if spare is some(spot) { kept.push(spot) }
  }

  if spots.first_where(spot => spot.stretch() != first.stretch()) is some(other) {
    kept.push(other)
    spare =
      spots.first_where(spot => spot.stretch() != first.stretch() and spot.scrap != other.scrap)
    if spare is some(spot) { kept.push(spot) }
  }

  kept
}

// The terms that the claims use.

spec fn is_possible(cart: Cart, scraps: [Size], line: Line) -> Bool {
  cart.allows(line) and scraps.has(line.head.scrap) and scraps.has(line.tail.scrap)
}

spec fn is_made_of(cart: Cart, heads: [Spot], tails: [Spot], line: Line) -> Bool {
  any head in heads, tail in tails {
    can_join(cart, head, tail) and line.head == head.piece() and line.tail == tail.piece()
  }
}

spec fn none_join(cart: Cart, heads: [Spot], tails: [Spot]) -> Bool {
  every head in heads, tail in tails { not can_join(cart, head, tail) }
}

// Three words start there, and they haven't been said.
spec fn is_free(cart: Cart, scrap: Int, start: Int) -> Bool {
  0 <= scrap < cart.scraps.size
    and 0 <= start <= cart.scraps[scrap].passage.words.size - 3
    and not cart.has_said(stretch_at(cart.scraps[scrap].passage.words, start))
}

spec fn stands_in_for(kept: [Spot], spots: [Spot]) -> Bool {
  every spot in kept { spots.has(spot) } and covers(kept, spots)
}

// Whichever scrap and stretch are ruled out, each middle word that's left among the spots is left
// among the kept ones.
spec fn covers(kept: [Spot], spots: [Spot]) -> Bool {
  opaque
  every spot in spots, scrap: Size, stretch: Stretch {
    if spot.avoids(scrap, stretch) { has_stand_in(kept, spot, scrap, stretch) }
  }
}

spec fn has_stand_in(kept: [Spot], spot: Spot, scrap: Size, stretch: Stretch) -> Bool {
  opaque
  any other in kept {
    other.words[1].key == spot.words[1].key and other.avoids(scrap, stretch)
  }
}

spec fn Spot.avoids(self, scrap: Size, stretch: Stretch) -> Bool {
  @scrap != scrap and @stretch() != stretch
}

// A partner rules out only one stretch. A head or a tail can equal the stretch across the join only
// if that's one word three times, and then it can't equal its partner.
spec fn ruled_out(partner: Spot, across: Stretch) -> Stretch {
  if across.first == across.second == across.third { across } else { partner.stretch() }
}

proof fn more_still_cover(kept: [Spot], more: [Spot], spots: [Spot]) {
  claim if covers(kept, spots) or covers(more, spots) { covers(kept + more, spots) }
}

proof fn no_head_is_missed(cart: Cart, word: Str, kept: [Spot], heads: [Spot], tails: [Spot]) {
  require every head in heads { head.words[2].key == word }
  require stands_in_for(kept, heads), none_join(cart, kept, tails)
  claim none_join(cart, heads, tails)

  prove every head in heads, tail in tails { not can_join(cart, head, tail) } by {
    if can_join(cart, head, tail) {
      spec stretch = ruled_out(tail, stretch_across(head.words, tail.words))
      prove head.avoids(tail.scrap, stretch)
    }
  }
}

proof fn no_tail_is_missed(cart: Cart, word: Str, heads: [Spot], kept: [Spot], tails: [Spot]) {
  require every tail in tails { tail.words[0].key == word }
  require stands_in_for(kept, tails), none_join(cart, heads, kept)
  claim none_join(cart, heads, tails)

  prove every head in heads, tail in tails { not can_join(cart, head, tail) } by {
    if can_join(cart, head, tail) {
      spec stretch = ruled_out(head, stretch_across(head.words, tail.words))
      prove tail.avoids(head.scrap, stretch)
    }
  }
}
