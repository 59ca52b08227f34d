// Answers what the sweeper was told with a poem, if the cart can supply one.
import ./cart { Cart, Line }
import ./ear
import ./rummage
import ./subject { Subject }

const longest_poem = 4

// With `poem`, the poem is the lines that were added to the cart's.
pub type Answer = poem | nothing_relevant | nothing_joins

pub fn answer(edit cart: Cart, subject: Subject) -> Answer {
  // He says that nothing relevant remains just when that's so.
  claim (result == :nothing_relevant) == has_nothing_relevant(old cart, subject)

  // He gives a poem just when the rules allow a line from two relevant scraps.
  claim (result == :poem) == has_a_line(old cart, subject)

  // A poem is short, and any other answer uses nothing up.
  claim (result == :poem) == (cart.lines.size > old cart.lines.size)
  claim old cart.lines.size <= cart.lines.size <= old cart.lines.size + 4
  claim cart.scraps == old cart.scraps and cart.lines[..old cart.lines.size] == old cart.lines

  // Both scraps of each line touch on the subject.
  claim every line in cart.lines[old cart.lines.size..] {
    is_relevant(old cart, line.head.scrap, subject)
      and is_relevant(old cart, line.tail.scrap, subject)
  }

  relevant = relevant_scraps(cart, subject)
  if relevant.is_empty() { return :nothing_relevant }

  first_line = cart.lines.size
  for _ in 0..longest_poem {
    if not add_line(edit cart, relevant, subject, first_line) { break }
  }

  if cart.lines.size > first_line { :poem } else { :nothing_joins }
}

pub spec fn is_relevant(cart: Cart, scrap: Size, subject: Subject) -> Bool {
  cart.holds(scrap) and subject.is_touched_by(cart.scraps[scrap].passage.words)
}

pub spec fn has_nothing_relevant(cart: Cart, subject: Subject) -> Bool {
  every scrap in 0..cart.scraps.size { not is_relevant(cart, scrap, subject) }
}

pub spec fn has_a_line(cart: Cart, subject: Subject) -> Bool {
  any line: Line { could_say(cart, line, subject) }
}

spec fn could_say(cart: Cart, line: Line, subject: Subject) -> Bool {
  cart.allows(line)
    and is_relevant(cart, line.head.scrap, subject)
    and is_relevant(cart, line.tail.scrap, subject)
}

fn relevant_scraps(cart: Cart, subject: Subject) -> Set<Size> {
  claim every scrap: Size { result.has(scrap) == is_relevant(cart, scrap, subject) }

  var relevant = Set<Size>()
  for at, scrap in cart.scraps {
    invariant every other: Size {
      relevant.has(other) == (other < at and is_relevant(cart, other, subject))
    }

    if cart.holds(at) and subject.is_touched_by(scrap.passage.words) { relevant.add(at) }
  }

  relevant
}

// Adds the best line that the cart allows to the poem that began at `first_line`. He'd rather stop
// than add a poor line, but he'd rather start with a poor one than say nothing.
fn add_line(edit cart: Cart, relevant: Set<Size>, subject: Subject, first_line: Size) -> Bool {
  claim cart.scraps == old cart.scraps
  claim if result {
    cart.lines.last() is some(line)
      and cart.lines == old cart.lines + [line]
      and (old cart).allows(line)
      and relevant.has(line.head.scrap)
      and relevant.has(line.tail.scrap)
  } else {
    cart.lines == old cart.lines
  }

  claim if not result and old cart.lines.size == first_line {
    every line: Line {
      not ((old cart).allows(line)
        and relevant.has(line.head.scrap)
        and relevant.has(line.tail.scrap))
    }
  }

  is_first = cart.lines.size == first_line
  unused = relevant.keys().filter(scrap => cart.holds(scrap))
  for proposal in ear.propose(cart, unused, subject, cart.lines[first_line..]) {
    if proposal.score < ear.good_score and not is_first { break }

    line = proposal.line(cart)
    is_on_subject = relevant.has(line.head.scrap) and relevant.has(line.tail.scrap)
    if is_on_subject and cart.recite(line) { return true }
  }

  // His ear tries only the most promising pieces, so it can overlook the one line that there is.
  is_first and rummage.find_line(cart, unused) is some(line) and cart.recite(line)
}
