// All that he holds during a night, and how a night begins. What happens in one is in night/.
import unicode
import ./cart { Cart, Scrap, has_fallen_in, is_fixed, is_reread_if_unused, keeps_the_rules, to_fix }
import ./memory { Extent, Memory, Poem, Revision }
import ./poet
import ./show
import ./street { Street }
import ./subject { Subject }
import ./text { Passage }

part night/answering, night/conversation, night/fixing, night/recalling, night/saving, night/tipping

const first_litter = 300
const later_litter = 100

pub type Night {
  cart: Cart,
  street: Street,
  number: Size,
  poems: List<Poem>,
  revised: List<Size> = [],     // each scrap's position, each time that it was fixed or reread
  pasting: List<Text>? = none,  // the lines since /paste, until /done
  pub readonly is_over: Bool = false,
}
  // Nothing that's typed can change a line or a used scrap, so a line always unpicks the same way.
  // A scrap keeps its number and its source, and changes only if it may be fixed and is noted.
  claim every method {
    (old @cart.lines).is_prefix_of(@cart.lines)
      and (old @revised).is_prefix_of(@revised)
      and differs_only_at(@revised[old @revised.size..], old @cart, @cart)
  }
  claim every method { (old @poems).is_prefix_of(@poems) and @number == old @number }
  // Every line is in just one poem.
  claim @number >= 1 and memory.is_history(@poems, @cart.lines.size, @number)

// Begins the night after those that he remembers. Returns none if they broke his rules.
pub fn Night.after(take past: Memory, seed: u64, litter: Size?) -> Night? {
  // It's the next night, and he has every scrap, line and poem in its old place.
  claim if result is some(night) {
    night.number == (old past).nights + 1
      and (old past).scraps.size <= night.cart.scraps.size
      and every at, was in (old past).scraps {
        is_reread_if_unused((old past).lines, at, was, night.cart.scraps[at])
      }
      and night.cart.lines == (old past).lines
      and night.poems == (old past).poems
  }

  // Any scrap that has changed is noted, to be saved.
  claim if result is some(night) {
    every at, was in (old past).scraps { night.cart.scraps[at] == was or night.revised.has(at) }
  }

  claim (result is not none) == (is_restorable(old past) and (old past).nights < 1 << 56)

  Memory { nights, scraps, lines, poems, .. } = take past
  if not memory.are_in_order(poems, lines.size, nights) { return none }

  // A scrap that's reread has to be saved again, since its line will go by the new words.
  var cart = try Cart.restore(scraps, lines)
  revised = cart.reread_unused()
  var night = Night { cart, street: Street(seed), number: try Size.of(nights + 1), poems, revised }
  night.sweep(litter else if nights == 0 { first_litter } else { later_litter })
  night
}

fn Night.sweep(edit self, scraps: Size) {
  claim @cart.scraps.size == old @cart.scraps.size + scraps and @cart.lines == old @cart.lines

  for _ in 0..scraps { @cart.gather(@street.find_scrap()) }
}

// The terms that the claims use.

// Every scrap is in its old place, from its old source. Any that has changed is one of these, and
// could be fixed.
spec fn differs_only_at(revised: [Size], before: Cart, after: Cart) -> Bool {
  before.scraps.size <= after.scraps.size and every at, scrap in before.scraps {
    after.scraps[at] == scrap
      or (revised.has(at) and before.may_fix(at) and after.scraps[at].source == scrap.source)
  }
}

// Each line keeps the rules, and is in just one poem.
spec fn is_restorable(past: Memory) -> Bool {
  memory.is_history(past.poems, past.lines.size, past.nights)
    and every at, line in past.lines { keeps_the_rules(past.scraps, past.lines[..at], line) }
}
