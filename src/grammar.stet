// Guesses at the shape of a sentence, so that a line can start, turn and stop where it sounds
// natural. A wrong guess only makes for a clumsier line.
import ./english { Role }
import ./text { Word }

pub type WordClass = noun | verb | modifier | small(Role)
pub type Pause = no_pause | breath | full_stop

// What a word does in its sentence.
pub data Place {
  class: WordClass,
  pause: Pause,                  // after the word
  is_before_verb: Bool = false,  // Its clause has a verb, which is still to come.
}

const breath_marks = ascii_set(",;:()[]\"-\n")

// Returns a place for each word.
pub fn places(words: [Word]) -> List<Place> {
  var places = List<Place>(), clause_start = 0, has_verb = false
  for at, word in words {
    pause = pause_after(word, is_last: at == words.size - 1)
    before = if at > clause_start { places[at - 1].class } else { none }
    after = if pause == :no_pause and words.get(at + 1) is some(next) {
      english.role(next.key)
    } else {
      none
    }

    class = class_of(word.key, before, after, has_verb)
    places.push(Place { class, pause })
    if not has_verb and class is :verb | :small(:helper) {
      has_verb = true
      for edit place in places[clause_start..at] { place.is_before_verb = true }
    }

    if pause != :no_pause or after is some(:opener | :doer) {
      clause_start = at + 1
      has_verb = false
    }
  }

  places
}

fn pause_after(word: Word, is_last: Bool) -> Pause {
  if word.ends_sentence { return :full_stop }

  // It's torn.
  if is_last {
    return if word.gap.contains("…") { :no_pause } else { :full_stop }
  }

  // A line that ends in a word such as "the" was only wrapped.
  if word.gap == "\n" and english.role(word.key) is :determiner | :preposition | :conjunction {
    return :no_pause
  }

  has_mark = word.gap.find_in(breath_marks) is not none or not word.gap.is_ascii()
  if has_mark { :breath } else { :no_pause }
}

// `before` and `after` are none at the ends of a clause.
fn class_of(key: Str, before: WordClass?, after: Role?, has_verb: Bool) -> WordClass {
  role = english.role(key)
  if role != :telling { return :small(role) }

  takes_object = after is some(:determiner | :pronoun)
  is_verb = match before {
    some(:small(:determiner)) => false
    some(:small(:doer | :helper)) => true
    some(:small(:pronoun | :filler)) => not has_verb or takes_object
    some(:modifier) => not has_verb and (key.ends_with("s") or key.ends_with("ed"))
    else => takes_object or key.ends_with("ed")
  }

  if is_verb { :verb } else if after is some(:telling) { :modifier } else { :noun }
}
