// Decides which scraps touch on what the sweeper was told.
import unicode
import ./english
import ./text { Passage, Word }

// Each paragraph of this file is a family of words on one topic.
const topics_file: [u8] = embed "../words/topics.txt"
pub const topics = read_topics(topics_file.utf8() else panic("the topics aren't UTF-8"))

fn read_topics(file: Str) -> List<Set<Text>> {
  file.split_text("\n\n").map(paragraph => Set.of(paragraph.words().map(english.stem)))
}

// These divide a word into parts. An apostrophe or a period beside one belongs to neither part.
const dividers = ascii_set("-&")
const beside_divider = ascii_set("'.")

// A shorter part of a word, such as the "e" of "e-mail", counts for nothing.
const fewest_letters_in_part = 3

// `named` is a form of a word that he was told, and `related` shares a topic with one.
pub type Touch = unrelated | related | named

pub type Subject { named: Set<Text>, related: Set<Text> }

pub fn Subject.of(told: Passage) -> Subject {
  // A word touches on what he was told just when it's linked to one of the words.
  claim every word: Word {
    (result.touch(word) != :unrelated) == any said in told.words { are_linked(said.key, word.key) }
  }

  named = Set.of(told.words.flat_map(word => stems_of(word.key)))
  prove every stem in named {
    any said in told.words { has_stem(said.key, stem) }
  }

  prove every said in told.words, stem: Text {
    if has_stem(said.key, stem) { named.has(stem) }
  } by {
    prove stems_of(said.key).has(stem)
  }

  var related = Set<Text>()
  for at, topic in topics {
    invariant every stem: Text {
      related.has(stem)
        == any earlier in topics[..at] { earlier.has(stem) and earlier.has_any(named) }
    }

    if topic.has_any(named) { related.add_all(topic) }
  }

  prove every topic in topics {
    if topic.has_any(named) {
      any said in told.words {
        any stem in topic { has_stem(said.key, stem) }
      }
    }
  }

  Subject { named, related }
}

pub fn Subject.touch(self, word: Word) -> Touch {
  claim (result != :unrelated) == any stem: Text {
    has_stem(word.key, stem) and (@named.has(stem) or @related.has(stem))
  }

  stems = stems_of(word.key)
  if stems.any(stem => @named.has(stem)) { return :named }

  if stems.any(stem => @related.has(stem)) { :related } else { :unrelated }
}

pub fn Subject.is_touched_by(self, words: [Word]) -> Bool {
  claim result == any word in words { @touch(word) != :unrelated }

  words.any(word => @touch(word) != :unrelated)
}

// Returns the stems of the word and of its parts, for those that count.
fn stems_of(key: Str) -> List<Text> {
  claim every stem: Text { result.has(stem) == has_stem(key, stem) }

  whole: List<Text> = if english.is_telling(key) { [english.stem(key)] } else { [] }
  if key.find_in(dividers) is none { return whole }

  parts = key.split_in(dividers).map(part => part.trim_chars(beside_divider))
  whole + parts.filter(is_telling_part).map(english.stem)
}

fn is_telling_part(part: Str) -> Bool {
  english.is_telling(part) and letters_in(part) >= fewest_letters_in_part
}

fn letters_in(part: Str) -> Int { part.char_list().count(unicode.is_letter) }

// The terms that the claims use.

// The words, or parts of them, have the same stem or share a topic.
spec fn are_linked(key: Str, other_key: Str) -> Bool {
  any stem: Text, other_stem: Text {
    has_stem(key, stem)
      and has_stem(other_key, other_stem)
      and (stem == other_stem or any topic in topics { topic.has(stem) and topic.has(other_stem) })
  }
}

// It's the stem of the word, or of a part with three letters or more, and that isn't a small word.
spec fn has_stem(key: Str, stem: Str) -> Bool {
  opaque
  (english.is_telling(key) and english.stem(key) == stem)
    or ((key.has('-') or key.has('&')) and any divided in key.split_in(dividers) {
      part = divided.trim_chars(beside_divider)
      english.is_telling(part) and letters_in(part) >= 3 and english.stem(part) == stem
    })
}
