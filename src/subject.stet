// Decides which scraps touch on what the sweeper was told.
import ./english
import ./text { Passage, Word }

// Each paragraph of this file is a family of words on one topic.
const topics_file: [u8] = embed "../words/topics.txt"
pub const topics = read_topics(topics_file.utf8() else panic("the topics aren't UTF-8"))

fn read_topics(file: Str) -> List<Set<Text>> {
  file.split_text("\n\n").map(paragraph => Set.of(paragraph.words().map(english.stem)))
}

// `named` is a form of a word that he was told, and `related` shares a topic with one.
pub type Touch = unrelated | related | named

pub type Subject { named: Set<Text>, related: Set<Text> }

pub fn Subject.of(told: Passage) -> Subject {
  // A word touches on what he was told just when it's linked to one of the words.
  claim every word: Word {
    (result.touch(word) != :unrelated) == any said in told.words { are_linked(said.key, word.key) }
  }

  named = Set.of(
    told.words.filter(word => english.is_telling(word.key)).map(word => english.stem(word.key))
  )
  prove every stem in named {
    any said in told.words {
      english.is_telling(said.key) and english.stem(said.key) == stem
    }
  }

  var related = Set<Text>()
  for at, topic in topics {
    invariant every stem: Text {
      related.has(stem)
        == any earlier in topics[..at] { earlier.has(stem) and earlier.has_any(named) }
    }

    if topic.has_any(named) { related.add_all(topic) }
  }

  prove every topic in topics {
    if topic.has_any(named) {
      any said in told.words {
        english.is_telling(said.key) and topic.has(english.stem(said.key))
      }
    }
  }

  Subject { named, related }
}

pub fn Subject.touch(self, word: Word) -> Touch {
  spec root = english.stem(word.key)
  claim (result != :unrelated)
    == (english.is_telling(word.key) and (@named.has(root) or @related.has(root)))

  if not english.is_telling(word.key) { return :unrelated }

  stem = english.stem(word.key)
  if @named.has(stem) { :named } else if @related.has(stem) { :related } else { :unrelated }
}

pub fn Subject.is_touched_by(self, words: [Word]) -> Bool {
  claim result == any word in words { @touch(word) != :unrelated }

  words.any(word => @touch(word) != :unrelated)
}

// Neither word is small, and they have the same stem or share a topic.
spec fn are_linked(key: Str, other_key: Str) -> Bool {
  (stem, other_stem) = (english.stem(key), english.stem(other_key))
  english.is_telling(key)
    and english.is_telling(other_key)
    and (stem == other_stem or any topic in topics { topic.has(stem) and topic.has(other_stem) })
}
