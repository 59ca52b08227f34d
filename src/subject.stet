// Decides which scraps touch on what the sweeper was told.
import ./english
import ./text { Passage, Word }

// Each paragraph of this file is a family of words on one topic.
const topics_file: [u8] = embed "../words/topics.txt"
pub const topics = read_topics(topics_file.utf8() else panic("the topics aren't UTF-8"))

fn read_topics(file: Str) -> List<Set<Text>> {
  file.split_text("\n\n").map(paragraph => Set.of(paragraph.words().map(english.stem)))
}

// `named` is a form of a word that he was told, and `related` shares a topic with one.
pub type Touch = unrelated | related | named

pub type Subject { named: Set<Text>, related: Set<Text> }

pub fn Subject.of(told: Passage) -> Subject {
  named = Set.of(
    told.words.filter(word => english.is_telling(word.key)).map(word => english.stem(word.key))
  )
  var related = Set<Text>()
  for topic in topics {
    if topic.has_any(named) { related.add_all(topic) }
  }

  Subject { named, related }
}

pub fn Subject.touch(self, word: Word) -> Touch {
  if not english.is_telling(word.key) { return :unrelated }

  stem = english.stem(word.key)
  if @named.has(stem) { :named } else if @related.has(stem) { :related } else { :unrelated }
}

pub fn Subject.is_touched_by(self, words: [Word]) -> Bool {
  words.any(word => @touch(word) != :unrelated)
}
