// Reads writing into a passage of words.
import unicode

part text/reread, text/respell, text/sentences, text/words, text/write

pub data Word {
  spelling: Text,
  key: Text,  // Two words are the same word if their keys are equal.
  gap: Text,  // The punctuation, spaces and line breaks between this word and the next.
  ends_sentence: Bool = false,
}

// A word is saved without its key, so that no file can make two different words the same.
pub Word is StandIn {
  fn stand_in(self) -> (Text, Text, Bool) { (@spelling, @gap, @ends_sentence) }

  fn from_stand_in(take saved: (Text, Text, Bool)) -> Word? {
    (spelling, gap, ends_sentence) = take saved
    Word { key: key_of(spelling), spelling, gap, ends_sentence }
  }
}

pub data Passage {
  opening: Text,  // Any punctuation before the first word.
  words: List<Word>,
}

pub fn read(writing: Str) -> Passage {
  // The words and their punctuation are the writing, with nothing added, lost or moved.
  claim as_written(result) == tidy(writing)

  // Joins compare keys, so a key has to be that of the word that's printed.
  claim every word in result.words { word.key == key_of(word.spelling) }

  cut_into_words(tidy(writing))
}

// Reads each run of lines that aren't empty, and leaves out any that has no word in it.
pub fn read_paragraphs(lines: [Text]) -> List<Passage> {
  var passages =
    lines.split_where(line => line.is_empty()).map(paragraph => read(paragraph.join("\n")))
  passages.retain(passage => not passage.words.is_empty())
  passages
}

// Returns none unless the writing is exactly one word, with no marks around it.
pub fn read_word(writing: Str) -> Word? {
  claim if result is some(word) { word.spelling == writing and word.key == key_of(writing) }

  read(writing).words.first_where(word => word.spelling == writing)
}

// Evens out the spaces, and replaces anything that a terminal would take as an instruction.
fn tidy(writing: Str) -> Text {
  var tidied = ""
  for char in writing.lines().map(line => unicode.words(line).join(" ")).join("\n").trim().chars {
    tidied.push_char(if char != '\n' and char.is_unsafe_to_print() { '\u{fffd}' } else { char })
  }

  tidied
}

fn cut_into_words(writing: Str) -> Passage {
  claim as_written(result) == writing
  claim every word in result.words { word.key == key_of(word.spelling) }

  chars = writing.char_list()
  var passage = Passage { opening: "", words: [] }, was_in_word = false
  for at, char in chars {
    // Each character so far has gone into a word or a gap, in order.
    invariant as_written(passage) == encoded(chars[..at])
    invariant if was_in_word { passage.words.last() is some(last) and last.gap.is_empty() }

    if is_in_word(chars, at, was_in_word) {
      if not was_in_word { passage.words.push(Word { spelling: "", key: "", gap: "" }) }

      prove as_written(passage) == encoded(chars[..at])
      passage.extend_word(char)
      was_in_word = true
    } else {
      passage.extend_gap(char)
      was_in_word = false
    }
  }

  proof encodes_back(chars)
  proof utf8_back(encoded(chars), writing)
  passage.label_words()
  passage
}

fn Passage.label_words(edit self) {
  claim as_written(self) == as_written(old self)
  claim every word in @words { word.key == key_of(word.spelling) }

  for edit word in @words { word.key = key_of(word.spelling) }

  @mark_sentence_ends()
}

fn Passage.extend_word(edit self, char: Char) {
  proved require @words.last() is some(last) and last.gap.is_empty()
  claim as_written(self) == as_written(old self) + "{char}".bytes
  claim @words.last() is some(last) and last.gap.is_empty()

  @words[@words.size - 1].spelling.push_char(char)
}

fn Passage.extend_gap(edit self, char: Char) {
  claim as_written(self) == as_written(old self) + "{char}".bytes

  if @words.is_empty() { return @opening.push_char(char) }

  @words[@words.size - 1].gap.push_char(char)
}

pub fn Passage.keys(self) -> List<Text> { @words.map(word => word.key) }

// The terms that the claims use.

// The words without their punctuation.
spec fn bare(words: [Word]) -> [(Text, Text)] { words.map(word => (word.spelling, word.key)) }

pub spec fn as_written(passage: Passage) -> [u8] {
  passage.opening.bytes + passage.words.flat_map(word => word.spelling.bytes + word.gap.bytes)
}

spec fn encoded(chars: [Char]) -> [u8] { chars.flat_map(char => "{char}".bytes) }

proof fn encodes_back(chars: [Char]) {
  claim is_utf8(encoded(chars)) and utf8_chars(encoded(chars)) == chars.map(char => Int(u32(char)))

  if chars.last() is some(last) {
    encodes_back(chars[..chars.size - 1])
    utf8_push(encoded(chars[..chars.size - 1]), Int(u32(last)))
  }
}
