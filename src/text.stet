// Splits writing into words, and puts runs of them back together as they were written.
import unicode

part text/reread, text/respell, text/words

pub data Word {
  spelling: Text,
  key: Text,  // Two words are the same word if their keys are equal.
  gap: Text,  // The punctuation, spaces and line breaks between this word and the next.
  ends_sentence: Bool = false,
}

// A word is saved without its key, so that no file can make two different words the same.
pub Word is StandIn {
  fn stand_in(self) -> (Text, Text, Bool) { (@spelling, @gap, @ends_sentence) }

  fn from_stand_in(take saved: (Text, Text, Bool)) -> Word? {
    (spelling, gap, ends_sentence) = take saved
    Word { key: key_of(spelling), spelling, gap, ends_sentence }
  }
}

pub data Passage {
  opening: Text,  // Any punctuation before the first word.
  words: List<Word>,
}

// These end in a period that doesn't end a sentence.
const abbreviations: List<Text> = ["mr", "mrs", "ms", "dr", "st", "prof", "vs", "e.g", "i.e"]

// These end in one that does only if a capital comes next.
const closing_abbreviations: List<Text> = ["a.m", "p.m", "etc"]

// The first and last of each run of marks, such as "?" and "。", that end a sentence.
const stops = unicode.property_ranges("Sentence_Terminal") else panic("no such property")

pub fn read(writing: Str) -> Passage {
  // The words and their punctuation are the writing, with nothing added, lost or moved.
  claim as_written(result) == tidy(writing)

  // Joins compare keys, so a key has to be that of the word that's printed.
  claim every word in result.words { word.key == key_of(word.spelling) }

  cut_into_words(tidy(writing))
}

fn cut_into_words(writing: Str) -> Passage {
  claim as_written(result) == writing
  claim every word in result.words { word.key == key_of(word.spelling) }

  chars = writing.char_list()
  var passage = Passage { opening: "", words: [] }, was_in_word = false
  for at, char in chars {
    // Each character so far has gone into a word or a gap, in order.
    invariant as_written(passage) == encoded(chars[..at])
    invariant if was_in_word { passage.words.last() is some(last) and last.gap.is_empty() }

    if is_in_word(chars, at, was_in_word) {
      if not was_in_word { passage.words.push(Word { spelling: "", key: "", gap: "" }) }

      prove as_written(passage) == encoded(chars[..at])
      passage.extend_word(char)
      was_in_word = true
    } else {
      passage.extend_gap(char)
      was_in_word = false
    }
  }

  proof encodes_back(chars)
  proof utf8_back(encoded(chars), writing)
  passage.label_words()
  passage
}

fn Passage.label_words(edit self) {
  claim as_written(self) == as_written(old self)
  claim every word in @words { word.key == key_of(word.spelling) }

  for edit word in @words { word.key = key_of(word.spelling) }

  @mark_sentence_ends()
}

fn Passage.mark_sentence_ends(edit self) {
  var next_letter = ' '
  for edit word in reverse @words {
    word.ends_sentence = word.has_stop(next_letter)
    next_letter = word.spelling.chars.first() else panic("a word has a letter")
  }
}

fn Passage.extend_word(edit self, char: Char) {
  proved require @words.last() is some(last) and last.gap.is_empty()
  claim as_written(self) == as_written(old self) + "{char}".bytes
  claim @words.last() is some(last) and last.gap.is_empty()

  @words[@words.size - 1].spelling.push_char(char)
}

fn Passage.extend_gap(edit self, char: Char) {
  claim as_written(self) == as_written(old self) + "{char}".bytes

  if @words.is_empty() { return @opening.push_char(char) }

  @words[@words.size - 1].gap.push_char(char)
}

// Reads each run of lines that aren't empty, and leaves out any that has no word in it.
pub fn read_paragraphs(lines: [Text]) -> List<Passage> {
  var passages =
    lines.split_where(line => line.is_empty()).map(paragraph => read(paragraph.join("\n")))
  passages.retain(passage => not passage.words.is_empty())
  passages
}

// Returns none unless the writing is exactly one word, with no marks around it.
pub fn read_word(writing: Str) -> Word? {
  claim if result is some(word) { word.spelling == writing and word.key == key_of(writing) }

  read(writing).words.first_where(word => word.spelling == writing)
}

// Evens out the spaces, and replaces anything that a terminal would take as an instruction.
fn tidy(writing: Str) -> Text {
  var tidied = ""
  for char in writing.lines().map(line => unicode.words(line).join(" ")).join("\n").trim().chars {
    tidied.push_char(if char != '\n' and char.is_unsafe_to_print() { '\u{fffd}' } else { char })
  }

  tidied
}

// `next_letter` begins the next word, and is a space if there's none.
fn Word.has_stop(self, next_letter: Char) -> Bool {
  is_abbreviated = abbreviations.has(@key)
    or (closing_abbreviations.has(@key) and not unicode.is_upper(next_letter))
  var marks = if is_abbreviated { @gap.trim_prefix(".") } else { @gap[..] }

  // The period in ".50" is a decimal point.
  if next_letter.is_digit() and not marks.ends_with("..") { marks = marks.trim_suffix(".") }

  marks.chars.any(is_stop)
}

fn is_stop(char: Char) -> Bool { stops.chunks(2).any(run => run[0] <= Int(char) <= run[1]) }

pub fn Passage.sentences(self) -> List<Passage> {
  // Every word is in one sentence, in its place, and a sentence runs on until a word ends it.
  claim result.flat_map(sentence => bare(sentence.words)) == bare(@words)
  claim every sentence in result { is_one_sentence(sentence.words) }
  claim result.size
    == if @words.is_empty() {
      0
    } else {
      @words[..@words.size - 1].count(word => word.ends_sentence) + 1
    }

  var sentences = List<Passage>(), start = 0, opening = @opening
  for at, word in @words {
    invariant start <= at and (at < @words.size or start == at)
    invariant sentences.flat_map(sentence => bare(sentence.words)) == bare(@words[..start])
    invariant every other in @words[start..at] { not other.ends_sentence }
    invariant sentences.size
      == if at == @words.size and at > 0 {
        @words[..at - 1].count(other => other.ends_sentence) + 1
      } else {
        @words[..at].count(other => other.ends_sentence)
      }

    if at == @words.size - 1 {
      sentences.push(Passage { opening, words: @words[start..] })
      start = at + 1
    } else if word.ends_sentence {
      (closing, next_opening) = part_gap(word.gap)
      sentences.push(Passage {
        opening,
        words: @words[start..at] + [Word { ..word, gap: closing }],
      })

      opening = next_opening
      start = at + 1
    }
  }

  sentences
}

// Parts the gap between two sentences. What follows its last space, such as a quotation mark, opens
// the second.
fn part_gap(gap: Str) -> (Str, Str) {
  space = gap.bytes.find_last(' ') else return (gap, "")
  (gap[..space + 1], gap[space + 1..])
}

pub fn Passage.keys(self) -> List<Text> { @words.map(word => word.key) }

// Returns all of the passage on one line.
pub fn Passage.writing(self) -> Text { @opening.replace("\n", " ") + write(@words, " ") }

// Returns the words on one line, each with the punctuation after it.
pub fn write(words: [Word], line_break: Str) -> Text {
  claim result == written(words, line_break)

  var writing = ""
  for word in words {
    writing.add(word.spelling)
    writing.add(word.gap.replace("\n", line_break))
  }

  writing
}

// Returns the words on one line, with the punctuation between them and none after the last.
pub fn quote(words: [Word], line_break: Str = " ") -> Text {
  claim result == quoted(words, line_break)

  last = words.last() else return ""
  write(words[..words.size - 1], line_break) + last.spelling
}

// The terms that the claims use.

pub spec fn written(words: [Word], line_break: [u8]) -> [u8] {
  words.flat_map(word => word.spelling.bytes + word.gap.bytes.replace("\n", line_break))
}

pub spec fn quoted(words: [Word], line_break: [u8]) -> [u8] {
  last = words.last() else return []
  written(words[..words.size - 1], line_break) + last.spelling.bytes
}

// The words without their punctuation.
spec fn bare(words: [Word]) -> [(Text, Text)] { words.map(word => (word.spelling, word.key)) }

spec fn is_one_sentence(words: [Word]) -> Bool {
  words.size > 0 and every word in words[..words.size - 1] { not word.ends_sentence }
}

pub spec fn as_written(passage: Passage) -> [u8] {
  passage.opening.bytes + passage.words.flat_map(word => word.spelling.bytes + word.gap.bytes)
}

spec fn encoded(chars: [Char]) -> [u8] { chars.flat_map(char => "{char}".bytes) }

proof fn encodes_back(chars: [Char]) {
  claim is_utf8(encoded(chars)) and utf8_chars(encoded(chars)) == chars.map(char => Int(u32(char)))

  if chars.last() is some(last) {
    encodes_back(chars[..chars.size - 1])
    utf8_push(encoded(chars[..chars.size - 1]), Int(u32(last)))
  }
}
