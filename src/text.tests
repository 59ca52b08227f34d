// The tests in text/ share the helpers at the top of this file.
import ./helpers { in_full }

const sample_marks: List<Text> = ["", "-", "\u{2011}", "'", "’", ".", "&", "·", "!", " ", "\n"]

// Every run of one to four of those marks.
fn runs_of_marks() -> List<Text> {
  pairs = sample_marks.flat_map(first => sample_marks.map(second => first + second))
  Set.of(pairs.flat_map(first => pairs.map(second => first + second)))
    .keys()
    .filter(run => run != "")
}

fn holds_a_word_together(run: Str) -> Bool {
  marks = run.replace("’", "'").replace("\u{2011}", "-")
  beside_hyphen = marks.split('-').list()
  marks is "'" | "." | "&" | "·"
    or (beside_hyphen.size == 2 and beside_hyphen.all(side => side is "" | "'" | "."))
}

fn every_sign() -> List<Text> {
  var signs: List<Text> = ["%", "°"]
  for range in (unicode.category_ranges("Sc") else panic("no such category")).chunks(2) {
    for code in range[0]..=range[1] {
      signs.push("{Char.of(u32(code)) else panic("not a character")}")
    }
  }

  signs
}

fn respelled(writing: Str, wrong: Str, right: Str) -> Passage {
  var passage = read(writing)
  passage.respell(read(wrong).words[0], read(right).words[0])
  passage
}

test "nothing that a terminal would obey gets through" {
  expect quote(read("a\u{1b}[2Jb\u{202e}c").words) == "a\u{fffd}[2Jb\u{fffd}c"
}

test "tidying changes only spaces and control characters" (chars: List<Char>) {
  // A byte-order mark at the start would be dropped.
  typed: List<Char> = ['a'] + chars
  visible = typed.filter(char => not char.is_space())
  expect tidy(Text.from_chars(typed)).char_list().filter(char => not char.is_space())
    == visible.map(char => if char.is_unsafe_to_print() { '\u{fffd}' } else { char })
}

test "tidying leaves ordinary writing as it is" {
  printable = Text.from_chars(List<Char>.filled_by(94, at => Char(u8(33 + at))))
  expect tidy("{printable} é\n雨 ❤") == "{printable} é\n雨 ❤"
}

test "reading loses nothing" (writing: Text) {
  passage = read(writing)
  expect passage.opening + passage.words.map(word => word.spelling + word.gap).join("")
    == tidy(writing)

  parted = passage.sentences()
  expect parted.flat_map(sentence => sentence.words.map(word => (word.spelling, word.key)))
    == passage.words.map(word => (word.spelling, word.key))
  if not passage.words.is_empty() { expect parted.map(in_full).join("") == tidy(writing) }
}

test "one word is read just as it was typed" {
  writing = each("a", "TEH", "it’s", "half-price", "6:15", "e.g", "cafe\u{301}", "co\u{ad}op", "雨")
  expect read_word(writing)?.spelling == writing
}

test "anything but one bare word isn't a word" {
  writing =
    each("", "*", "the!", "'tis", "-ish", "e.g.", "a/b", "a b", "a\u{200b}b", "\u{feff}a", "a\u{7}")
  expect read_word(writing) is none
}
