import ./helpers { in_full }

fn keys(writing: Str) -> List<Text> { read(writing).keys() }

fn sentences(writing: Str) -> List<Text> {
  read(writing).sentences().map(sentence => quote(sentence.words))
}

test "punctuation parts words, unless it's in the middle of one" {
  expect keys("- milk,eggs—\"half-price\" bread!") == ["milk", "eggs", "half-price", "bread"]
  expect keys("Don't miss the 6:15, it's £1,000.")
    == ["don't", "miss", "the", "6:15", "it's", "£1,000"]
  expect keys("").is_empty() and keys(" ... ❤️ ").is_empty()
}

const sample_marks: List<Text> = ["", "-", "\u{2011}", "'", "’", ".", "&", "·", "!", " ", "\n"]

// Every run of one to four of those marks.
fn runs_of_marks() -> List<Text> {
  pairs = sample_marks.flat_map(first => sample_marks.map(second => first + second))
  Set.of(pairs.flat_map(first => pairs.map(second => first + second)))
    .keys()
    .filter(run => run != "")
}

fn holds_a_word_together(run: Str) -> Bool {
  marks = run.replace("’", "'").replace("\u{2011}", "-")
  beside_hyphen = marks.split('-').list()
  marks is "'" | "." | "&" | "·"
    or (beside_hyphen.size == 2 and beside_hyphen.all(side => side is "" | "'" | "."))
}

test "letters or digits are one word just when the marks between them hold it together" {
  (before, after) = (each("rock", "é", "7"), each("Roll", "雨", "7"))
  for run in runs_of_marks() {
    writing = "{before}{run}{after}"
    wanted: List<Text> = if holds_a_word_together(run) { [writing] } else { [before, after] }
    expect read(writing).words.map(word => word.spelling) == wanted
  }
}

test "marks before or after a word are no part of it" {
  for run in runs_of_marks() { expect keys("{run}rain{run}") == ["rain"] }
}

fn every_sign() -> List<Text> {
  var signs: List<Text> = ["%", "°"]
  for range in (unicode.category_ranges("Sc") else panic("no such category")).chunks(2) {
    for code in range[0]..=range[1] {
      signs.push("{Char.of(u32(code)) else panic("not a character")}")
    }
  }

  signs
}

test "any sign that touches a digit is part of its word" {
  (shape, digit) =
    (each("S5", "5S", "S5-S10", "5S-10S", "S1,000.50", "5SC", "US5", "5S-off"), each("5", "٥"))
  for sign in every_sign() {
    word = shape.replace("S", sign).replace("5", digit)
    expect read("(at {word}, or so)").words.map(found => found.spelling) == ["at", word, "or", "so"]
    expect read_word(word)?.spelling == word and keys(word) != keys(word.replace(sign, ""))
  }
}

test "a sign that touches no digit is punctuation" {
  for sign in every_sign() {
    expect keys("S 5 S Sa aS a-Sb S.5".replace("S", sign)) == ["5", "a", "a", "a", "b", "5"]
    expect keys("SS5SS".replace("S", sign)) == keys("S5S".replace("S", sign))
  }
}

test "a word is the same whatever its capitals, its apostrophe or how its accent was typed" {
  expect keys("CAFÉ don’t") == keys("cafe\u{301} Don't")
  expect keys("café") != keys("cafe")
  expect keys("cafe\u{301}'s cafe\u{301}-bar") == keys("café's café-bar")
}

test "no invisible character changes which words there are, wherever it falls" {
  chars = "Don't, 6:15 half-price cafe\u{301} B&B U.S.-'n'-cel·la £5-£10 9%".char_list()
  expected = keys(Text.from_chars(chars))
  ranges = unicode.property_ranges("Default_Ignorable_Code_Point") else panic("no such property")
  for range in ranges.chunks(2) {
    // The longest ranges are mostly unassigned.
    for code in range[0]..=min(range[1], range[0] + 20) {
      hidden = Char.of(u32(code)) else panic("not a character")

      // A zero-width space is there to part words, and a mark of direction is shown as U+FFFD.
      if hidden == '\u{200b}' or hidden.is_unsafe_to_print() { continue }

      for at in 0..=chars.size {
        expect keys(Text.from_chars(chars[..at] + [hidden] + chars[at..])) == expected
      }
    }
  }

  expect keys("wet\u{200b}rain") == ["wet", "rain"]
}

test "a word is the same with any kind of apostrophe or hyphen" {
  (apostrophe, hyphen) = (each("'", "’", "‘", "´", "`", "ʼ"), each("-", "\u{2010}", "\u{2011}"))
  expect keys("don{apostrophe}t half{hyphen}price") == ["don't", "half-price"]
}

test "accents with no letter under them aren't a word" {
  expect keys("\u{301}\u{301} ❤\u{fe0f}\u{fe0f}rain") == ["rain"]
}

test "a quotation keeps its spelling and inner punctuation, on one line" {
  expect quote(read("  (Dear   Sam,\r\ncome HOME.) ").words) == "Dear Sam, come HOME"
}

test "nothing that a terminal would obey gets through" {
  expect quote(read("a\u{1b}[2Jb\u{202e}c").words) == "a\u{fffd}[2Jb\u{fffd}c"
}

test "tidying changes only spaces and control characters" (chars: List<Char>) {
  // A byte-order mark at the start would be dropped.
  typed: List<Char> = ['a'] + chars
  visible = typed.filter(char => not char.is_space())
  expect tidy(Text.from_chars(typed)).char_list().filter(char => not char.is_space())
    == visible.map(char => if char.is_unsafe_to_print() { '\u{fffd}' } else { char })
}

test "tidying leaves ordinary writing as it is" {
  printable = Text.from_chars(List<Char>.filled_by(94, at => Char(u8(33 + at))))
  expect tidy("{printable} é\n雨 ❤") == "{printable} é\n雨 ❤"
}

test "sentences end at a stop, but not after a title or inside a number" {
  expect sentences("Dr. Ito was late. Why?! It cost 3.50")
    == ["Dr. Ito was late", "Why", "It cost 3.50"]
  expect sentences("...").is_empty()
}

test "sentences are parted where they were put together, whatever is inside them" {
  inside = each("Dr. Ito", "e.g. Rome", "6 a.m.", "6 p.m.,", "tea etc.", "3.50", ".50", "$.50")
  (last_word, stop) =
    (each("rain", "6", "p.m", "etc", "prof"), each(".", "?", ".!", "。", "؟", "।"))

  // Nothing tells this from a title before a name.
  if (last_word, stop) == ("prof", ".") { return }

  first = "We had {inside} and then {last_word}{stop} "
  expect read("{first}It rained.").sentences().map(in_full) == [first, "It rained."]
}

test "a sentence needn't start with a capital" {
  expect sentences("it rained. 50 came...5 left") == ["it rained", "50 came", "5 left"]
}

test "a sentence keeps the marks that open it" {
  expect read(`Hello. "Is it you?" (I asked.) ¿Qué?No`).sentences().map(in_full)
    == ["Hello. ", `"Is it you?" `, "(I asked.) ", "¿Qué?", "No"]
}

test "reading loses nothing" (writing: Text) {
  passage = read(writing)
  expect passage.opening + passage.words.map(word => word.spelling + word.gap).join("")
    == tidy(writing)

  parted = passage.sentences()
  expect parted.flat_map(sentence => sentence.words.map(word => (word.spelling, word.key)))
    == passage.words.map(word => (word.spelling, word.key))
  if not passage.words.is_empty() { expect parted.map(in_full).join("") == tidy(writing) }
}

test "one word is read just as it was typed" {
  writing = each("a", "TEH", "it’s", "half-price", "6:15", "e.g", "cafe\u{301}", "co\u{ad}op", "雨")
  expect read_word(writing)?.spelling == writing
}

test "anything but one bare word isn't a word" {
  writing =
    each("", "*", "the!", "'tis", "-ish", "e.g.", "a/b", "a b", "a\u{200b}b", "\u{feff}a", "a\u{7}")
  expect read_word(writing) is none
}

fn respelled(writing: Str, wrong: Str, right: Str) -> Passage {
  var passage = read(writing)
  passage.respell(read(wrong).words[0], read(right).words[0])
  passage
}
