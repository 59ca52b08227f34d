fn keys(writing: Str) -> List<Text> { read(writing).keys() }

test "punctuation parts words, unless it's in the middle of one" {
  expect keys("- milk,eggs—\"half-price\" bread!") == ["milk", "eggs", "half-price", "bread"]
  expect keys("Don't miss the 6:15, it's £1,000.")
    == ["don't", "miss", "the", "6:15", "it's", "£1,000"]
  expect keys("").is_empty() and keys(" ... ❤️ ").is_empty()
}

test "letters or digits are one word just when the marks between them hold it together" {
  (before, after) = (each("rock", "é", "7"), each("Roll", "雨", "7"))
  for run in runs_of_marks() {
    writing = "{before}{run}{after}"
    wanted: List<Text> = if holds_a_word_together(run) { [writing] } else { [before, after] }
    expect read(writing).words.map(word => word.spelling) == wanted
  }
}

test "every link that's listed holds a word together" {
  for link in links { expect keys("rock{link}roll").size == 1 }
}

test "marks before or after a word are no part of it" {
  for run in runs_of_marks() { expect keys("{run}rain{run}") == ["rain"] }
}

test "any sign that touches a digit is part of its word" {
  (shape, digit) =
    (each("S5", "5S", "S5-S10", "5S-10S", "S1,000.50", "5SC", "US5", "5S-off"), each("5", "٥"))
  for sign in every_sign() {
    word = shape.replace("S", sign).replace("5", digit)
    expect read("(at {word}, or so)").words.map(found => found.spelling) == ["at", word, "or", "so"]
    expect read_word(word)?.spelling == word and keys(word) != keys(word.replace(sign, ""))
  }
}

test "a sign that touches no digit is punctuation" {
  for sign in every_sign() {
    expect keys("S 5 S Sa aS a-Sb S.5".replace("S", sign)) == ["5", "a", "a", "a", "b", "5"]
    expect keys("SS5SS".replace("S", sign)) == keys("S5S".replace("S", sign))
  }
}

test "a word is the same whatever its capitals, its apostrophe or how its accent was typed" {
  expect keys("CAFÉ don’t") == keys("cafe\u{301} Don't")
  expect keys("café") != keys("cafe")
  expect keys("cafe\u{301}'s cafe\u{301}-bar") == keys("café's café-bar")
}

test "no invisible character changes which words there are, wherever it falls" {
  chars = "Don't, 6:15 half-price cafe\u{301} B&B U.S.-'n'-cel·la £5-£10 9%".char_list()
  expected = keys(Text.from_chars(chars))
  ranges = unicode.property_ranges("Default_Ignorable_Code_Point") else panic("no such property")
  for range in ranges.chunks(2) {
    // The longest ranges are mostly unassigned.
    for code in range[0]..=min(range[1], range[0] + 20) {
      hidden = Char.of(u32(code)) else panic("not a character")

      // A zero-width space is there to part words, and a mark of direction is shown as U+FFFD.
      if hidden == '\u{200b}' or hidden.is_unsafe_to_print() { continue }

      for at in 0..=chars.size {
        expect keys(Text.from_chars(chars[..at] + [hidden] + chars[at..])) == expected
      }
    }
  }

  expect keys("wet\u{200b}rain") == ["wet", "rain"]
}

test "a word is the same with any kind of apostrophe or hyphen" {
  (apostrophe, hyphen) = (each("'", "’", "‘", "´", "`", "ʼ"), each("-", "\u{2010}", "\u{2011}"))
  expect keys("don{apostrophe}t half{hyphen}price") == ["don't", "half-price"]
}

test "accents with no letter under them aren't a word" {
  expect keys("\u{301}\u{301} ❤\u{fe0f}\u{fe0f}rain") == ["rain"]
}
