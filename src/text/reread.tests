import ../helpers { cut_as_before, in_full }

fn expect_reread(passage: Passage) {
  afresh = read(in_full(passage))
  is_the_same = afresh.words.map(word => word.spelling) == passage.words.map(word => word.spelling)
  expect passage.reread() == if is_the_same { none } else { afresh }
  expect afresh.reread() is none
}

test "a word that an older cart has split is whole when it's reread" {
  links_added = runs_of_marks().filter(run => holds_a_word_together(run) and run.char_count() > 1)
  for gap in every_sign() + links_added + ["&", "·"] {
    words: List<Word> = [Word { spelling: "1", key: "1", gap }, read("2").words[0]]
    expect Passage { opening: "", words }.reread() == read("1{gap}2")
  }

  expect Passage { opening: "$", words: read("5").words }.reread() == read("$5")
}

test "an older passage is reread just when its words would differ, whatever marks it has" {
  shape = each("aMb", "M7 at\n7M", "£7M£7", "7%M7", "M$7M", "at M7°M")
  for run in runs_of_marks() { expect_reread(cut_as_before(read(shape.replace("M", run)))) }
}

test "a fixed passage is reread just when its words would differ, whatever the fix touches" {
  marks: List<Text> = ["", ",", ":", "%", "£", "-", ".", " ", "\u{ad}", "\u{301}"]
  (shape, right) = (each("4Mteh", "tehM4", "aMtehM", "MtehMteh"), each("5", "five", "£5"))
  for first in marks {
    for rest in marks.flat_map(second => marks.map(third => second + third)) {
      expect_reread(respelled(shape.replace("M", first + rest), "teh", right))
    }
  }
}

test "a passage that's reread isn't tidied again" {
  older = cut_as_before(read("Oh. \u{feff}A B&B. Yes").sentences()[1])
  expect older.reread().map(in_full) == "\u{feff}A B&B. "
}
