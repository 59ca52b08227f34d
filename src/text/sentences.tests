import ../helpers { in_full }

fn sentences(writing: Str) -> List<Text> {
  read(writing).sentences().map(sentence => quote(sentence.words))
}

test "sentences end at a stop, but not after a title or inside a number" {
  expect sentences("Dr. Ito was late. Why?! It cost 3.50")
    == ["Dr. Ito was late", "Why", "It cost 3.50"]
  expect sentences("...").is_empty()
}

test "sentences are parted where they were put together, whatever is inside them" {
  inside = each("Dr. Ito", "e.g. Rome", "6 a.m.", "6 p.m.,", "tea etc.", "3.50", ".50", "$.50")
  (last_word, stop) =
    (each("rain", "6", "p.m", "etc", "prof"), each(".", "?", ".!", "。", "؟", "।"))

  // Nothing tells this from a title before a name.
  if (last_word, stop) == ("prof", ".") { return }

  first = "We had {inside} and then {last_word}{stop} "
  expect read("{first}It rained.").sentences().map(in_full) == [first, "It rained."]
}

test "a sentence needn't start with a capital" {
  expect sentences("it rained. 50 came...5 left") == ["it rained", "50 came", "5 left"]
}

test "a sentence keeps the marks that open it" {
  expect read(`Hello. "Is it you?" (I asked.) ¿Qué?No`).sentences().map(in_full)
    == ["Hello. ", `"Is it you?" `, "(I asked.) ", "¿Qué?", "No"]
}
