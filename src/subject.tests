fn touches(told: Str, writing: Str) -> List<Touch> {
  subject = Subject.of(text.read(told))
  text.read(writing).words.map(word => subject.touch(word))
}

test "a word touches on a subject by name, or by topic" {
  expect touches("It rained all day", "RAIN, umbrellas, lemons") == [:named, :related, :unrelated]
  expect touches("my xylophones", "xylophone piano") == [:named, :unrelated]
}

test "small words touch on nothing" {
  expect touches("I was in it today", "I was in it today").all(touch => touch == :unrelated)
  expect touches("this evening", "even") == [:unrelated]
}

test "a topic doesn't lead on to another" {
  // "pet" is with both the dogs and the cats.
  expect touches("my puppy", "pet kitten") == [:related, :unrelated]
}

test "no topic lists a small word, which could never match" {
  expect text.read(topics_file.utf8_lossy()).words.all(word => english.is_telling(word.key))
}
