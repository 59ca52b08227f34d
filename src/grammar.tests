fn places_in(writing: Str) -> List<Place> { places(text.read(writing).words) }

test "a word's class depends on its neighbors" {
  expect places_in("We work at the cold work").map(place => place.class)
    == [:small(:doer), :verb, :small(:preposition), :small(:determiner), :modifier, :noun]
  expect places_in("Bring a blanket")[0].class == :verb
}

test "each clause waits for its own verb, and a list has none" {
  expect places_in("The bus was late so I walked").map(place => place.is_before_verb)
    == [true, true, false, false, false, true, false]
  expect not places_in("milk for the cat").any(place => place.is_before_verb)
}

test "punctuation and the end of a line are pauses, but a tear or a wrapped line isn't" {
  expect places_in("Sam, come home. Eggs\nfor the\ncat…").map(place => place.pause)
    == [:breath, :no_pause, :full_stop, :breath, :no_pause, :no_pause, :no_pause]
}

test "every word has a place" (writing: Text) {
  expect places_in(writing).size == text.read(writing).words.size
}
