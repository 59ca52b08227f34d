import ./helpers { cart_of }

fn proposed(writings: [Str], told: Str) -> List<Text> {
  cart = cart_of(writings)
  scraps = List<Size>.filled_by(writings.size, at => at)
  propose(cart, scraps, Subject.of(text.read(told)), [])
    .map(proposal => { text.quote(proposal.line(cart).words()) })
}

test "the best line runs from the start of one sentence to the end of another" {
  scraps = [
    "Dear Sam, I waited in the rain all night.",
    "PIZZA. We deliver in the rain or the snow.",
  ]
  expect proposed(scraps, "rain").first_items(2).has("I waited in the rain or the snow")
}

test "he turns where the word was doing the same job" {
  scraps = ["I left my hat on the bus today.", "The bus is late again.", "Run for the bus with me."]
  expect proposed(scraps, "bus")[0] == "I left my hat on the bus with me"
}

test "scraps with no word in common, or no room for a piece, make no line" {
  expect proposed(["rain on my hat", "a very wet dog"], "rain").is_empty()
  expect proposed(["rain again", "more rain"], "rain").is_empty()
  expect proposed(["I like the rain and the rain likes me"], "rain").is_empty()
}

test "he'd rather really turn than pass between two copies of a note" {
  note = "a softer pillow and a louder alarm"
  expect proposed([note, note, "Bring a pillow for the train."], "pillow")[0] != note
}

test "he avoids a turn that runs two sentences together" {
  scraps = [
    "soap that smells of rain",
    "In case of rain we stand inside.",
    "Pray for rain at noon.",
  ]
  expect proposed(scraps, "rain")[0] == "soap that smells of rain at noon"
}
