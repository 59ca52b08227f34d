import ./helpers { cart_of }
import ./street { Street }
import ./text

fn tell(edit cart: Cart, told: Str) -> Answer { answer(edit cart, Subject.of(text.read(told))) }

test "he makes a poem of the scraps that touch on it, and then has nothing left on that" {
  var cart = cart_of(["I waited in the rain.", "Lemons in the bowl please.", "Rain for the roses."])
  expect tell(edit cart, "What a storm") == :poem
  expect cart.lines.map(line => text.quote(line.words())) == ["I waited in the rain for the roses"]
  expect tell(edit cart, "What a storm") == :nothing_relevant
}

test "he won't pad a lone scrap with one that's beside the point" {
  var cart = cart_of(["I waited in the rain.", "Lemons in the bowl please."])
  expect tell(edit cart, "rain") == :nothing_joins and cart.remaining() == 2
}

test "he finds the only line, though the pieces that sound best repeat a stretch" {
  var cart = cart_of(["the rain the", "all night the rain the wind"])
  expect tell(edit cart, "rain") == :poem
  expect cart.lines.map(line => text.quote(line.words())) == ["all night the rain the"]
}

test "a poor line is better than none, but doesn't lengthen a poem" {
  var cart = cart_of(["rain of a the", "x. y. rain", "storm of an a", "p. q. storm"])
  expect tell(edit cart, "rain") == :poem and cart.lines.size == 1
  expect tell(edit cart, "rain") == :poem and cart.lines.size == 2
}

test "an ordinary day gets a poem from a full cart" {
  var street = Street(u64(each(0..5))), cart = Cart()
  for _ in 0..300 { cart.gather(street.find_scrap()) }

  day = each(
    "I missed the bus and got soaked.",
    "My boss shouted at me.",
    "I'm so tired.",
    "Had coffee with my sister, then walked the dog.",
    "My cat died.",
    "It was a good day",
    "I can't pay the rent",
    "I was rain-soaked.",
  )

  expect tell(edit cart, day) == :poem and cart.lines.size >= 2
}

test "he doesn't say that nothing is left when you use another form of a scrap's word" {
  (word, told) = each(
    ("quarrel", "We quarrelled"),
    ("panic", "I panicked"),
    ("die", "It's dying"),
    ("use", "I used it"),
    ("tooth", "My teeth"),
    ("keep", "I kept it"),
    ("taxi", "No taxis"),
    ("purr", "She was purring"),
  )

  var cart = cart_of(["we never {word}", "{word} in peace"])
  expect tell(edit cart, told) == :poem
}

test "he makes no poem of scraps that share only a form of a small word with what you said" {
  word = each("having", "today's", "it'll", "days")
  var cart = cart_of(["lemons and {word}", "{word} for roses"])
  expect tell(edit cart, "{word} a xylophone") == :nothing_relevant
}

test "he doesn't turn on a part of a word" {
  (head, tail) = each(
    ("my rain um\u{ad}brella", "um rain again"),
    ("the rain won´t", "can´t stand rain"),
    ("cheap rain half\u{2011}price", "price of rain"),
    ("I was rain-soaked", "rain at noon"),
    ("I was rain-soaked", "soaked by drizzle"),
    ("out in rain", "rain-soaked at noon"),
  )

  var cart = cart_of([head, tail])
  expect tell(edit cart, "rain") == :nothing_joins
}

test "a word with hyphens is one word of a piece's three" {
  var cart = cart_of(["rain-soaked coat", "coat for rain"])
  expect tell(edit cart, "rain") == :nothing_joins
}

test "a poem goes on with another join when all the best pieces would meet as an earlier line's did" {
  var writings = List<Text>()
  for number in 0..30 {
    writings.push("My {number}th good coffee.")
    writings.push("Coffee for {number} people.")
  }

  // It sounds no better than the thirty that came before it.
  (other, join) =
    each(("Coffee at noon.", "good coffee at"), ("Some strong black coffee.", "black coffee for"))

  writings.push(other)
  var cart = cart_of(writings.map(writing => writing[..]))
  expect tell(edit cart, "coffee") == :poem
  expect cart.lines.any(line => text.quote(line.words()).contains(join))
}
