// Plays generated nights to a listener, who checks the rules.
import random
import unicode
import ./listener { Listener }

// With so few words, scraps often share words and stretches.
type Token = rain | cat | zither | the | of
type Step = paste(Token, List<Token>) | say(Token, List<Token>) | fix(Token, Token) | come_back

fn spell(tokens: [Token]) -> Text { tokens.map(token => Text(token.name)).join(" ") }

fn play(steps: [Step]) -> Listener {
  var listener = Listener()
  for step in steps {
    match step {
      :paste(first, rest) => listener.paste(spell([first] + rest))
      :say(first, rest) => listener.say([spell([first] + rest)])
      :fix(wrong, right) => listener.fix(wrong.name, right.name)
      :come_back => listener.come_back()
    }
  }

  listener.say_good_night()
  listener
}

test "any nights on one cart keep the rules" (steps: List<Step>) { _ = play(steps) }

test "a busy night keeps the rules" {
  var rng = random.new(each(0..10)), steps = List<Step>()
  for _ in 0..80 {
    var tokens = List<Token>()
    for _ in 0..rng.between(1, 8) { tokens.push(Token.all[rng.below(Token.all.size)]) }

    steps.push(
      if rng.chance(0.3) { :say(tokens[0], tokens[1..]) } else { :paste(tokens[0], tokens[1..]) }
    )
  }

  expect play(steps).unpicked.size >= 10
}

// Writing as people type it. "pet" is on two topics, and "naïveté" has its accents typed both ways.
const vocabulary = """
  rain rained umbrellas cat cat's cat’s kitten pet puppy zither zithers half-price
  naïveté nai\u{308}vete\u{301} the the the of of don't don’t
  rain-soaked cat-of-the-zither price ox of-the-ox cat&zither rain-'n'-cats'-price cel·la la 97 $97 97%
  """

const gaps: List<Text> = [" ", " ", " ", " ", " ", ", ", "; ", ": ", "—", " - ", " (", ") ", "… "]

const wrappings: List<(Text, Text)> = [
  ("", "."),
  ("", "!"),
  ("", "?!"),
  (`"`, `."`),
  ("(", ".)"),
  ("…", "..."),
]

fn pick<T: Copy>(choices: [T], edit rng: random.Rng) -> T { choices[rng.below(choices.size)] }

fn any_word(edit rng: random.Rng) -> Text {
  word = pick(vocabulary.words().list(), edit rng)
  match rng.below(6) {
    0 => unicode.upper(word)
    1 => word[..1].upper_ascii() + word[1..]
    else => Text(word)
  }
}

fn phrase(edit rng: random.Rng) -> Text {
  var writing = ""
  for at in 0..rng.between(1, 8) {
    if at > 0 { writing.add(pick(gaps, edit rng)) }

    writing.add(any_word(edit rng))
  }

  writing
}

// The last sentence may have no stop.
fn sentences(edit rng: random.Rng) -> List<Text> {
  var written = List<Text>()
  for _ in 0..rng.between(1, 3) {
    (opening, closing) = pick(wrappings, edit rng)
    written.push("{opening}{phrase(edit rng)}{closing}")
  }

  if rng.chance(0.3) { written[written.size - 1] = phrase(edit rng) }

  written
}

fn paragraph(edit rng: random.Rng) -> List<Text> {
  match rng.below(8) {
    0 => []
    1 => ["* * *"]
    2 | 3 => List<Text>.filled_by(rng.between(1, 4), _ => "- {phrase(edit rng)}")
    else => sentences(edit rng)
  }
}

fn play_at_random(
  seed: u64,
  steps: Size,
  litter: Size = 0,
  nights: Size = 1,
  is_older: Bool = false,
) -> Listener {
  var rng = random.new(seed), listener = Listener(seed, litter)
  for step in 0..steps * nights {
    if step > 0 and step % steps == 0 { listener.come_back(seed, litter, is_older) }
    if litter > 0 and rng.chance(0.1) { listener.sweep() }
    if rng.chance(0.3) { listener.fix(any_word(edit rng), any_word(edit rng)) }

    match rng.below(10) {
      0..=4 => listener.say(sentences(edit rng))
      5 | 6 => listener.paste(sentences(edit rng).join(" "))
      7 | 8 => listener.paste_several(List.filled_by(rng.between(0, 4), _ => paragraph(edit rng)))
      else => listener.look_in_cart()
    }
  }

  listener.say_good_night()
  listener
}

test "any night of untidy writing keeps the rules" (seed: u64) { _ = play_at_random(seed, 12) }

test "a long night of untidy writing keeps the rules" {
  expect play_at_random(u64(each(0..5)), 80).unpicked.size >= 20
}

test "any night among the litter keeps the rules" (seed: u64) {
  _ = play_at_random(seed, 6, litter: 50)
}

test "a week on one cart keeps the rules, though the same litter comes every night" {
  expect play_at_random(u64(each(0..3)), 8, litter: each(0, 30), nights: 7).unpicked.size >= 10
}

test "any nights keep the rules, though an older program cut their scraps into words" (seed: u64) {
  _ = play_at_random(seed, 4, nights: 3, is_older: true)
}

test "a week keeps the rules, though an older program cut its scraps and litter into words" {
  listener = play_at_random(u64(each(0..3)), 8, litter: each(0, 30), nights: 7, is_older: true)
  expect listener.unpicked.size >= 10
}

test "the litter on a topic runs out, and sweeping brings more" {
  var listener = Listener(u64(each(0..3)), 300)
  told = each("Rain!", "My pet.")
  for _ in 0..15 { listener.say([told]) }

  said = listener.unpicked.size
  listener.say([told])
  expect listener.unpicked.size == said > 0

  for _ in 0..3 { listener.sweep() }

  listener.say([told])
  expect listener.unpicked.size > said
  listener.say_good_night()
}
