// Plays generated nights, and checks the rules against nothing but what's typed and printed.
import random
import ./night { Night }

// With so few words, scraps often share words and stretches. No two are on the same topic, so a
// scrap touches on a sentence just when they have one of the first three in common.
type Token = rain | cat | zither | the | of
const telling: List<Text> = ["rain", "cat", "zither"]

type Step = paste(Token, List<Token>) | say(Token, List<Token>)

data Model {
  scraps: List<List<Text>> = [],
  used: Set<Int> = Set(),
  stretches: Set<Text> = Set(),
  unpicked: List<List<Text>> = [],  // what /unpick first printed for each line
}

fn Model.is_relevant(self, scrap: Int, told: [Text]) -> Bool {
  not @used.has(scrap) and @scraps[scrap].any(word => telling.has(word) and told.has(word))
}

fn number_after(prefix: Str, printed: Str) -> Int {
  (_, some(rest)) = printed.cut_text(prefix) else panic("no {prefix} in {printed}")
  rest.cut(',').0.to_int() else panic("no number in {printed}")
}

// Checks a piece, as /unpick shows it, and returns its words.
fn Model.use_piece(edit self, origin: Str, shown: Str, told: [Text]) -> List<Text> {
  scrap = number_after("scrap ", origin) - 1
  expect @is_relevant(scrap, told)
  @used.add(scrap)

  parts = shown.trim().split_in(ascii_set("[]")).list()
  expect parts.size == 3
  expect " {@scraps[scrap].join(" ")} ".contains(" {parts.join("").replace("…", "").trim()} ")

  piece = parts[1].words().map(word => Text(word))
  expect piece.size >= 3
  for at in 0..piece.size - 2 { expect @stretches.add(piece[at..at + 3].join(" ")) }

  piece
}

fn Model.check_answer(edit self, edit night: Night, told: [Text]) {
  has_relevant = List.filled_by(@scraps.size, at => @is_relevant(at, told)).has(true)
  reply = night.hear(told.join(" "))
  expect reply.any(line => line.contains("Nothing left")) == not has_relevant

  poem = reply.filter(line => line.starts_with(" "))
  expect poem.size <= 4
  for line in poem {
    number = @unpicked.size + 1
    unpicked = night.hear("/unpick {number}")
    head = @use_piece(unpicked[3], unpicked[4], told)
    tail = @use_piece(unpicked[5], unpicked[6], told)
    expect head.last() == tail[0]
    expect line.trim() == "{number}  {(head + tail[1..]).join(" ")}"
    @unpicked.push(unpicked)
  }

  @scraps.push(copy told)
  expect reply.has(
    "({2 * poem.size} used, 1 of yours picked up, {@scraps.size - @used.size} in the cart)"
  )
}

fn play(steps: [Step]) -> Model {
  var night = Night(0, 0), model = Model {}
  for step in steps {
    :paste(first, rest) | :say(first, rest) = step
    words = ([first] + rest).map(token => Text(token.name))
    if step is :say(_, _) {
      model.check_answer(edit night, words)
    } else {
      _ = night.hear("/paste {words.join(" ")}")
      model.scraps.push(words)
    }
  }

  for at, first_time in model.unpicked { expect night.hear("/unpick {at + 1}") == first_time }

  model
}

test "any night keeps the rules" (steps: List<Step>) { _ = play(steps) }

test "a busy night keeps the rules" {
  var rng = random.new(each(0..10)), steps = List<Step>()
  for _ in 0..80 {
    var tokens = List<Token>()
    for _ in 0..rng.between(1, 8) { tokens.push(Token.all[rng.below(Token.all.size)]) }

    steps.push(
      if rng.chance(0.3) { :say(tokens[0], tokens[1..]) } else { :paste(tokens[0], tokens[1..]) }
    )
  }

  expect play(steps).unpicked.size >= 10
}
