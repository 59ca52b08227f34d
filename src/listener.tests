// Sits beside the sweeper, and checks the rules against nothing but what's typed and printed. It
// shares no code with him, so it has its own idea of words and of what touches on what.
import unicode
import ./helpers { cut_as_before, first_night }
import ./memory { Extent, Memory }
import ./night { Night }

// The words that go together, for all that these tests tell him about. A form is listed too if
// `forms_of` can't spell it.
const families: List<Text> = [
  """
    rain rainy raincoat umbrella wet soak drench puddle storm thunder drizzle downpour flood damp
    weather cloud wetter wettest wetted wetting drenches puddled puddling drizzled drizzling
    """,
  "cat kitten purr pet petted petting vet vetted vetting",
  "dog puppy puppies bark leash leashes terrier pet petted petting vet vetted vetting",
  "zither",
  "half halve halved halving",
  """
    money rent bill pay paid bank debt cash cashes coin wallet tax taxes price priced pricing
    expensive cheap cheaper cheapest afford loan
    """,
  "ox",
  "of-the-ox",
  "naïveté",
  "cel·la",
  "la",
  "97",
  "$97",
  "97%",
]

const forms = families.map(family => Set.of(family.words().list().flat_map(forms_of)))

fn forms_of(word: Str) -> List<Text> {
  ["", "s", "'s", "ed", "ing"].map(ending => "{word}{ending}")
}

// A small word is in no family, so it needn't be left out here.
fn is_in_family(word: Str, family: Set<Text>) -> Bool {
  parts = word.replace("&", "-").replace("'-", "-").replace("-'", "-")
  family.has(word) or parts.split('-').any(part => part.char_count() >= 3 and family.has(part))
}

fn words_in(writing: Str) -> List<Text> {
  plain = unicode.lower(writing).replace("i\u{308}", "ï").replace("e\u{301}", "é").replace("’", "'")
  spaced = plain.replace("…", " ").replace("—", " ").replace("- ", " ")
  spaced.split_in(ascii_set(` /,;:.?!"()*`)).filter(word => word != "").map(word => Text(word))
}

// `writing` has a slash for each line break.
data Scrap { kind: Text, writing: Text, words: List<Text> }

pub type Listener {
  night: Night,
  kept: Memory = Memory {},  // the earlier nights, which were saved an update at a time
  nights: Int = 1,
  scraps: List<Scrap> = [],
  used: Set<Int> = Set(),
  stretches: Set<List<Text>> = Set(),
  poems: List<List<Text>> = [],                  // each with its heading
  pub readonly unpicked: List<List<Text>> = [],  // what /unpick first printed for each line
}

pub fn Listener.new(seed: u64 = 0, litter: Size = 0) -> Listener {
  var listener = Listener { night: first_night(litter, seed) }
  listener.note_litter(litter)
  expect listener.night.greeting()[0].contains("with {litter} scrap")
  listener
}

// Says good night, and comes back the next. The listener forgets nothing, and nor should he. With
// `is_older`, the unused scraps come back cut into words as an older program would have left them.
pub fn Listener.come_back(edit self, seed: u64 = 0, litter: Size = 0, is_older: Bool = false) {
  @say_good_night()
  expect @kept.add(@night.memory_since(@kept.extent())) and @kept == @night.memory_since(Extent {})
  for at, edit scrap in @kept.scraps {
    if is_older and not @used.has(at) { scrap.passage = cut_as_before(scrap.passage) }
  }

  @night = Night.after(@kept, seed, litter) else panic("he refused his own memory")
  @nights += 1
  @note_litter(litter)
  expect @night.greeting()[0].contains("with {@remaining()} scrap")
  expect @night.greeting()[1] == "He knows you. This is night {@nights}."
}

fn Listener.remaining(self) -> Int { @scraps.size - @used.size }

fn Listener.note(edit self, kind: Str, writing: Str) {
  @scraps.push(Scrap { kind, writing, words: words_in(writing) })
}

// The only way to learn what he has swept up is to look in the cart.
fn Listener.note_litter(edit self, count: Size) {
  listed = @night.hear("/cart")
  for row in listed[..listed.size - 2].last_items(count) {
    kind = between("{@scraps.size + 1}  ", ": ", row)
    expect ["a shopping list", "a flyer", "a torn love note"].has(kind)
    @note(kind, row.cut_text(": ").1 else panic("no writing in {row}"))
  }

  @look_in_cart()
}

pub fn Listener.sweep(edit self) {
  tally = "(100 picked up, {@remaining() + 100} in the cart)"
  expect @night.hear("/sweep") == ["", "He sweeps another street. {tally}", ""]
  @note_litter(100)
}

pub fn Listener.paste(edit self, writing: Str) {
  @note("something you pasted in", writing)
  expect @night.hear("/paste {writing}") == ["", "(1 picked up, {@remaining()} in the cart)", ""]
}

pub fn Listener.paste_several(edit self, paragraphs: [List<Text>]) {
  before = @scraps.size
  _ = @night.hear("/paste")
  for at, lines in paragraphs {
    if at > 0 { expect @night.hear(" ".repeat(at - 1)).is_empty() }

    for line in lines { expect @night.hear(line).is_empty() }

    writing = lines.join(" / ")
    if not words_in(writing).is_empty() { @note("something you pasted in", writing) }
  }

  tally = "({@scraps.size - before} picked up, {@remaining()} in the cart)"
  expect @night.hear("/done") == ["", tally, ""]
}

pub fn Listener.fix(edit self, wrong: Str, right: Str) {
  var count = 0
  for at, edit scrap in @scraps {
    is_mine = scrap.kind is "something you said" | "something you pasted in"
    if not is_mine or @used.has(at) or not scrap.words.has(words_in(wrong)[0]) { continue }

    scrap.writing = with_word_replaced(scrap.writing, wrong, right)
    scrap.words = words_in(scrap.writing)
    count += 1
  }

  tally = "({count} fixed, {@remaining()} in the cart)"
  expect @night.hear("/fix {wrong} {right}") == ["", tally, ""]
}

fn with_word_replaced(writing: Str, wrong: Str, right: Str) -> Text {
  writing.char_list()
    .chunks_by(char => words_in("{char}").is_empty())
    .map(run => Text.from_chars(run))
    .map(run => if words_in(run) == words_in(wrong) { Text(right) } else { run })
    .join("")
}

pub fn Listener.look_in_cart(edit self) {
  var rows = List<Text>()
  for at, scrap in @scraps {
    if not @used.has(at) {
      rows.push("{"{at + 1}".pad_start(4)}  {scrap.kind}: {scrap.writing}")
    }
  }

  expect @night.hear("/cart") == [""] + rows + ["({rows.size} in the cart)", ""]
}

pub fn Listener.say(edit self, sentences: [Text]) {
  relevant = @relevant_scraps(words_in(sentences.join(" ")))
  reply = @night.hear(sentences.join(" "))
  poem = reply.filter(line => line.starts_with(" "))
  var answer: List<Text> = poem + [""]
  if relevant.is_empty() {
    answer = [`"Nothing left in the cart touches on that," he says.`]
  } else if not @can_join(relevant) {
    answer = [`"I've a little on that," he says, "but nothing that will join up."`]
  } else {
    expect 1 <= poem.size <= 4
  }

  for line in poem { @check_line(line, relevant) }
  if not poem.is_empty() {
    @poems.push(["Night {@nights}: {sentences.join(" ")}"] + poem)
  }

  for sentence in sentences { @note("something you said", sentence) }

  tally = "({2 * poem.size} used, {sentences.size} of yours picked up, {@remaining()} in the cart)"
  expect reply == [""] + answer + [tally, ""]
}

fn listing(poems: [List<Text>]) -> List<Text> {
  if poems.is_empty() { return ["", "He has no poems to show.", ""] }

  poems.flat_map(poem => [""] + poem) + [""]
}

pub fn Listener.say_good_night(edit self) {
  expect @night.hear("/poems") == listing(@poems)
  for night in 1..=@nights {
    its_poems = @poems.filter(poem => poem[0].starts_with("Night {night}: "))
    expect @night.hear("/poems {night}") == listing(its_poems)
  }

  @look_in_cart()
  if @unpicked.last() is some(latest) { expect @night.hear("/unpick") == latest }

  for at, first_time in @unpicked { expect @night.hear("/unpick {at + 1}") == first_time }

  expect @night.farewell()[0].contains("wheels {@remaining()} scrap")
}

fn Listener.relevant_scraps(self, told: [Text]) -> List<Int> {
  raised = forms.filter(family => told.any(word => is_in_family(word, family)))
  List<Int>.filled_by(@scraps.size, at => at).filter(at => {
    not @used.has(at)
      and @scraps[at].words.any(word => raised.any(family => is_in_family(word, family)))
  })
}

// Tries every unsaid stretch of these scraps with every other.
fn Listener.can_join(self, scraps: [Int]) -> Bool {
  var unsaid = List<(Int, List<Text>)>()
  for scrap in scraps {
    words = @scraps[scrap].words
    for at in 0..words.size - 2 {
      if not @stretches.has(words[at..at + 3]) { unsaid.push((scrap, copy words[at..at + 3])) }
    }
  }

  unsaid.any(((from, head)) => {
    unsaid.any(((to, tail)) => from != to and head[2] == tail[0] and @is_new(head + tail[1..]))
  })
}

// No three of the line's words in a row have been heard, in it or before it.
fn Listener.is_new(self, line: [Text]) -> Bool {
  stretches = Set.of(stretches_in(line))
  stretches.size == line.size - 2 and not stretches.has_any(@stretches)
}

fn stretches_in(words: [Text]) -> List<List<Text>> {
  List.filled_by(words.size - 2, at => copy words[at..at + 3])
}

fn Listener.check_line(edit self, line: Str, relevant: [Int]) {
  heard = copy words_in(line)[1..]
  expect @is_new(heard)
  @stretches.extend(stretches_in(heard))

  number = @unpicked.size + 1
  unpicked = @night.hear("/unpick {number}")
  expect unpicked[1] == line

  head = @use_piece(unpicked[3], unpicked[4], relevant)
  tail = @use_piece(unpicked[5], unpicked[6], relevant)
  joint = between(`turns on "`, `"`, unpicked[5])
  expect words_in(joint) == words_in(head).last_items(1) and words_in(joint) == words_in(tail)[..1]
  expect tail.starts_with(joint)
  expect line.trim() == "{number}  {head}{tail[joint.size..]}".replace(" / ", " ")
  expect heard == words_in(head) + words_in(tail)[1..]
  @unpicked.push(unpicked)
}

// Checks a piece, as /unpick shows it, and returns what's in the brackets.
fn Listener.use_piece(edit self, origin: Str, shown: Str, relevant: [Int]) -> Text {
  at = (between("scrap ", ",", origin).to_int() else panic("no number in {origin}")) - 1
  expect relevant.has(at) and @used.add(at)

  scrap = @scraps[at]
  expect origin.ends_with(", {scrap.kind}:")

  // The brackets fall between words, and only a long scrap is cut short.
  parts = shown.trim().split_in(ascii_set("[]")).list()
  expect parts.size == 3
  context = parts.flat_map(words_in)
  expect " {scrap.words.join(" ")} ".contains(" {context.join(" ")} ")
  expect scrap.words.size > 28 or parts.join("") == scrap.writing

  piece = words_in(parts[1])
  expect 3 <= piece.size <= 9
  parts[1]
}

fn between(opening: Str, closing: Str, printed: Str) -> Text {
  (_, some(rest)) = printed.cut_text(opening) else panic("no {opening} in {printed}")
  rest.cut_text(closing).0
}
