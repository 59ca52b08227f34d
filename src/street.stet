// Makes up the litter that the sweeper finds.
import random
import ./cart { Scrap }
import ./text

// Each line of these files is one entry, in which `{a|b}` stands for a or b.
const love_notes_file: [u8] = embed "../words/love_notes.txt"
const flyers_file: [u8] = embed "../words/flyers.txt"
const shopping_file: [u8] = embed "../words/shopping.txt"

const love_notes = entries(love_notes_file)
const flyers = entries(flyers_file)
const shopping = entries(shopping_file)
const greetings = `{Dear|Dearest|Oh} {Ana|Bo|Clem|Dara|Eli|Ines|Jun|Kofi|Marta|Noor|Sam|Tom},`
const torn_ends = `{And if you|But|Please don't|Only|I never|So when|Yours, as}`

fn entries(file: [u8]) -> List<Text> {
  (file.utf8() else panic("the litter isn't UTF-8")).lines().map(line => Text(line))
}

// Deals every entry once before any comes up again, since he can't say the same words twice.
type Deck { undealt: List<Text> = [] }

fn Deck.deal(edit self, all_entries: [Text], edit rng: random.Rng) -> Text {
  if @undealt.is_empty() {
    @undealt = copy all_entries
    rng.shuffle(edit @undealt)
  }

  fill_in(@undealt.pop() else panic("a file of litter is empty"), edit rng)
}

fn fill_in(entry: Str, edit rng: random.Rng) -> Text {
  var filled = ""
  for segment in entry.split('}') {
    (fixed, choices) = segment.cut('{')
    filled.add(fixed)
    if choices is some(listed) {
      options = listed.split('|').list()
      filled.add(options[rng.below(options.size)])
    }
  }

  filled
}

pub type Street {
  rng: random.Rng,
  love_notes: Deck = Deck {},
  flyers: Deck = Deck {},
  shopping: Deck = Deck {},
}

pub fn Street.new(seed: u64) -> Street { Street { rng: random.new(seed) } }

pub fn Street.find_scrap(edit self) -> Scrap {
  match @rng.below(100) {
    0..=46 => Scrap { source: :love_note, passage: text.read(@love_note()) }
    47..=84 => Scrap { source: :flyer, passage: text.read(@flyers.deal(flyers, edit @rng)) }
    else => Scrap { source: :shopping_list, passage: text.read(@shopping_list()) }
  }
}

// A note has lost either its beginning, or all that came after its first sentence.
fn Street.love_note(edit self) -> Text {
  sentence = @love_notes.deal(love_notes, edit @rng)
  if @rng.chance(0.5) { return "…{sentence}" }

  "{fill_in(greetings, edit @rng)}\n{sentence} {fill_in(torn_ends, edit @rng)}…"
}

fn Street.shopping_list(edit self) -> Text {
  var items = List<Text>()
  for _ in 0..@rng.between(2, 3) { items.push(@shopping.deal(shopping, edit @rng)) }

  items.join(", ")
}
