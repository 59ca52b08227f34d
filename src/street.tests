import ./cart { Source }
import ./english
import ./subject

fn litter(seed: u64, count: Size) -> List<Scrap> {
  var street = Street(seed), scraps = List<Scrap>()
  for _ in 0..count { scraps.push(street.find_scrap()) }

  scraps
}

test "a seed always gives the same litter, and another gives other litter" {
  expect litter(1, 20) == litter(1, 20) and litter(1, 20) != litter(2, 20)
}

test "the street has all three kinds of litter, and never runs out" {
  scraps = litter(1, 2000)
  kinds: List<Source> = [:shopping_list, :flyer, :love_note]
  expect Set.of(scraps.map(scrap => scrap.source)) == Set.of(kinds)
  for scrap in scraps {
    expect scrap.passage.words.size >= 5
    expect not scrap.passage.words.any(word => word.gap.find_in(ascii_set(`{|}`)) is not none)
  }
}

test "each scrap is the kind of litter that it's called" {
  for scrap in litter(1, 300) {
    writing = text.write(scrap.passage.words, "\n")
    kind = match scrap.source {
      :love_note => love_notes
      :flyer => flyers
      else => shopping
    }

    // An entry is the same up to its first choice.
    expect kind.any(entry => writing.contains(entry.cut('{').0))
  }
}

test "no entry comes up again until all have" {
  var deck = Deck {}, rng = random.new(1), dealt = Set<Text>()
  for _ in 0..flyers.size { expect dealt.add(deck.deal(flyers, edit rng)) }
}

test "there's something on every topic" {
  scraps = litter(1, 300)
  for topic in subject.topics {
    expect scraps.count(scrap => scrap.passage.words.any(word => topic.has(english.stem(word.key))))
      >= 6
  }
}
