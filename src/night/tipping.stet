// Tips text files into the cart.
part of night

// A text file that's tipped into the cart.
pub data Paper { file_name: Text, lines: List<Text>, is_from_terminal: Bool = false }

// Each paragraph is a scrap, as in a paste, unless its words have been tipped in before.
pub fn Night.tip(edit self, papers: [Paper]) {
  claim @cart.lines == old @cart.lines
  claim repeats_no_page(@cart.scraps, from: old @cart.scraps.size)

  var tipped = Set<List<Text>>()
  for at, scrap in @cart.scraps {
    invariant has_every_page(tipped, @cart.scraps[..at])

    if scrap.source is :page(_) {
      tipped.add(scrap.passage.keys())

      // Only a used page can still have older words. The rest were reread as the night began.
      if not @cart.holds(at) and scrap.passage.reread() is some(passage) {
        tipped.add(passage.keys())
      }
    }
  }

  for paper in papers {
    invariant has_every_page(tipped, @cart.scraps)
    invariant repeats_no_page(@cart.scraps, from: old @cart.scraps.size)

    for passage in take text.read_paragraphs(paper.lines.map(line => Text(unicode.trim(line)))) {
      invariant has_every_page(tipped, @cart.scraps)
      invariant repeats_no_page(@cart.scraps, from: old @cart.scraps.size)

      if tipped.add(passage.keys()) {
        @cart.gather(Scrap { source: :page(paper.file_name), passage })
      }
    }
  }
}

// The terms that the claims use.

// From that position on, no scrap has the same words as a page before it.
spec fn repeats_no_page(scraps: [Scrap], from: Size) -> Bool {
  every later in from..scraps.size, earlier in 0..later {
    if scraps[earlier].source is :page(_) { words_of(scraps[earlier]) != words_of(scraps[later]) }
  }
}

spec fn has_every_page(tipped: Set<List<Text>>, scraps: [Scrap]) -> Bool {
  every scrap in scraps {
    if scrap.source is :page(_) { tipped.has(words_of(scrap)) }
  }
}

spec fn words_of(scrap: Scrap) -> [Text] { scrap.passage.words.map(word => word.key) }
