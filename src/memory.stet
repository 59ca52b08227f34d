// What he remembers from one night to the next. It's kept a part at a time, and each part has
// what's new, and any older scraps that were fixed or recut.
import bytes { Bytes }
import ./cart { Line, Scrap }
import ./text { Passage }

// What he was told on a night, and the positions in the cart of the lines that he answered with.
pub data Poem { night: Size, told: Text, start: Size, end: Size }

// The position of a scrap from an earlier part, and what it now says.
pub data Fix { scrap: Size, passage: Passage }

// All that he remembers, or a part that follows on from the rest. Nothing in it has been checked.
pub data Memory {
  nights: Size = 0,  // the number of the latest
  scraps: List<Scrap> = [],
  lines: List<Line> = [],
  poems: List<Poem> = [],
  fixes: List<Fix> = [],  // Only a part has any.
}

pub Memory is Bytes { is_saved = true }

// How far a memory goes.
pub data Extent {
  nights: Size = 0,
  scraps: Size = 0,
  lines: Size = 0,
  poems: Size = 0,
  fixes: Size = 0,  // how many times a scrap has been fixed or recut tonight
}

pub fn Memory.extent(self) -> Extent {
  Extent { nights: @nights, scraps: @scraps.size, lines: @lines.size, poems: @poems.size }
}

// Returns false if the part fixes a scrap that isn't there.
pub fn Memory.add(edit self, take part: Memory) -> Bool {
  claim result == every fix in (old part).fixes { fix.scrap < old @scraps.size }
  claim if result {
    @nights == (old part).nights
      and @scraps == with_fixes(old @scraps, (old part).fixes) + (old part).scraps
      and @lines == old @lines + (old part).lines
      and @poems == old @poems + (old part).poems
      and @fixes == old @fixes
  }

  Memory { nights, scraps, lines, poems, fixes } = take part
  for fix in take fixes {
    edit scrap = @scraps.get(fix.scrap) else return false
    scrap.passage = fix.passage
  }

  @nights = nights
  @scraps.append(scraps)
  @lines.append(lines)
  @poems.append(poems)
  true
}

// Returns true if each line is in just one poem, and the poems are in the order of their nights.
pub fn are_in_order(poems: [Poem], lines: Size, nights: Size) -> Bool {
  claim result == is_history(poems, lines, nights)

  var end = 0, night = 1
  for at, poem in poems {
    invariant is_history(poems[..at], end, nights)
    invariant night == if at == 0 { 1 } else { poems[at - 1].night }

    if poem.start != end or poem.end <= end or not (night <= poem.night <= nights) { return false }

    (end, night) = (poem.end, poem.night)
  }

  end == lines
}

// Each poem takes up where the one before left off, on the same night or a later one, and the last
// ends with the last line.
pub spec fn is_history(poems: [Poem], lines: Int, nights: Int) -> Bool {
  lines == (if poems.is_empty() { 0 } else { poems[poems.size - 1].end })
    and (poems.is_empty() or poems[0].start == 0)
    and every poem in poems { poem.start < poem.end <= lines and 1 <= poem.night <= nights }
    and every at in 1..poems.size {
      poems[at].start == poems[at - 1].end and poems[at].night >= poems[at - 1].night
    }
}

// Each scrap says what its latest fix does, if it has one.
pub spec fn with_fixes(scraps: [Scrap], fixes: [Fix]) -> [Scrap] {
  claim result.size == scraps.size
  claim every at, scrap in scraps {
    result[at].source == scrap.source
      and if any fix in fixes { fix.scrap == at } {
        any fix in fixes { fix.scrap == at and fix.passage == result[at].passage }
      } else {
        result[at] == scrap
      }
  }

  last = fixes.last() else return scraps
  before = with_fixes(scraps, fixes[..fixes.size - 1])
  range_list(0, before.size).map(at => {
    if at == last.scrap { Scrap { ..before[at], passage: last.passage } } else { before[at] }
  })
}
