// What he remembers from one night to the next. Each save adds an update to it, which has
// what's new, and a revision for each earlier scrap that has changed.
import bytes { Bytes }
import ./cart { Line, Scrap }
import ./text { Passage }

// What he was told on a night, and the positions in the cart of the lines that he answered with.
pub data Poem { night: Size, told: Text, start: Size, end: Size }

// The position of a scrap that was already saved, and what it says now that it's fixed or reread.
pub data Revision { scrap: Size, passage: Passage }

// All that he remembers, or an update that follows on from the rest. Nothing in it has been
// checked.
pub data Memory {
  nights: Size = 0,  // the number of the latest
  scraps: List<Scrap> = [],
  lines: List<Line> = [],
  poems: List<Poem> = [],
  revisions: List<Revision> = [],  // Only an update has any.
}

// The file keeps the name that revisions had when only /fix made them.
pub Memory is Bytes {
  is_saved = true
  revisions as "fixes"
}

// How far a memory goes.
pub data Extent {
  nights: Size = 0,
  scraps: Size = 0,
  lines: Size = 0,
  poems: Size = 0,
  revisions: Size = 0,  // how many times a scrap has been revised tonight
}

pub fn Memory.extent(self) -> Extent {
  Extent { nights: @nights, scraps: @scraps.size, lines: @lines.size, poems: @poems.size }
}

// Returns false if the update revises a scrap that isn't there.
pub fn Memory.add(edit self, take update: Memory) -> Bool {
  claim result == every revision in (old update).revisions { revision.scrap < old @scraps.size }
  claim if result {
    @nights == (old update).nights
      and @scraps == with_revisions(old @scraps, (old update).revisions) + (old update).scraps
      and @lines == old @lines + (old update).lines
      and @poems == old @poems + (old update).poems
      and @revisions == old @revisions
  }

  Memory { nights, scraps, lines, poems, revisions } = take update
  for revision in take revisions {
    edit scrap = @scraps.get(revision.scrap) else return false
    scrap.passage = revision.passage
  }

  @nights = nights
  @scraps.append(scraps)
  @lines.append(lines)
  @poems.append(poems)
  true
}

// Returns true if each line is in just one poem, and the poems are in the order of their nights.
pub fn are_in_order(poems: [Poem], lines: Size, nights: Size) -> Bool {
  claim result == is_history(poems, lines, nights)

  var end = 0, night = 1
  for at, poem in poems {
    invariant is_history(poems[..at], end, nights)
    invariant night == if at == 0 { 1 } else { poems[at - 1].night }

    if poem.start != end or poem.end <= end or not (night <= poem.night <= nights) { return false }

    (end, night) = (poem.end, poem.night)
  }

  end == lines
}

// Each poem takes up where the one before left off, on the same night or a later one, and the last
// ends with the last line.
pub spec fn is_history(poems: [Poem], lines: Int, nights: Int) -> Bool {
  lines == (if poems.is_empty() { 0 } else { poems[poems.size - 1].end })
    and (poems.is_empty() or poems[0].start == 0)
    and every poem in poems { poem.start < poem.end <= lines and 1 <= poem.night <= nights }
    and every at in 1..poems.size {
      poems[at].start == poems[at - 1].end and poems[at].night >= poems[at - 1].night
    }
}

// Each scrap says what its latest revision does, if it has one.
pub spec fn with_revisions(scraps: [Scrap], revisions: [Revision]) -> [Scrap] {
  claim result.size == scraps.size
  claim every at, scrap in scraps {
    result[at].source == scrap.source
      and if any revision in revisions { revision.scrap == at } {
        any revision in revisions {
          revision.scrap == at and revision.passage == result[at].passage
        }
      } else {
        result[at] == scrap
      }
  }

  last = revisions.last() else return scraps
  before = with_revisions(scraps, revisions[..revisions.size - 1])
  range_list(0, before.size).map(at => {
    if at == last.scrap { Scrap { ..before[at], passage: last.passage } } else { before[at] }
  })
}
