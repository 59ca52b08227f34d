// What he remembers from one night to the next. It only ever grows, so it can be kept a part at a
// time.
import bytes { Bytes }
import ./cart { Line, Scrap }

// What he was told on a night, and the positions in the cart of the lines that he answered with.
pub data Poem { night: Size, told: Text, start: Size, end: Size }

// All that he remembers, or a part that follows on from the rest. Nothing in it has been checked.
pub data Memory {
  nights: Size = 0,  // the number of the latest
  scraps: List<Scrap> = [],
  lines: List<Line> = [],
  poems: List<Poem> = [],
}

pub Memory is Bytes { is_saved = true }

// How far a memory goes.
pub data Extent { nights: Size = 0, scraps: Size = 0, lines: Size = 0, poems: Size = 0 }

pub fn Memory.extent(self) -> Extent {
  Extent { nights: @nights, scraps: @scraps.size, lines: @lines.size, poems: @poems.size }
}

pub fn Memory.add(edit self, take part: Memory) {
  Memory { nights, scraps, lines, poems } = take part
  @nights = nights
  @scraps.append(scraps)
  @lines.append(lines)
  @poems.append(poems)
}

// Returns true if each line is in just one poem, and the poems are in the order of their nights.
pub fn are_in_order(poems: [Poem], lines: Size, nights: Size) -> Bool {
  var end = 0, night = 1
  for poem in poems {
    if poem.start != end or poem.end <= end or not (night <= poem.night <= nights) { return false }

    (end, night) = (poem.end, poem.night)
  }

  end == lines
}
