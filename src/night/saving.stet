// Works out what a save has to add to the cart's file.
part of night

pub fn Night.extent(self) -> Extent {
  Extent {
    nights: @number,
    scraps: @cart.scraps.size,
    lines: @cart.lines.size,
    poems: @poems.size,
    revisions: @revised.size,
  }
}

// Returns the update that brings his memory on from an earlier extent.
pub fn Night.memory_since(self, earlier: Extent) -> Memory {
  claim result.nights == @number and @cart.scraps[..earlier.scraps] + result.scraps == @cart.scraps
  claim @cart.lines[..earlier.lines] + result.lines == @cart.lines
  claim @poems[..earlier.poems] + result.poems == @poems

  // It has what each earlier scrap now says, if that has been revised since.
  claim every revision in result.revisions {
    revision.scrap < earlier.scraps and revision.passage == @cart.scraps[revision.scrap].passage
  }

  claim every scrap in @revised[earlier.revisions..] {
    scrap >= earlier.scraps or any revision in result.revisions { revision.scrap == scrap }
  }

  Memory {
    nights: @number,
    scraps: @cart.scraps[earlier.scraps..],
    lines: @cart.lines[earlier.lines..],
    poems: @poems[earlier.poems..],
    revisions: @revised[earlier.revisions..]
      .filter(scrap => scrap < earlier.scraps)
      .map(scrap => Revision { scrap, passage: @cart.scraps[scrap].passage }),
  }
}

// The rest are lemmas: nothing calls them, and they exist only for their claims. The last two
// aren't a `proof fn` only because they have to make calls that edit.

// However a night has gone, he'll accept what he remembers of it.
pub proof fn Night.can_be_followed(self) {
  claim if @memory_since(Extent {}) returns past { is_restorable(past) }
}

// Whatever he hears, adding the update that's saved afterward brings what was kept up to date.
pub fn Night.loses_nothing(take self, typed: Str) -> Bool {
  claim result

  var night = self, kept = night.memory_since(Extent {})
  earlier = night.extent()
  _ = night.hear(typed)
  update = night.memory_since(earlier)
  prove memory.with_revisions(kept.scraps, update.revisions) == night.cart.scraps[..earlier.scraps]
  kept.add(update) and kept == night.memory_since(Extent {})
}

// So does adding the update that's saved as a night begins, whichever scraps he has reread.
pub fn loses_nothing_overnight(take past: Memory, seed: u64, litter: Size?) -> Bool {
  require past.revisions.is_empty()
  claim result

  var kept = past
  night = Night.after(kept, seed, litter) else return true
  earlier = kept.extent()
  update = night.memory_since(earlier)
  prove memory.with_revisions(kept.scraps, update.revisions) == night.cart.scraps[..earlier.scraps]
  kept.add(update) and kept == night.memory_since(Extent {})
}
