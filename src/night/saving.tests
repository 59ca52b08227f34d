import ../helpers { first_night }

test "the updates to his memory add up to all of it" {
  var night = first_night(litter: 3), kept = Memory {}
  for typed in ["/paste in the rain", "/paste rain at noon", "Rain.", "/poems", "/sweep", "Bus."] {
    _ = night.hear(typed)
    expect kept.add(night.memory_since(kept.extent()))
    expect kept == night.memory_since(Extent {}) and kept.extent() == night.extent()
  }
}

test "fixes reach his memory in order, however many lines go between saves" {
  var night = first_night(), kept = Memory {}, extent = Extent {}
  typed = ["/paste a b", "/fix a x", "/fix b a", "/paste a c", "/fix a b", "/fix x a", "/fix c C"]
  lines_per_save = each(1..=7)
  for lines in typed.chunks(lines_per_save) {
    for line in lines { _ = night.hear(line) }

    expect kept.add(night.memory_since(extent)) and kept == night.memory_since(Extent {})
    extent = night.extent()
  }

  expect kept.scraps.map(scrap => scrap.passage.writing()) == ["a b", "b C"]
}
