// Looks back at what he has said, for /unpick and /poems.
part of night

fn Night.unpick(self, number: Int?) -> List<Text> {
  claim if number is some(chosen) and 1 <= chosen <= @cart.lines.size {
    result == show.unpicked(@cart, chosen - 1)
  }

  said = @cart.lines.size
  if said == 0 { return ["He hasn't said a line yet."] }
  if number is some(chosen) and 1 <= chosen <= said { return show.unpicked(@cart, chosen - 1) }

  ["There's no such line. They go from 1 to {said}."]
}

fn Night.show_night(self, number: Int?) -> List<Text> {
  if number is some(chosen) and 1 <= chosen <= @number {
    return @show_poems(@poems.filter(poem => poem.night == chosen))
  }

  ["There's no such night. They go from 1 to {@number}."]
}

fn Night.show_poems(self, poems: [Poem]) -> List<Text> {
  if poems.is_empty() { return ["He has no poems to show."] }

  poems.map(poem => show.poem(@cart, poem)).join([""])
}
