import ../helpers { cut_as_before, first_night }

fn paper(file_name: Str, writing: Str) -> Paper {
  Paper { file_name, lines: writing.lines().map(line => Text(line)) }
}

test "a tipped paragraph is skipped just when a tipped scrap has the same words in the same order" {
  var night = first_night()
  _ = night.reply_from(["snow by night"], "Don't go.")
  night.tip([paper("a", "in the rain\n\nIn the\nRAIN!\n\nrain at noon\n\nsnow by night")])
  expect night.reply("Umbrella.").starts_with("   1  in the rain at noon\n")

  night.tip([
    paper("b", "Rain, at noon\n\nthe rain in\n\nin the\n\nin therain\n\ndon't go"),
    paper("c", "Don’t go\n\nin the rains"),
  ])
  expect night.reply("/cart") == """
       1  something you pasted in: snow by night
       2  something you said: Don't go.
       5  a page of a: snow by night
       6  something you said: Umbrella.
       7  a page of b: the rain in
       8  a page of b: in the
       9  a page of b: in therain
      10  a page of b: don't go
      11  a page of c: in the rains
    (9 in the cart)
    """
}

test "an older page is reread once if it's unused, and isn't tipped in again even if it's used" {
  pages: List<Text> = ["£5 for rain", "rain costs 50%", "tea at 20°C"]
  var older = Cart()
  older.gather_all(:page("a"), pages.map(page => cut_as_before(text.read(page))))
  var first = Night { cart: older, street: Street(1), number: 1, poems: [] }
  expect first.reply("Rain.") == one_line(1, "5 for rain costs 50", left: 2)

  var second = first.next()
  second.tip([paper("a", pages.join("\n\n"))])
  expect second.cart.remaining() == 2
  expect second.revised == [2] and second.next().revised.is_empty()
}
