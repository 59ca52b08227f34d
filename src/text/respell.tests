test "a respelled passage reads as if it had been typed that way" {
  (writing, wrong, right, wanted) = each(
    ("(Teh) end,\nof TEH Tehran", "teh", "the", "(the) end,\nof the Tehran"),
    ("tom, Tom's tom-cat", "TOM", "Sam", "Sam, Tom's tom-cat"),
    ("it’s cafe\u{301}", "CAFÉ", "tea-time", "it’s tea-time"),
    ("Ask Dt. Ito", "dt", "Dr", "Ask Dr. Ito"),
    ("On Elm St. We met", "st", "Street", "On Elm Street. We met"),
    ("At 6 p.m. tom left", "tom", "Tom", "At 6 p.m. Tom left"),
  )

  expect respelled(writing, wrong, right) == read(wanted)
}

test "a word that's respelled beside any signs reads as if it had been typed that way" {
  (before, after) = (each("", "(", "£", "°$", "£ "), each("", ",", "%", "€%", " %"))
  right = each("5", "five", "5th", "A4", "£5", "5%", "٥")
  shape = each("W", "at W now", "W W\nW")
  expect respelled(shape.replace("W", "{before}teh{after}"), "teh", right)
    == read(shape.replace("W", "{before}{right}{after}"))
}

test "respelling doesn't merge a word with the one beside it" {
  expect respelled("4,teh", "teh", "5").keys() == ["4", "5"]
  expect respelled("teh%teh", "teh", "5").keys() == ["5%", "5"]
}
