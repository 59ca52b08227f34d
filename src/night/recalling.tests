import ../helpers { first_night }

table Mark | typed: Str {
  opening  | "["
  closing  | "]"
  space    | " "
}

// Returns what's between the longest run of "[" and the longest of "]", which mustn't have rivals.
fn most_bracketed(shown: Str) -> Text {
  var opening = "[", closing = "]"
  while shown.contains("{opening}[") { opening.add("[") }
  while shown.contains("{closing}]") { closing.add("]") }

  expect shown.count(opening) == 1 and shown.count(closing) == 1
  (shown.cut_text(opening).1 else panic("no bracket in {shown}")).cut_text(closing).0
}

test "a line can be unpicked after later poems" {
  var night = first_night()
  expect night.reply("/unpick 1") == "He hasn't said a line yet."

  _ = night.reply("I waited in the rain. Oh, Rain for the roses! I fed the cat. Cat on a wall.")
  _ = night.reply("storm")
  _ = night.reply("kitten")
  expect night.reply("/unpick 1") == """
       1  I waited in the rain for the roses

    It starts in scrap 1, something you said:
          [I waited in the rain].
    and turns on "Rain" into scrap 2, something you said:
          Oh, [Rain for the roses]!
    """
  expect night.reply("/unpick").starts_with("   2  I fed the cat on a wall\n")
  for number in ["0", "3", "-1", "two", "99999999999999999999"] {
    expect night.reply("/unpick {number}") == "There's no such line. They go from 1 to 2."
  }
}

test "a line break is a space in the line, and a slash where it's unpicked" {
  var night = first_night()
  for line in ["/paste", "--", "Oh!", "I waited in the rain", "again", "", "rain", "for roses"] {
    _ = night.hear(line)
  }

  _ = night.reply("/done")
  _ = night.reply("storm")
  expect night.reply("/unpick") == """
       1  I waited in the rain for roses

    It starts in scrap 1, something you pasted in:
          -- / Oh! / [I waited in the rain] / again
    and turns on "rain" into scrap 2, something you pasted in:
          [rain / for roses]
    """
}

test "unpicking shows just the near part of a long scrap" {
  var night = first_night()
  padding = "la, ".repeat(100)
  _ = night.reply("{padding}I waited in the rain, {padding}end. Rain for the roses.")
  _ = night.reply("storm")
  near = "la, ".repeat(25)
  expect night.reply("/unpick").lines().has("      … {near}[I waited in the rain], {near}…")
}

test "an ellipsis is shown only where words are left out" {
  var night = first_night()
  (before, after) = (each(25, 26), each(25, 26))
  _ = night.reply(
    "{"la, ".repeat(before)}I waited in the rain{", la".repeat(after)}. Rain for the roses."
  )
  _ = night.reply("storm")
  shown = Text(night.reply("/unpick").lines()[3].trim())
  expect shown.starts_with("…") == (before > 25) and shown.ends_with("…") == (after > 25)
}

test "a piece's brackets can be told from its scrap's own" {
  var night = first_night()
  for line in ["/paste [out in rain] out in rain", "/paste rain for roses", "storm"] {
    _ = night.hear(line)
  }

  expect night.reply("/unpick").lines()[3] == "      [[[out in rain]]] out in rain"
}

test "whatever brackets a scrap has, the most are around the piece" (gaps: [List<Mark>; 4]) {
  marks = gaps.map(gap => gap.map(mark => mark.typed).join(""))
  var night = first_night()
  _ = night.hear("/paste {marks[0]}out {marks[1]}in {marks[2]}rain{marks[3]}")
  _ = night.hear("/paste rain for roses")
  said = night.reply("storm")
  piece = most_bracketed(night.reply("/unpick").lines()[3])
  expect said.lines()[0] == "   1  {piece} for roses"
}

test "/poems shows each poem under all that you typed for it, and no answer that had none" {
  var night = first_night()
  expect night.reply("/poems") == "He has no poems to show."
  expect night.reply("/poems 1") == "He has no poems to show."

  _ = night.reply_from(["the good coffee", "coffee for once"], "  Tired.   More\tcoffee!")
  _ = night.reply("Zithers.")
  _ = night.reply_from(["in the rain", "rain at noon"], "(Rain\u{1b}!) ")
  expect night.reply(each("/poems", "/poems 1")) == """
    Night 1: Tired. More coffee!
       1  the good coffee for once

    Night 1: (Rain\u{fffd}!)
       2  in the rain at noon
    """
}

test "there's no night before the first or after tonight" {
  var night = first_night()
  number = each("0", "2", "-1", "last", "99999999999999999999")
  expect night.reply("/poems {number}") == "There's no such night. They go from 1 to 1."
}
