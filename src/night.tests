// The tests in night/ share the helpers at the top of this file.
import ./helpers { first_night }

// Returns the reply without the blank lines around it.
fn Night.reply(edit self, typed: Str) -> Text { @hear(typed).join("\n").trim_chars("\n") }

// Pastes each scrap, and then returns his reply to what he's told.
fn Night.reply_from(edit self, scraps: [Str], told: Str) -> Text {
  for scrap in scraps { _ = @hear("/paste {scrap}") }

  @reply(told)
}

fn Night.next(self) -> Night {
  Night.after(@memory_since(Extent {}), 1, 0) else panic("he refused his own memory")
}

fn one_line(number: Int, line: Str, left: Int) -> Text {
  "   {number}  {line}\n\n(2 used, 1 of yours picked up, {left} in the cart)"
}

fn no_poem(reason: Str, left: Int) -> Text {
  "{reason}\n(0 used, 1 of yours picked up, {left} in the cart)"
}

test "a line can be unpicked after later poems" {
  var night = first_night()
  expect night.reply("/unpick 1") == "He hasn't said a line yet."

  _ = night.reply("I waited in the rain. Oh, Rain for the roses! I fed the cat. Cat on a wall.")
  _ = night.reply("storm")
  _ = night.reply("kitten")
  expect night.reply("/unpick 1") == """
       1  I waited in the rain for the roses

    It starts in scrap 1, something you said:
          [I waited in the rain].
    and turns on "Rain" into scrap 2, something you said:
          Oh, [Rain for the roses]!
    """
  expect night.reply("/unpick").starts_with("   2  I fed the cat on a wall\n")
  for number in ["0", "3", "-1", "two", "99999999999999999999"] {
    expect night.reply("/unpick {number}") == "There's no such line. They go from 1 to 2."
  }
}

test "a line break is a space in the line, and a slash where it's unpicked" {
  var night = first_night()
  for line in ["/paste", "--", "Oh!", "I waited in the rain", "again", "", "rain", "for roses"] {
    _ = night.hear(line)
  }

  _ = night.reply("/done")
  _ = night.reply("storm")
  expect night.reply("/unpick") == """
       1  I waited in the rain for roses

    It starts in scrap 1, something you pasted in:
          -- / Oh! / [I waited in the rain] / again
    and turns on "rain" into scrap 2, something you pasted in:
          [rain / for roses]
    """
}

test "unpicking shows just the near part of a long scrap" {
  var night = first_night()
  padding = "la, ".repeat(100)
  _ = night.reply("{padding}I waited in the rain, {padding}end. Rain for the roses.")
  _ = night.reply("storm")
  near = "la, ".repeat(25)
  expect night.reply("/unpick").lines().has("      … {near}[I waited in the rain], {near}…")
}

test "an ellipsis is shown only where words are left out" {
  var night = first_night()
  (before, after) = (each(25, 26), each(25, 26))
  _ = night.reply(
    "{"la, ".repeat(before)}I waited in the rain{", la".repeat(after)}. Rain for the roses."
  )
  _ = night.reply("storm")
  shown = Text(night.reply("/unpick").lines()[3].trim())
  expect shown.starts_with("…") == (before > 25) and shown.ends_with("…") == (after > 25)
}

test "a piece's brackets can be told from its scrap's own" {
  var night = first_night()
  for line in ["/paste [out in rain] out in rain", "/paste rain for roses", "storm"] {
    _ = night.hear(line)
  }

  expect night.reply("/unpick").lines()[3] == "      [[[out in rain]]] out in rain"
}

table Mark | typed: Str {
  opening  | "["
  closing  | "]"
  space    | " "
}

// Returns what's between the longest run of "[" and the longest of "]", which mustn't have rivals.
fn most_bracketed(shown: Str) -> Text {
  var opening = "[", closing = "]"
  while shown.contains("{opening}[") { opening.add("[") }
  while shown.contains("{closing}]") { closing.add("]") }

  expect shown.count(opening) == 1 and shown.count(closing) == 1
  (shown.cut_text(opening).1 else panic("no bracket in {shown}")).cut_text(closing).0
}

test "whatever brackets a scrap has, the most are around the piece" (gaps: [List<Mark>; 4]) {
  marks = gaps.map(gap => gap.map(mark => mark.typed).join(""))
  var night = first_night()
  _ = night.hear("/paste {marks[0]}out {marks[1]}in {marks[2]}rain{marks[3]}")
  _ = night.hear("/paste rain for roses")
  said = night.reply("storm")
  piece = most_bracketed(night.reply("/unpick").lines()[3])
  expect said.lines()[0] == "   1  {piece} for roses"
}

test "a mistyped command doesn't fall into the cart" {
  var night = first_night()
  expect night.reply("/unpik 1") == "He doesn't follow. /help lists what he understands."
  expect night.cart.scraps.is_empty()
}

test "each pasted paragraph is a scrap, and the used ones leave the list" {
  var night = first_night()
  _ = night.reply("/paste")
  for line in ["- milk", "/ eggs", " ", "", "***", "", "I waited in", "the rain"] {
    expect night.hear(line).is_empty()
  }

  expect night.reply("/done") == "(2 picked up, 2 in the cart)"
  expect night.reply("/paste Rain for the roses") == "(1 picked up, 3 in the cart)"
  expect night.reply("A storm!").starts_with("   1  I waited in the rain for the roses\n")
  expect night.reply("/cart") == """
       1  something you pasted in: - milk / / eggs
       4  something you said: A storm!
    (2 in the cart)
    """
}

test "a paste that's cut off by the end of the night still counts" {
  var night = first_night()
  for line in ["/paste", "milk", "/quit"] { _ = night.hear(line) }

  expect night.is_over and night.farewell().has("(1 picked up, 1 in the cart)")
}

test "sweeping refills the cart" {
  var night = first_night(litter: 5)
  expect night.reply("/sweep") == "He sweeps another street. (100 picked up, 105 in the cart)"
}

test "he understands every command that /help lists" {
  var night = first_night()
  commands = night.reply("/help")
    .lines()
    .filter(line => line.starts_with("/"))
    .map(line => Text(line.cut_text("  ").0))
  expect commands.size == 8
  for command in commands {
    var fresh = first_night()
    expect not fresh.reply(command).contains("doesn't follow")
  }
}

test "/poems shows each poem under all that you typed for it, and no answer that had none" {
  var night = first_night()
  expect night.reply("/poems") == "He has no poems to show."
  expect night.reply("/poems 1") == "He has no poems to show."

  _ = night.reply_from(["the good coffee", "coffee for once"], "  Tired.   More\tcoffee!")
  _ = night.reply("Zithers.")
  _ = night.reply_from(["in the rain", "rain at noon"], "(Rain\u{1b}!) ")
  expect night.reply(each("/poems", "/poems 1")) == """
    Night 1: Tired. More coffee!
       1  the good coffee for once

    Night 1: (Rain\u{fffd}!)
       2  in the rain at noon
    """
}

test "there's no night before the first or after tonight" {
  var night = first_night()
  number = each("0", "2", "-1", "last", "99999999999999999999")
  expect night.reply("/poems {number}") == "There's no such night. They go from 1 to 1."
}

test "he brings 300 scraps on the first night, and 100 on later ones" {
  first = Night.after(Memory {}, 1, none) else panic("refused")
  second = Night.after(first.memory_since(Extent {}), 1, none) else panic("refused")
  expect first.cart.remaining() == 300 and second.cart.remaining() == 400
  expect second.cart.scraps[300..] == first.cart.scraps[..100]
}

fn two_poems() -> Memory {
  var night = first_night()
  _ = night.reply_from(["the good coffee", "coffee for once"], "Coffee.")
  _ = night.reply_from(["in the rain", "rain at noon"], "Rain.")
  night.memory_since(Extent {})
}

type Forgery =
  | scrap_used_twice
  | stretch_said_twice
  | made_up_word
  | no_shared_word
  | lost_scrap
  | line_in_no_poem
  | line_in_two_poems
  | poem_of_no_lines
  | poem_past_the_lines
  | poem_of_a_later_night

test "he refuses a memory that breaks his rules" {
  var past = two_poems()
  expect Night.after(past, 1, 0) is not none

  match each(Forgery.all) {
    :scrap_used_twice => past.lines[1] = past.lines[0]
    :stretch_said_twice => {
      (past.scraps[3], past.scraps[4]) = (past.scraps[0], past.scraps[1])
      past.lines[1].head.words = past.lines[0].head.words
      past.lines[1].tail.words = past.lines[0].tail.words
    }
    :made_up_word => past.lines[1].head.words[0].spelling = "on"
    :no_shared_word => {
      (past.lines[0].tail, past.lines[1].tail) = (past.lines[1].tail, past.lines[0].tail)
    }
    :lost_scrap => past.scraps.truncate(4)
    :line_in_no_poem => past.poems.truncate(1)
    :line_in_two_poems => past.poems[1].start = 0
    :poem_of_no_lines => past.poems.push(Poem { night: 1, told: "Hm.", start: 2, end: 2 })
    :poem_past_the_lines => past.poems[1].end = 3
    :poem_of_a_later_night => past.poems[1].night = 2
  }

  expect Night.after(past, 1, 0) is none
}

test "a fix doesn't count a used scrap, or change how its line is shown or unpicked" {
  var night = first_night()
  _ = night.reply_from(["Tom: in teh rain", "rain at noon", "teh Tom"], "Rain.")
  (poems, unpicked) = (night.reply("/poems"), night.reply("/unpick 1"))
  expect unpicked.contains("Tom: [in teh rain]")
  expect night.reply(each("/fix teh the", "/fix tom Sam")) == "(1 fixed, 2 in the cart)"
  expect night.reply("/poems") == poems and night.reply("/unpick 1") == unpicked
}

test "a fix doesn't bring back three words that he has said" {
  var night = first_night()
  _ = night.reply_from(["the good coffee", "coffee for once"], "Coffee.")
  expect night.reply_from(["teh good coffee", "coffee at noon"], "/fix teh the")
    == "(1 fixed, 3 in the cart)"
  expect night.reply("Coffee.") == no_poem(nothing_joins, left: 4)
}

test "a fix is only text during a paste" {
  var night = first_night()
  for line in ["/paste teh end", "/paste", "/fix teh the", "/done"] { _ = night.hear(line) }

  expect night.cart.scraps.map(scrap => scrap.passage.writing()) == ["teh end", "/fix teh the"]
}

test "a fix doesn't take a part of a word" {
  var night = first_night()
  for scrap in ["we r in R&D", "la meva cel·la", "a U.S.-based firm, based here--based & proud"] {
    _ = night.hear("/paste {scrap}")
  }

  for words in ["r are", "la una", "based born", "r&d sales"] {
    expect night.reply("/fix {words}") == "(1 fixed, 3 in the cart)"
  }

  expect night.reply("/cart") == """
       1  something you pasted in: we are in sales
       2  something you pasted in: una meva cel·la
       3  something you pasted in: a U.S.-based firm, born here--born & proud
    (3 in the cart)
    """
}

test "a fix takes a number with its sign" {
  var night = first_night()
  for scrap in ["zithers at £5", "5 more zithers", "20° or 9€ or £5-£10"] {
    _ = night.hear("/paste {scrap}")
  }

  for (words, count) in [("5 six", 1), ("£5 £6", 1), ("20 30", 0), ("9€ $9", 1)] {
    expect night.reply("/fix {words}") == "({count} fixed, 3 in the cart)"
  }

  expect night.reply("/cart") == """
       1  something you pasted in: zithers at £6
       2  something you pasted in: six more zithers
       3  something you pasted in: 20° or $9 or £5-£10
    (3 in the cart)
    """
}

test "a number that a fix puts beside a sign keeps that sign" {
  var night = first_night()
  _ = night.reply_from(["£five for rain", "rain costs 5O%"], "/fix five 5")
  _ = night.reply("/fix 5O 50")
  expect night.reply("Rain.") == one_line(1, "£5 for rain costs 50%", left: 1)
}

test "two words that a fix left touching are one from the next night on" {
  var first = first_night()
  _ = first.reply_from(["at 4,teh"], "/fix teh 5")
  expect first.reply("/fix 4,5 six") == "(0 fixed, 1 in the cart)"

  var second = first.next()
  expect second.reply("/fix 5 six") == "(0 fixed, 1 in the cart)"
  expect second.reply("/fix 4,5 six") == "(1 fixed, 1 in the cart)"
}
