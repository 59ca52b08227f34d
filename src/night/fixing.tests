import ../helpers { first_night }

test "a fix doesn't count a used scrap, or change how its line is shown or unpicked" {
  var night = first_night()
  _ = night.reply_from(["Tom: in teh rain", "rain at noon", "teh Tom"], "Rain.")
  (poems, unpicked) = (night.reply("/poems"), night.reply("/unpick 1"))
  expect unpicked.contains("Tom: [in teh rain]")
  expect night.reply(each("/fix teh the", "/fix tom Sam")) == "(1 fixed, 2 in the cart)"
  expect night.reply("/poems") == poems and night.reply("/unpick 1") == unpicked
}

test "a fix doesn't bring back three words that he has said" {
  var night = first_night()
  _ = night.reply_from(["the good coffee", "coffee for once"], "Coffee.")
  expect night.reply_from(["teh good coffee", "coffee at noon"], "/fix teh the")
    == "(1 fixed, 3 in the cart)"
  expect night.reply("Coffee.") == no_poem(nothing_joins, left: 4)
}

test "a fix is only text during a paste" {
  var night = first_night()
  for line in ["/paste teh end", "/paste", "/fix teh the", "/done"] { _ = night.hear(line) }

  expect night.cart.scraps.map(scrap => scrap.passage.writing()) == ["teh end", "/fix teh the"]
}

test "a fix doesn't take a part of a word" {
  var night = first_night()
  for scrap in ["we r in R&D", "la meva cel·la", "a U.S.-based firm, based here--based & proud"] {
    _ = night.hear("/paste {scrap}")
  }

  for words in ["r are", "la una", "based born", "r&d sales"] {
    expect night.reply("/fix {words}") == "(1 fixed, 3 in the cart)"
  }

  expect night.reply("/cart") == """
       1  something you pasted in: we are in sales
       2  something you pasted in: una meva cel·la
       3  something you pasted in: a U.S.-based firm, born here--born & proud
    (3 in the cart)
    """
}

test "a fix takes a number with its sign" {
  var night = first_night()
  for scrap in ["zithers at £5", "5 more zithers", "20° or 9€ or £5-£10"] {
    _ = night.hear("/paste {scrap}")
  }

  for (words, count) in [("5 six", 1), ("£5 £6", 1), ("20 30", 0), ("9€ $9", 1)] {
    expect night.reply("/fix {words}") == "({count} fixed, 3 in the cart)"
  }

  expect night.reply("/cart") == """
       1  something you pasted in: zithers at £6
       2  something you pasted in: six more zithers
       3  something you pasted in: 20° or $9 or £5-£10
    (3 in the cart)
    """
}

test "a number that a fix puts beside a sign keeps that sign" {
  var night = first_night()
  _ = night.reply_from(["£five for rain", "rain costs 5O%"], "/fix five 5")
  _ = night.reply("/fix 5O 50")
  expect night.reply("Rain.") == one_line(1, "£5 for rain costs 50%", left: 1)
}

test "two words that a fix left touching are one from the next night on" {
  var first = first_night()
  _ = first.reply_from(["at 4,teh"], "/fix teh 5")
  expect first.reply("/fix 4,5 six") == "(0 fixed, 1 in the cart)"

  var second = first.next()
  expect second.reply("/fix 5 six") == "(0 fixed, 1 in the cart)"
  expect second.reply("/fix 4,5 six") == "(1 fixed, 1 in the cart)"
}
