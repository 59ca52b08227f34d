import ../helpers { first_night }

test "each of your sentences is one scrap" {
  (typed, count) = each(
    ("I saw the prof! He waved.", 2),
    ("आज बारिश हुई। मैं उदास हूँ।", 2),
    ("I woke at 6 a.m. and ran.", 1),
    ("It cost $.50 today.", 1),
  )

  var night = first_night()
  _ = night.reply(typed)
  expect night.cart.scraps.size == count
}

test "a part of your word, or of a scrap's, is enough for a poem" {
  (head, tail, told, line) = each(
    ("in the rain", "rain at noon", "I was rain-soaked.", "in the rain at noon"),
    ("my rain-soaked coat", "coat for rain", "My umbrella.", "my rain-soaked coat for rain"),
  )

  var night = first_night()
  expect night.reply_from([head, tail], told) == one_line(1, line, left: 1)
}

test "a short or small part isn't enough" {
  var night = first_night()
  scraps = ["my new e-bike", "e-bike for sale", "a jack-in-the-box for sale"]
  expect night.reply_from(scraps, "An e-mail.") == no_poem(nothing_relevant, left: 4)
  expect night.reply("Over-the-counter.") == no_poem(nothing_relevant, left: 5)
}

test "he knows plain forms of short and foreign words" {
  var night = first_night()
  expect night.reply_from(["my old CD", "CD for sale"], "I sold my CDs.")
    == one_line(1, "my old CD for sale", left: 1)
  for at, (scrap, told) in [
    ("kiwi", "Kiwis."),
    ("axes", "An axe."),
    ("canvas", "Canvases."),
    ("ski", "I skied."),
    ("refereed", "The referee."),
    ("ads", "An ad."),
  ] {
    expect night.reply_from([scrap], told) == no_poem(nothing_joins, left: 3 + 2 * at)
  }
}

test "he uses nothing up on a word that only looks like another" {
  var night = first_night()
  expect night.reply_from(["the bell rang", "rang at noon"], "A mountain range.")
    == no_poem(nothing_relevant, left: 3)
  for at, (scrap, told) in [
    ("July", "Julie."),
    ("skied", "The sky."),
    ("ear", "An earring."),
    ("suite", "A suit."),
  ] {
    expect night.reply_from([scrap], told) == no_poem(nothing_relevant, left: 5 + 2 * at)
  }

  expect night.reply("It rang.") == one_line(1, "the bell rang at noon", left: 10)
  expect night.reply_from(["lunged"], "A lung.") == no_poem(nothing_relevant, left: 12)
  expect night.reply("A lunge.") == no_poem(nothing_joins, left: 13)
}

test "scraps that share only a part of a word won't join" {
  var night = first_night()
  scraps = ["I was rain-soaked", "rain at noon", "soaked by drizzle"]
  expect night.reply_from(scraps, "Rain.") == no_poem(nothing_joins, left: 4)
}

test "he doesn't cut a word at its ampersand" {
  var night = first_night()
  expect night.reply_from(["stayed at B&B", "B is home"], "I stayed home.")
    == no_poem(nothing_joins, left: 3)
  expect night.reply_from(["B&B by night"], "B&B.")
    == one_line(1, "stayed at B&B by night", left: 3)
  expect night.reply_from(["fish&chips for tea"], "Fish.") == no_poem(nothing_joins, left: 5)
}

test "he doesn't cut a word at a hyphen that has an apostrophe beside it" {
  var night = first_night()
  expect night.reply_from(["danced to rock-'n'-roll", "rock the baby"], "Rock.")
    == no_poem(nothing_joins, left: 3)
  expect night.reply_from(["rock-'n'-roll all night"], "Rock.")
    == one_line(1, "danced to rock-'n'-roll all night", left: 3)
  expect night.reply("/unpick") == """
       1  danced to rock-'n'-roll all night

    It starts in scrap 1, something you pasted in:
          [danced to rock-'n'-roll]
    and turns on "rock-'n'-roll" into scrap 4, something you pasted in:
          [rock-'n'-roll all night]
    """
}

test "he keeps a number's sign" {
  var night = first_night()
  expect night.reply_from(["£5 for rain", "rain costs 50%"], "Rain.")
    == one_line(1, "£5 for rain costs 50%", left: 1)
  expect night.reply("/unpick") == """
       1  £5 for rain costs 50%

    It starts in scrap 1, something you pasted in:
          [£5 for rain]
    and turns on "rain" into scrap 2, something you pasted in:
          [rain costs 50%]
    """
}

test "three words that met across a join don't meet again, and he finds another line" {
  var night = first_night()
  expect night.reply_from(["the good coffee", "coffee for once"], "Coffee.")
    == one_line(1, "the good coffee for once", left: 1)
  expect night.reply_from(["very good coffee", "coffee for two"], "Coffee.")
    == no_poem(nothing_joins, left: 4)
  expect night.reply_from(["coffee at noon"], "Coffee.")
    == one_line(2, "very good coffee at noon", left: 4)
}

test "three words that met across a join aren't cut from a scrap later" {
  var night = first_night()
  expect night.reply_from(["the good coffee", "coffee for once"], "Coffee.")
    == one_line(1, "the good coffee for once", left: 1)
  expect night.reply_from(["good coffee for", "for coffee lovers"], "Coffee.")
    == no_poem(nothing_joins, left: 4)
}

test "three words of a piece don't meet across a later join, in any capitals or punctuation" {
  var night = first_night()
  expect night.reply_from(["good coffee for", "for coffee lovers"], "Coffee.")
    == one_line(1, "good coffee for coffee lovers", left: 1)
  expect night.reply_from(["very GOOD coffee", "Coffee, for once"], "Coffee.")
    == no_poem(nothing_joins, left: 4)
}

test "the three words across a join don't repeat its own head or tail" {
  (head, tail) = each(("rain rain rain", "rain rain again"), ("more rain rain", "rain rain rain"))
  var night = first_night()
  expect night.reply_from([head, tail], "Rain.") == no_poem(nothing_joins, left: 3)
}

test "a stretch doesn't run from one line into the next" {
  var night = first_night()
  expect night.reply_from(["the good coffee", "coffee for once"], "Coffee.")
    == one_line(1, "the good coffee for once", left: 1)
  expect night.reply_from(["more hot tea", "tea for two"], "Tea.")
    == one_line(2, "more hot tea for two", left: 2)
  expect night.reply_from(["for once more sugar", "sugar on top"], "Sugar.")
    == one_line(3, "for once more sugar on top", left: 3)
}

test "a word with hyphens is one word of a stretch" {
  var night = first_night()
  expect night.reply_from(["my rain-soaked coat", "coat for rain"], "Rain.")
    == one_line(1, "my rain-soaked coat for rain", left: 1)
  expect night.reply_from(["my rain soaked coat", "coat in drizzle"], "Rain.")
    == one_line(2, "my rain soaked coat in drizzle", left: 2)
}
