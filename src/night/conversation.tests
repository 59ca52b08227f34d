import ../helpers { first_night }

test "he understands every command that /help lists" {
  var night = first_night()
  commands = night.reply("/help")
    .lines()
    .filter(line => line.starts_with("/"))
    .map(line => Text(line.cut_text("  ").0))
  expect commands.size == 8
  for command in commands {
    var fresh = first_night()
    expect not fresh.reply(command).contains("doesn't follow")
  }
}

test "a mistyped command doesn't fall into the cart" {
  var night = first_night()
  expect night.reply("/unpik 1") == "He doesn't follow. /help lists what he understands."
  expect night.cart.scraps.is_empty()
}

test "each pasted paragraph is a scrap, and the used ones leave the list" {
  var night = first_night()
  _ = night.reply("/paste")
  for line in ["- milk", "/ eggs", " ", "", "***", "", "I waited in", "the rain"] {
    expect night.hear(line).is_empty()
  }

  expect night.reply("/done") == "(2 picked up, 2 in the cart)"
  expect night.reply("/paste Rain for the roses") == "(1 picked up, 3 in the cart)"
  expect night.reply("A storm!").starts_with("   1  I waited in the rain for the roses\n")
  expect night.reply("/cart") == """
       1  something you pasted in: - milk / / eggs
       4  something you said: A storm!
    (2 in the cart)
    """
}

test "a paste that's cut off by the end of the night still counts" {
  var night = first_night()
  for line in ["/paste", "milk", "/quit"] { _ = night.hear(line) }

  expect night.is_over and night.farewell().has("(1 picked up, 1 in the cart)")
}

test "sweeping refills the cart" {
  var night = first_night(litter: 5)
  expect night.reply("/sweep") == "He sweeps another street. (100 picked up, 105 in the cart)"
}
