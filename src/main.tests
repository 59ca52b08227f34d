// These tests run the real main on a simulated machine.
import codec
import server/scenarios {
  CommandResult, becomes_true, read_file, run_command, start_command, write_file,
}
import ./end_to_end/tool { expect_night, expect_refusal, with_tool }

test "your own sentences fall into the cart, and come back in a later poem" with scenarios {
  with_tool(() => {
    input = "I waited in the rain. Rain for the roses!\n\nWhat a storm\n/quit\nunheard\n"
    stdout = """
      The shops have shut. A sweeper stops his cart beside you, with 0 scraps in it.
      Tell him about your day, or type /help.


      "Nothing left in the cart touches on that," he says.
      (0 used, 2 of yours picked up, 2 in the cart)


         1  I waited in the rain for the roses

      (2 used, 1 of yours picked up, 1 in the cart)

      He touches his cap, and wheels 1 scrap off into the dark.

      """
    expect run_command("--scraps 0", input: input) == CommandResult { stdout }
  })
}

test "he answers each line as it's typed" with scenarios {
  with_tool(() => {
    sweeper = start_command("", has_terminal: true)
    expect becomes_true(1s, () => sweeper.terminal_output().contains("Tell him about your day"))
    sweeper.type_text("I missed the bus\n")
    expect becomes_true(1s, () => sweeper.terminal_output().contains("   1  "))
    sweeper.type_text("/quit\n")
    expect sweeper.wait_for_exit(1s) == 0
  })
}

// A terminal keeps this much of a line, though it shows all of it. Backspace then rubs out the end
// of what it kept.
const terminal_line_bytes = 4095
type RubbedOut = Int where 0 <= it <= 90

table Giving | before: Str | start: Str {
  told       | ""          | ""
  one_scrap  | ""          | "/paste "
  in_a_paste | "/paste\n"  | ""
  fix        | ""          | "/fix teh "
}

fn is_warned(printed: Str) -> Bool {
  printed.lines().any(line => line.contains("its end may be lost") and line.contains("--tip"))
}

// Returns true if he warns of the line before anything more is typed.
fn warns_at_terminal(giving: Giving, line: [u8]) -> Bool {
  sweeper = start_command("--scraps 0", has_terminal: true)
  sweeper.type_bytes(concat([giving.before, line, "\n"]))
  becomes_true(1s, () => is_warned(sweeper.stdout()))
}

fn line_for(giving: Giving, filler: Str, size: Int) -> List<u8> {
  copy concat([giving.start, filler.repeat(size)])[..size]
}

test "he warns at once of any line that a terminal has cut off" (giving: Giving, rubbed: RubbedOut)
    with scenarios {
  with_tool(() => {
    kept = line_for(giving, each("rain ", "雨", " "), terminal_line_bytes)
    expect warns_at_terminal(giving, kept[..kept.size - rubbed])
  })
}

test "he doesn't warn of a line that a terminal can hold with ease" with scenarios {
  with_tool(() => {
    giving = each(Giving.all)
    expect not warns_at_terminal(giving, line_for(giving, "rain ", each(20, 4000)))
  })
}

test "a piped line stays whole, with no warning, even if he answers at a terminal" with scenarios {
  with_tool(() => {
    line = List<Text>.filled_by(1000, at => "{1000 + at}").join(" ")
    sweeper = start_command("--scraps 0", piped_input: "/paste {line}\n/cart\n", has_terminal: true)
    expect sweeper.wait_for_exit(1s) == 0
    expect sweeper.stdout().contains("pasted in: {line}") and not is_warned(sweeper.stdout())
  })
}

test "a seed repeats a night" with scenarios {
  with_tool(() => {
    first = run_command("--seed 1", input: "rain")
    expect run_command("--seed 1", input: "rain") == first
    expect run_command("--seed 2", input: "rain") != first
  })
}

test "bad options are refused, and bad bytes aren't fatal" with scenarios {
  with_tool(() => {
    expect run_command("--scraps -1").exit_code == 2 and run_command("--seed x").exit_code == 2
    expect run_command("--scraps 0", input: [0xff, 'a', '\n']).stdout.contains("1 of yours")
  })
}

test "a tipped file makes poems without a cart's file" with scenarios {
  with_tool(() => {
    write_file("notes.txt", "in the rain\n\nrain at noon\n")
    stdout = """
      The shops have shut. A sweeper stops his cart beside you, with 2 scraps in it.
      Tell him about your day, or type /help.


         1  in the rain at noon

      (2 used, 1 of yours picked up, 1 in the cart)


      "Nothing left in the cart touches on that," he says.
      (0 used, 1 of yours picked up, 2 in the cart)


      Night 1: Rain.
         1  in the rain at noon


      There's no such night. They go from 1 to 1.

      He touches his cap, and wheels 2 scraps off into the dark.

      """
    expect run_command("--scraps 0 --tip notes.txt", input: "Rain.\nZithers.\n/poems\n/poems 2\n")
      == CommandResult { stdout }
  })
}

test "tipped files come after the litter, in order, whatever their names and bytes" with scenarios {
  with_tool(() => {
    write_file("a/b/z.txt", "\u{feff}one\r\n \r\ntwo\r\n/quit")
    write_file("bell\u{7}.txt", [0xff, 'x'])
    write_file("empty.txt", "")
    arguments = "--scraps 1 --tip a/b/z.txt --tip empty.txt --tip bell\u{7}.txt"
    expect run_command(arguments, input: "/cart").stdout.lines()[5..9].join("\n") == """
         2  a page of z.txt: one
         3  a page of z.txt: two / /quit
         4  a page of bell\u{fffd}.txt: \u{fffd}x
      (4 in the cart)
      """
  })
}

test "he won't start if a tipped file can't be read" with scenarios {
  with_tool(() => {
    write_file("paper/notes.txt", "in the rain\n")
    expect_refusal("--tip paper/notes.txt --tip gone.txt", "gone.txt", "no such file or folder")
    expect_refusal("--tip paper", "paper", "it's a folder")
  })
}

test "he remembers scraps, stretches, lines and poems from night to night" with scenarios {
  with_tool(() => {
    expect_night(
      "--cart my.cart --scraps 0",
      "/poems\n/paste the good coffee\n/paste coffee for once\nCoffee.\n/paste very good coffee\n/quit\n",
      """
        The shops have shut. A sweeper stops his cart beside you, with 0 scraps in it.
        Tell him about your day, or type /help.


        He has no poems to show.


        (1 picked up, 1 in the cart)


        (1 picked up, 2 in the cart)


           1  the good coffee for once

        (2 used, 1 of yours picked up, 1 in the cart)


        (1 picked up, 2 in the cart)

        He touches his cap, and wheels 2 scraps off into the dark.

        """,
    )

    expect_night(
      "--cart my.cart --scraps 0",
      "/paste coffee for two\nCoffee.\n/paste coffee at noon\n  Tired.   More coffee!\n/unpick 1\n/cart\n",
      """
        The shops have shut. A sweeper stops his cart beside you, with 2 scraps in it.
        He knows you. This is night 2.
        Tell him about your day, or type /help.


        (1 picked up, 3 in the cart)


        "I've a little on that," he says, "but nothing that will join up."
        (0 used, 1 of yours picked up, 4 in the cart)


        (1 picked up, 5 in the cart)


           2  very good coffee at noon

        (2 used, 2 of yours picked up, 5 in the cart)


           1  the good coffee for once

        It starts in scrap 1, something you pasted in:
              [the good coffee]
        and turns on "coffee" into scrap 2, something you pasted in:
              [coffee for once]


           3  something you said: Coffee.
           5  something you pasted in: coffee for two
           6  something you said: Coffee.
           8  something you said: Tired.
           9  something you said: More coffee!
        (5 in the cart)

        He touches his cap, and wheels 5 scraps off into the dark.

        """,
    )

    expect_night(
      "--cart my.cart",
      "/poems\n/poems 2\n/poems 3\n/poems 4\n/poems last\n",
      """
        The shops have shut. A sweeper stops his cart beside you, with 105 scraps in it.
        He knows you. This is night 3.
        Tell him about your day, or type /help.


        Night 1: Coffee.
           1  the good coffee for once

        Night 2: Tired. More coffee!
           2  very good coffee at noon


        Night 2: Tired. More coffee!
           2  very good coffee at noon


        He has no poems to show.


        There's no such night. They go from 1 to 3.


        There's no such night. They go from 1 to 3.

        He touches his cap, and wheels 105 scraps off into the dark.

        """,
    )
  })
}

test "a page is tipped only once in a cart's life, and a night that he refuses isn't counted"
    with scenarios {
  with_tool(() => {
    write_file("paper/notes.txt", "in the rain\n\n* * *\n\n/done\nfor now\n\nIn the RAIN!\n")
    write_file("flyer.txt", "rain at noon.\n")
    write_file("later.txt", "Rain, at noon\n\nsnow by night\n")
    expect_night(
      "--cart tips.cart --scraps 0 --tip paper/notes.txt --tip flyer.txt",
      "/cart\nRain.\n/unpick\n",
      """
        The shops have shut. A sweeper stops his cart beside you, with 3 scraps in it.
        Tell him about your day, or type /help.


           1  a page of notes.txt: in the rain
           2  a page of notes.txt: /done / for now
           3  a page of flyer.txt: rain at noon.
        (3 in the cart)


           1  in the rain at noon

        (2 used, 1 of yours picked up, 2 in the cart)


           1  in the rain at noon

        It starts in scrap 1, a page of notes.txt:
              [in the rain]
        and turns on "rain" into scrap 3, a page of flyer.txt:
              [rain at noon].

        He touches his cap, and wheels 2 scraps off into the dark.

        """,
    )

    expect_refusal(
      "--cart tips.cart --scraps 0 --tip later.txt --tip missing.txt",
      "missing.txt",
      "no such file or folder",
    )

    expect_night(
      "--cart tips.cart --scraps 0 --tip paper/notes.txt --tip later.txt",
      "/cart\n/unpick\n",
      """
        The shops have shut. A sweeper stops his cart beside you, with 3 scraps in it.
        He knows you. This is night 2.
        Tell him about your day, or type /help.


           2  a page of notes.txt: /done / for now
           4  something you said: Rain.
           5  a page of later.txt: snow by night
        (3 in the cart)


           1  in the rain at noon

        It starts in scrap 1, a page of notes.txt:
              [in the rain]
        and turns on "rain" into scrap 3, a page of flyer.txt:
              [rain at noon].

        He touches his cap, and wheels 3 scraps off into the dark.

        """,
    )
  })
}

test "he leaves alone a file that isn't a cart" with scenarios {
  with_tool(() => {
    write_file("diary.txt", "Monday. It rained all day.\n")
    expect_refusal("--cart diary.txt", "diary.txt", "it isn't a cart")
    expect read_file("diary.txt") == "Monday. It rained all day.\n"
  })
}

test "a fixed word is found, joined and said" with scenarios {
  with_tool(() => {
    expect_night(
      "--scraps 0",
      "/paste the good cofee\n/paste coffee for once\n/fix cofee coffee\nCoffee.\n/unpick\n",
      """
        The shops have shut. A sweeper stops his cart beside you, with 0 scraps in it.
        Tell him about your day, or type /help.


        (1 picked up, 1 in the cart)


        (1 picked up, 2 in the cart)


        (1 fixed, 2 in the cart)


           1  the good coffee for once

        (2 used, 1 of yours picked up, 1 in the cart)


           1  the good coffee for once

        It starts in scrap 1, something you pasted in:
              [the good coffee]
        and turns on "coffee" into scrap 2, something you pasted in:
              [coffee for once]

        He touches his cap, and wheels 1 scrap off into the dark.

        """,
    )
  })
}

test "a fix keeps the marks around a word, and is done once" with scenarios {
  with_tool(() => {
    expect_night(
      "--scraps 0",
      "Teh bus, TEH rain! Off to Tehran.\n/paste\n(teh) end\nof teh day\n/done\n"
        + "/fix TEH the\n/paste teh next day\n/cart\n",
      """
        The shops have shut. A sweeper stops his cart beside you, with 0 scraps in it.
        Tell him about your day, or type /help.


        "Nothing left in the cart touches on that," he says.
        (0 used, 2 of yours picked up, 2 in the cart)


        He holds out the shovel. Leave a blank line between scraps, and end with /done.


        (1 picked up, 3 in the cart)


        (2 fixed, 3 in the cart)


        (1 picked up, 4 in the cart)


           1  something you said: the bus, the rain!
           2  something you said: Off to Tehran.
           3  something you pasted in: (the) end / of the day
           4  something you pasted in: teh next day
        (4 in the cart)

        He touches his cap, and wheels 4 scraps off into the dark.

        """,
    )
  })
}

test "a fix matches the very same word, and spells it as typed" with scenarios {
  with_tool(() => {
    expect_night(
      "--scraps 0",
      "/paste tom and Tom's tomato\n/paste it’s Tom.\n/fix tom Tom\n/fix it's It's\n"
        + "/fix zither lute\n/cart\n/fix tom Sam\nTom.\n/cart\n",
      """
        The shops have shut. A sweeper stops his cart beside you, with 0 scraps in it.
        Tell him about your day, or type /help.


        (1 picked up, 1 in the cart)


        (1 picked up, 2 in the cart)


        (2 fixed, 2 in the cart)


        (1 fixed, 2 in the cart)


        (0 fixed, 2 in the cart)


           1  something you pasted in: Tom and Tom's tomato
           2  something you pasted in: It's Tom.
        (2 in the cart)


        (2 fixed, 2 in the cart)


        "I've a little on that," he says, "but nothing that will join up."
        (0 used, 1 of yours picked up, 3 in the cart)


           1  something you pasted in: Sam and Tom's tomato
           2  something you pasted in: It's Sam.
           3  something you said: Tom.
        (3 in the cart)

        He touches his cap, and wheels 3 scraps off into the dark.

        """,
    )
  })
}

test "a fix needs two bare words" with scenarios {
  with_tool(() => {
    expect_night(
      "--scraps 0",
      "/paste teh long road\n/fix\n/fix teh\n/fix teh the end\n/fix teh the!\n"
        + "/fix \"teh\" the\n/fix teh *\n/fix teh this/that\n/cart\n",
      """
        The shops have shut. A sweeper stops his cart beside you, with 0 scraps in it.
        Tell him about your day, or type /help.


        (1 picked up, 1 in the cart)


        He needs two words, such as /fix teh the.


        He needs two words, such as /fix teh the.


        He needs two words, such as /fix teh the.


        He needs two words, such as /fix teh the.


        He needs two words, such as /fix teh the.


        He needs two words, such as /fix teh the.


        He needs two words, such as /fix teh the.


           1  something you pasted in: teh long road
        (1 in the cart)

        He touches his cap, and wheels 1 scrap off into the dark.

        """,
    )
  })
}

test "a fix lasts from night to night, and leaves pages and headings alone" with scenarios {
  with_tool(() => {
    write_file("notes.txt", "teh old zither\n")
    expect_night(
      "--cart fix.cart --scraps 0 --tip notes.txt",
      "/paste very good coffee\n/paste coffee for once\nCoffee. In teh rain.\n"
        + "/paste rian at noon\n/fix teh the\n/poems\n",
      """
        The shops have shut. A sweeper stops his cart beside you, with 1 scrap in it.
        Tell him about your day, or type /help.


        (1 picked up, 2 in the cart)


        (1 picked up, 3 in the cart)


           1  very good coffee for once

        (2 used, 2 of yours picked up, 3 in the cart)


        (1 picked up, 4 in the cart)


        (1 fixed, 4 in the cart)


        Night 1: Coffee. In teh rain.
           1  very good coffee for once

        He touches his cap, and wheels 4 scraps off into the dark.

        """,
    )

    expect_night(
      "--cart fix.cart --scraps 0 --tip notes.txt",
      "/fix rian rain\n/cart\nRain.\n",
      """
        The shops have shut. A sweeper stops his cart beside you, with 4 scraps in it.
        He knows you. This is night 2.
        Tell him about your day, or type /help.


        (1 fixed, 4 in the cart)


           1  a page of notes.txt: teh old zither
           4  something you said: Coffee.
           5  something you said: In the rain.
           6  something you pasted in: rain at noon
        (4 in the cart)


           2  In the rain at noon

        (2 used, 1 of yours picked up, 3 in the cart)

        He touches his cap, and wheels 3 scraps off into the dark.

        """,
    )

    expect_night(
      "--cart fix.cart --scraps 0",
      "/unpick 2\n",
      """
        The shops have shut. A sweeper stops his cart beside you, with 3 scraps in it.
        He knows you. This is night 3.
        Tell him about your day, or type /help.


           2  In the rain at noon

        It starts in scrap 5, something you said:
              [In the rain].
        and turns on "rain" into scrap 6, something you pasted in:
              [rain at noon]

        He touches his cap, and wheels 3 scraps off into the dark.

        """,
    )
  })
}

// Goes on both from the first night as it was just run, and from the cart that it left when he
// still cut words at "&" and left off a number's sign.
fn also_from_older(cart: Str, older: Str) {
  if each(false, true) {
    write_file(cart, codec.from_base64(older) else panic("not base64"))
  }
}

const older_rooms = """
  VGhlIG5pZ2h0IHN3ZWVwZXIncyBjYXJ0LCBmb3JtYXQgMQpOAAAAAAAAAIHfW4QAs6eoyIWEEVwZSbLYxyLrYGBgYAGFhBFc
  GUmy2Mci66ECFzKLjsAWK4IjLz32QGRjRWNoZWFwQSAAY0FCQSYAY0FCQSAAY0Vyb29tc0AAYGBgAQ==
  """

test "a scrap of any age doesn't repeat three words of a newer line" with scenarios {
  with_tool(() => {
    expect_night(
      "--cart rooms.cart --scraps 0",
      "/paste cheap B&B rooms\n",
      """
        The shops have shut. A sweeper stops his cart beside you, with 0 scraps in it.
        Tell him about your day, or type /help.


        (1 picked up, 1 in the cart)

        He touches his cap, and wheels 1 scrap off into the dark.

        """,
    )

    also_from_older("rooms.cart", older_rooms)
    expect_night(
      "--cart rooms.cart --scraps 0",
      "/paste damp cheap B&B\n/paste B&B rooms flooded\nRain.\n/paste rooms to let\nRooms.\n",
      """
        The shops have shut. A sweeper stops his cart beside you, with 1 scrap in it.
        He knows you. This is night 2.
        Tell him about your day, or type /help.


        (1 picked up, 2 in the cart)


        (1 picked up, 3 in the cart)


           1  damp cheap B&B rooms flooded

        (2 used, 1 of yours picked up, 2 in the cart)


        (1 picked up, 3 in the cart)


        "I've a little on that," he says, "but nothing that will join up."
        (0 used, 1 of yours picked up, 4 in the cart)

        He touches his cap, and wheels 4 scraps off into the dark.

        """,
    )
  })
}

const older_signs = """
  VGhlIG5pZ2h0IHN3ZWVwZXIncyBjYXJ0LCBmb3JtYXQgMQqAAAAAAAAAAAB2K+EA0GjdjoWEEVwZSbLYxyLrYGBgYAGFhBFc
  GUmy2Mci66ECFzKLjsAWK4IjLz32QsKjY2NBNUEgAGNDZm9yQSAAY0RyYWluQABgYGABhYQRXBlJstjHIuuhAhcyi47AFiuC
  Iy899kBjY0RyYWluQSAAY0Vjb3N0c0EgAGNCNTBBJQBgYGAB
  """

test "a number in a scrap of any age has its sign, in a line and when that's unpicked"
    with scenarios {
  with_tool(() => {
    expect_night(
      "--cart signs.cart --scraps 0",
      "/paste £5 for rain\n/paste rain costs 50%\n",
      """
        The shops have shut. A sweeper stops his cart beside you, with 0 scraps in it.
        Tell him about your day, or type /help.


        (1 picked up, 1 in the cart)


        (1 picked up, 2 in the cart)

        He touches his cap, and wheels 2 scraps off into the dark.

        """,
    )

    also_from_older("signs.cart", older_signs)
    expect_night(
      "--cart signs.cart --scraps 0",
      "Rain.\n",
      """
        The shops have shut. A sweeper stops his cart beside you, with 2 scraps in it.
        He knows you. This is night 2.
        Tell him about your day, or type /help.


           1  £5 for rain costs 50%

        (2 used, 1 of yours picked up, 1 in the cart)

        He touches his cap, and wheels 1 scrap off into the dark.

        """,
    )

    expect_night(
      "--cart signs.cart --scraps 0",
      "/unpick 1\n",
      """
        The shops have shut. A sweeper stops his cart beside you, with 1 scrap in it.
        He knows you. This is night 3.
        Tell him about your day, or type /help.


           1  £5 for rain costs 50%

        It starts in scrap 1, something you pasted in:
              [£5 for rain]
        and turns on "rain" into scrap 2, something you pasted in:
              [rain costs 50%]

        He touches his cap, and wheels 1 scrap off into the dark.

        """,
    )
  })
}

const older_pages = """
  VGhlIG5pZ2h0IHN3ZWVwZXIncyBjYXJ0LCBmb3JtYXQgMQqDAAAAAAAAAARDVkAAWC9vZYWEEVwZSbLYxyLroQIXMouOwSt7
  SW5vdGVzLnR4dIIjLz32QGRjQ3RlYUEgAGNCYXRBIABjQjIwQsKwAGNBQ0AAYGBgAYWEEVwZSbLYxyLroQIXMouOwBYrgiMv
  PfZAZWNCd2VBIABjQXJBIABjQmluQSAAY0FSQSYAY0FEQABgYGAB
  """

test "a page of any age is tipped in once, and no join or fix takes a part of a word"
    with scenarios {
  with_tool(() => {
    write_file("notes.txt", "tea at 20°C\n")
    expect_night(
      "--cart pages.cart --scraps 0 --tip notes.txt",
      "/paste we r in R&D\n",
      """
        The shops have shut. A sweeper stops his cart beside you, with 1 scrap in it.
        Tell him about your day, or type /help.


        (1 picked up, 2 in the cart)

        He touches his cap, and wheels 2 scraps off into the dark.

        """,
    )

    also_from_older("pages.cart", older_pages)
    expect_night(
      "--cart pages.cart --scraps 0 --tip notes.txt",
      "/fix r are\n/paste 20°C by noon\n20°C.\n",
      """
        The shops have shut. A sweeper stops his cart beside you, with 2 scraps in it.
        He knows you. This is night 2.
        Tell him about your day, or type /help.


        (1 fixed, 2 in the cart)


        (1 picked up, 3 in the cart)


           1  tea at 20°C by noon

        (2 used, 1 of yours picked up, 2 in the cart)

        He touches his cap, and wheels 2 scraps off into the dark.

        """,
    )

    expect_night(
      "--cart pages.cart --scraps 0 --tip notes.txt",
      "/cart\n/unpick 1\n",
      """
        The shops have shut. A sweeper stops his cart beside you, with 2 scraps in it.
        He knows you. This is night 3.
        Tell him about your day, or type /help.


           2  something you pasted in: we are in R&D
           4  something you said: 20°C.
        (2 in the cart)


           1  tea at 20°C by noon

        It starts in scrap 1, a page of notes.txt:
              [tea at 20°C]
        and turns on "20°C" into scrap 3, something you pasted in:
              [20°C by noon]

        He touches his cap, and wheels 2 scraps off into the dark.

        """,
    )
  })
}
