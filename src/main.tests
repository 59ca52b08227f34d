// These tests run the real main on a simulated machine.
import server/scenarios {
  CommandResult, becomes_true, read_file, run_command, start_command, write_file,
}
import ./end_to_end/tool { expect_night, expect_refusal, with_tool }

test "your own sentences fall into the cart, and come back in a later poem" with scenarios {
  with_tool(() => {
    expect_night("--scraps 0", number: 1, scraps: (0, 1), transcript: """
      > I waited in the rain. Rain for the roses!
      "Nothing left in the cart touches on that," he says.
      (0 used, 2 of yours picked up, 2 in the cart)
      >
      > What a storm
         1  I waited in the rain for the roses

      (2 used, 1 of yours picked up, 1 in the cart)
      > /quit
      > unheard
      """)
  })
}

test "he answers each line as it's typed" with scenarios {
  with_tool(() => {
    sweeper = start_command("", has_terminal: true)
    expect becomes_true(1s, () => sweeper.terminal_output().contains("Tell him about your day"))
    sweeper.type_text("I missed the bus\n")
    expect becomes_true(1s, () => sweeper.terminal_output().contains("   1  "))
    sweeper.type_text("/quit\n")
    expect sweeper.wait_for_exit(1s) == 0
  })
}

// A terminal keeps this much of a line, though it shows all of it. Backspace then rubs out the end
// of what it kept.
const terminal_line_bytes = 4095
type RubbedOut = Int where 0 <= it <= 90

table Giving | before: Str | start: Str {
  told       | ""          | ""
  one_scrap  | ""          | "/paste "
  in_a_paste | "/paste\n"  | ""
  fix        | ""          | "/fix teh "
}

fn is_warned(printed: Str) -> Bool {
  printed.lines().any(line => line.contains("its end may be lost") and line.contains("--tip"))
}

// Returns true if he warns of the line before anything more is typed.
fn warns_at_terminal(giving: Giving, line: [u8]) -> Bool {
  sweeper = start_command("--scraps 0", has_terminal: true)
  sweeper.type_bytes(concat([giving.before, line, "\n"]))
  becomes_true(1s, () => is_warned(sweeper.stdout()))
}

fn line_for(giving: Giving, filler: Str, size: Int) -> List<u8> {
  copy concat([giving.start, filler.repeat(size)])[..size]
}

test "he warns at once of any line that a terminal has cut off" (giving: Giving, rubbed: RubbedOut)
    with scenarios {
  with_tool(() => {
    kept = line_for(giving, each("rain ", "雨", " "), terminal_line_bytes)
    expect warns_at_terminal(giving, kept[..kept.size - rubbed])
  })
}

test "he doesn't warn of a line that a terminal can hold with ease" with scenarios {
  with_tool(() => {
    giving = each(Giving.all)
    expect not warns_at_terminal(giving, line_for(giving, "rain ", each(20, 4000)))
  })
}

test "a piped line stays whole, with no warning, even if he answers at a terminal" with scenarios {
  with_tool(() => {
    line = List<Text>.filled_by(1000, at => "{1000 + at}").join(" ")
    sweeper = start_command("--scraps 0", piped_input: "/paste {line}\n/cart\n", has_terminal: true)
    expect sweeper.wait_for_exit(1s) == 0
    expect sweeper.stdout().contains("pasted in: {line}") and not is_warned(sweeper.stdout())
  })
}

test "a seed repeats a night" with scenarios {
  with_tool(() => {
    first = run_command("--seed 1", input: "rain")
    expect run_command("--seed 1", input: "rain") == first
    expect run_command("--seed 2", input: "rain") != first
  })
}

test "bad options are refused, and bad bytes aren't fatal" with scenarios {
  with_tool(() => {
    expect run_command("--scraps -1").exit_code == 2 and run_command("--seed x").exit_code == 2
    expect run_command("--scraps 0", input: [0xff, 'a', '\n']).stdout.contains("1 of yours")
  })
}

test "a tipped file makes poems without a cart's file" with scenarios {
  with_tool(() => {
    write_file("notes.txt", "in the rain\n\nrain at noon\n")
    expect_night("--scraps 0 --tip notes.txt", number: 1, scraps: (2, 2), transcript: """
      > Rain.
         1  in the rain at noon

      (2 used, 1 of yours picked up, 1 in the cart)
      > Zithers.
      "Nothing left in the cart touches on that," he says.
      (0 used, 1 of yours picked up, 2 in the cart)
      > /poems
      Night 1: Rain.
         1  in the rain at noon
      > /poems 2
      There's no such night. They go from 1 to 1.
      """)
  })
}

test "tipped files come after the litter, in order, whatever their names and bytes" with scenarios {
  with_tool(() => {
    write_file("a/b/z.txt", "\u{feff}one\r\n \r\ntwo\r\n/quit")
    write_file("bell\u{7}.txt", [0xff, 'x'])
    write_file("empty.txt", "")
    arguments = "--scraps 1 --tip a/b/z.txt --tip empty.txt --tip bell\u{7}.txt"
    expect run_command(arguments, input: "/cart").stdout.lines()[5..9].join("\n") == """
         2  a page of z.txt: one
         3  a page of z.txt: two / /quit
         4  a page of bell\u{fffd}.txt: \u{fffd}x
      (4 in the cart)
      """
  })
}

test "he won't start if a tipped file can't be read" with scenarios {
  with_tool(() => {
    write_file("paper/notes.txt", "in the rain\n")
    expect_refusal("--tip paper/notes.txt --tip gone.txt", "gone.txt", "no such file or folder")
    expect_refusal("--tip paper", "paper", "it's a folder")
  })
}

test "he remembers scraps, stretches, lines and poems from night to night" with scenarios {
  with_tool(() => {
    expect_night("--cart my.cart --scraps 0", number: 1, scraps: (0, 2), transcript: """
      > /poems
      He has no poems to show.
      > /paste the good coffee
      (1 picked up, 1 in the cart)
      > /paste coffee for once
      (1 picked up, 2 in the cart)
      > Coffee.
         1  the good coffee for once

      (2 used, 1 of yours picked up, 1 in the cart)
      > /paste very good coffee
      (1 picked up, 2 in the cart)
      > /quit
      """)

    expect_night("--cart my.cart --scraps 0", number: 2, scraps: (2, 5), transcript: """
      > /paste coffee for two
      (1 picked up, 3 in the cart)
      > Coffee.
      "I've a little on that," he says, "but nothing that will join up."
      (0 used, 1 of yours picked up, 4 in the cart)
      > /paste coffee at noon
      (1 picked up, 5 in the cart)
      >   Tired.   More coffee!
         2  very good coffee at noon

      (2 used, 2 of yours picked up, 5 in the cart)
      > /unpick 1
         1  the good coffee for once

      It starts in scrap 1, something you pasted in:
            [the good coffee]
      and turns on "coffee" into scrap 2, something you pasted in:
            [coffee for once]
      > /cart
         3  something you said: Coffee.
         5  something you pasted in: coffee for two
         6  something you said: Coffee.
         8  something you said: Tired.
         9  something you said: More coffee!
      (5 in the cart)
      """)

    expect_night("--cart my.cart", number: 3, scraps: (105, 105), transcript: """
      > /poems
      Night 1: Coffee.
         1  the good coffee for once

      Night 2: Tired. More coffee!
         2  very good coffee at noon
      > /poems 2
      Night 2: Tired. More coffee!
         2  very good coffee at noon
      > /poems 3
      He has no poems to show.
      > /poems 4
      There's no such night. They go from 1 to 3.
      > /poems last
      There's no such night. They go from 1 to 3.
      """)
  })
}

test "a page is tipped only once in a cart's life, and a night that he refuses isn't counted"
    with scenarios {
  with_tool(() => {
    write_file("paper/notes.txt", "in the rain\n\n* * *\n\n/done\nfor now\n\nIn the RAIN!\n")
    write_file("flyer.txt", "rain at noon.\n")
    write_file("later.txt", "Rain, at noon\n\nsnow by night\n")
    expect_night(
      "--cart tips.cart --scraps 0 --tip paper/notes.txt --tip flyer.txt",
      number: 1,
      scraps: (3, 2),
      transcript: """
        > /cart
           1  a page of notes.txt: in the rain
           2  a page of notes.txt: /done / for now
           3  a page of flyer.txt: rain at noon.
        (3 in the cart)
        > Rain.
           1  in the rain at noon

        (2 used, 1 of yours picked up, 2 in the cart)
        > /unpick
           1  in the rain at noon

        It starts in scrap 1, a page of notes.txt:
              [in the rain]
        and turns on "rain" into scrap 3, a page of flyer.txt:
              [rain at noon].
        """,
    )

    expect_refusal(
      "--cart tips.cart --scraps 0 --tip later.txt --tip missing.txt",
      "missing.txt",
      "no such file or folder",
    )

    expect_night(
      "--cart tips.cart --scraps 0 --tip paper/notes.txt --tip later.txt",
      number: 2,
      scraps: (3, 3),
      transcript: """
        > /cart
           2  a page of notes.txt: /done / for now
           4  something you said: Rain.
           5  a page of later.txt: snow by night
        (3 in the cart)
        > /unpick
           1  in the rain at noon

        It starts in scrap 1, a page of notes.txt:
              [in the rain]
        and turns on "rain" into scrap 3, a page of flyer.txt:
              [rain at noon].
        """,
    )
  })
}

test "he leaves alone a file that isn't a cart" with scenarios {
  with_tool(() => {
    write_file("diary.txt", "Monday. It rained all day.\n")
    expect_refusal("--cart diary.txt", "diary.txt", "it isn't a cart")
    expect read_file("diary.txt") == "Monday. It rained all day.\n"
  })
}

test "a fixed word is found, joined and said" with scenarios {
  with_tool(() => {
    expect_night("--scraps 0", number: 1, scraps: (0, 1), transcript: """
      > /paste the good cofee
      (1 picked up, 1 in the cart)
      > /paste coffee for once
      (1 picked up, 2 in the cart)
      > /fix cofee coffee
      (1 fixed, 2 in the cart)
      > Coffee.
         1  the good coffee for once

      (2 used, 1 of yours picked up, 1 in the cart)
      > /unpick
         1  the good coffee for once

      It starts in scrap 1, something you pasted in:
            [the good coffee]
      and turns on "coffee" into scrap 2, something you pasted in:
            [coffee for once]
      """)
  })
}

test "a fix keeps the marks around a word, and is done once" with scenarios {
  with_tool(() => {
    expect_night("--scraps 0", number: 1, scraps: (0, 4), transcript: """
      > Teh bus, TEH rain! Off to Tehran.
      "Nothing left in the cart touches on that," he says.
      (0 used, 2 of yours picked up, 2 in the cart)
      > /paste
      He holds out the shovel. Leave a blank line between scraps, and end with /done.
      > (teh) end
      > of teh day
      > /done
      (1 picked up, 3 in the cart)
      > /fix TEH the
      (2 fixed, 3 in the cart)
      > /paste teh next day
      (1 picked up, 4 in the cart)
      > /cart
         1  something you said: the bus, the rain!
         2  something you said: Off to Tehran.
         3  something you pasted in: (the) end / of the day
         4  something you pasted in: teh next day
      (4 in the cart)
      """)
  })
}

test "a fix matches the very same word, and spells it as typed" with scenarios {
  with_tool(() => {
    expect_night("--scraps 0", number: 1, scraps: (0, 3), transcript: """
      > /paste tom and Tom's tomato
      (1 picked up, 1 in the cart)
      > /paste it’s Tom.
      (1 picked up, 2 in the cart)
      > /fix tom Tom
      (2 fixed, 2 in the cart)
      > /fix it's It's
      (1 fixed, 2 in the cart)
      > /fix zither lute
      (0 fixed, 2 in the cart)
      > /cart
         1  something you pasted in: Tom and Tom's tomato
         2  something you pasted in: It's Tom.
      (2 in the cart)
      > /fix tom Sam
      (2 fixed, 2 in the cart)
      > Tom.
      "I've a little on that," he says, "but nothing that will join up."
      (0 used, 1 of yours picked up, 3 in the cart)
      > /cart
         1  something you pasted in: Sam and Tom's tomato
         2  something you pasted in: It's Sam.
         3  something you said: Tom.
      (3 in the cart)
      """)
  })
}

test "a fix needs two bare words" with scenarios {
  with_tool(() => {
    expect_night("--scraps 0", number: 1, scraps: (0, 1), transcript: """
      > /paste teh long road
      (1 picked up, 1 in the cart)
      > /fix
      He needs two words, such as /fix teh the.
      > /fix teh
      He needs two words, such as /fix teh the.
      > /fix teh the end
      He needs two words, such as /fix teh the.
      > /fix teh the!
      He needs two words, such as /fix teh the.
      > /fix "teh" the
      He needs two words, such as /fix teh the.
      > /fix teh *
      He needs two words, such as /fix teh the.
      > /fix teh this/that
      He needs two words, such as /fix teh the.
      > /cart
         1  something you pasted in: teh long road
      (1 in the cart)
      """)
  })
}

test "a fix lasts from night to night, and leaves pages and headings alone" with scenarios {
  with_tool(() => {
    write_file("notes.txt", "teh old zither\n")
    expect_night(
      "--cart fix.cart --scraps 0 --tip notes.txt",
      number: 1,
      scraps: (1, 4),
      transcript: """
        > /paste very good coffee
        (1 picked up, 2 in the cart)
        > /paste coffee for once
        (1 picked up, 3 in the cart)
        > Coffee. In teh rain.
           1  very good coffee for once

        (2 used, 2 of yours picked up, 3 in the cart)
        > /paste rian at noon
        (1 picked up, 4 in the cart)
        > /fix teh the
        (1 fixed, 4 in the cart)
        > /poems
        Night 1: Coffee. In teh rain.
           1  very good coffee for once
        """,
    )

    expect_night(
      "--cart fix.cart --scraps 0 --tip notes.txt",
      number: 2,
      scraps: (4, 3),
      transcript: """
        > /fix rian rain
        (1 fixed, 4 in the cart)
        > /cart
           1  a page of notes.txt: teh old zither
           4  something you said: Coffee.
           5  something you said: In the rain.
           6  something you pasted in: rain at noon
        (4 in the cart)
        > Rain.
           2  In the rain at noon

        (2 used, 1 of yours picked up, 3 in the cart)
        """,
    )

    expect_night("--cart fix.cart --scraps 0", number: 3, scraps: (3, 3), transcript: """
      > /unpick 2
         2  In the rain at noon

      It starts in scrap 5, something you said:
            [In the rain].
      and turns on "rain" into scrap 6, something you pasted in:
            [rain at noon]
      """)
  })
}
