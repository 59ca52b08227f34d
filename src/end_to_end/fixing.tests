// Mends words with /fix.
import server/scenarios { write_file }
import ./tool { expect_night, visit, with_tool }

test "a fixed word is found, joined and said" with scenarios {
  with_tool(() => {
    expect_night("--scraps 0", number: 1, scraps: (0, 1), transcript: """
      > /paste the good cofee
      (1 picked up, 1 in the cart)
      > /paste coffee for once
      (1 picked up, 2 in the cart)
      > /fix cofee coffee
      (1 fixed, 2 in the cart)
      > Coffee.
         1  the good coffee for once

      (2 used, 1 of yours picked up, 1 in the cart)
      > /unpick
         1  the good coffee for once

      It starts in scrap 1, something you pasted in:
            [the good coffee]
      and turns on "coffee" into scrap 2, something you pasted in:
            [coffee for once]
      """)
  })
}

test "a fix keeps the marks around a word, and is done once" with scenarios {
  with_tool(() => {
    expect_night("--scraps 0", number: 1, scraps: (0, 4), transcript: """
      > Teh bus, TEH rain! Off to Tehran.
      "Nothing left in the cart touches on that," he says.
      (0 used, 2 of yours picked up, 2 in the cart)
      > /paste
      He holds out the shovel. Leave a blank line between scraps, and end with /done.
      > (teh) end
      > of teh day
      > /done
      (1 picked up, 3 in the cart)
      > /fix TEH the
      (2 fixed, 3 in the cart)
      > /paste teh next day
      (1 picked up, 4 in the cart)
      > /cart
         1  something you said: the bus, the rain!
         2  something you said: Off to Tehran.
         3  something you pasted in: (the) end / of the day
         4  something you pasted in: teh next day
      (4 in the cart)
      """)
  })
}

test "a fix matches the very same word, and spells it as typed" with scenarios {
  with_tool(() => {
    expect_night("--scraps 0", number: 1, scraps: (0, 3), transcript: """
      > /paste tom and Tom's tomato
      (1 picked up, 1 in the cart)
      > /paste it’s Tom.
      (1 picked up, 2 in the cart)
      > /fix tom Tom
      (2 fixed, 2 in the cart)
      > /fix it's It's
      (1 fixed, 2 in the cart)
      > /fix zither lute
      (0 fixed, 2 in the cart)
      > /cart
         1  something you pasted in: Tom and Tom's tomato
         2  something you pasted in: It's Tom.
      (2 in the cart)
      > /fix tom Sam
      (2 fixed, 2 in the cart)
      > Tom.
      "I've a little on that," he says, "but nothing that will join up."
      (0 used, 1 of yours picked up, 3 in the cart)
      > /cart
         1  something you pasted in: Sam and Tom's tomato
         2  something you pasted in: It's Sam.
         3  something you said: Tom.
      (3 in the cart)
      """)
  })
}

test "a fix needs two bare words" with scenarios {
  with_tool(() => {
    expect_night("--scraps 0", number: 1, scraps: (0, 1), transcript: """
      > /paste teh long road
      (1 picked up, 1 in the cart)
      > /fix
      He needs two words, such as /fix teh the.
      > /fix teh
      He needs two words, such as /fix teh the.
      > /fix teh the end
      He needs two words, such as /fix teh the.
      > /fix teh the!
      He needs two words, such as /fix teh the.
      > /fix "teh" the
      He needs two words, such as /fix teh the.
      > /fix teh *
      He needs two words, such as /fix teh the.
      > /fix teh this/that
      He needs two words, such as /fix teh the.
      > /cart
         1  something you pasted in: teh long road
      (1 in the cart)
      """)
  })
}

test "a fix lasts from night to night, and leaves pages and headings alone" with scenarios {
  with_tool(() => {
    write_file("notes.txt", "teh old zither\n")
    expect_night(
      "--cart fix.cart --scraps 0 --tip notes.txt",
      number: 1,
      scraps: (1, 4),
      transcript: """
        > /paste very good coffee
        (1 picked up, 2 in the cart)
        > /paste coffee for once
        (1 picked up, 3 in the cart)
        > Coffee. In teh rain.
           1  very good coffee for once

        (2 used, 2 of yours picked up, 3 in the cart)
        > /paste rian at noon
        (1 picked up, 4 in the cart)
        > /fix teh the
        (1 fixed, 4 in the cart)
        > /poems
        Night 1: Coffee. In teh rain.
           1  very good coffee for once
        """,
    )

    expect_night(
      "--cart fix.cart --scraps 0 --tip notes.txt",
      number: 2,
      scraps: (4, 3),
      transcript: """
        > /fix rian rain
        (1 fixed, 4 in the cart)
        > /cart
           1  a page of notes.txt: teh old zither
           4  something you said: Coffee.
           5  something you said: In the rain.
           6  something you pasted in: rain at noon
        (4 in the cart)
        > Rain.
           2  In the rain at noon

        (2 used, 1 of yours picked up, 3 in the cart)
        """,
    )

    expect_night("--cart fix.cart --scraps 0", number: 3, scraps: (3, 3), transcript: """
      > /unpick 2
         2  In the rain at noon

      It starts in scrap 5, something you said:
            [In the rain].
      and turns on "rain" into scrap 6, something you pasted in:
            [rain at noon]
      """)
  })
}

test "a fix leaves a used scrap alone, and a number with a sign is another word" with scenarios {
  with_tool(() => {
    expect_night("--scraps 0", number: 1, scraps: (0, 2), transcript: """
      > /paste 5O good eggs
      (1 picked up, 1 in the cart)
      > /paste eggs for once
      (1 picked up, 2 in the cart)
      > Eggs.
         1  5O good eggs for once

      (2 used, 1 of yours picked up, 1 in the cart)
      > /paste £5O for rain
      (1 picked up, 2 in the cart)
      > /paste rain costs 5O%
      (1 picked up, 3 in the cart)
      > /fix 5O 50
      (1 fixed, 3 in the cart)
      > Rain.
         2  £5O for rain costs 50%

      (2 used, 1 of yours picked up, 2 in the cart)
      > /unpick 1
         1  5O good eggs for once

      It starts in scrap 1, something you pasted in:
            [5O good eggs]
      and turns on "eggs" into scrap 2, something you pasted in:
            [eggs for once]
      """)
  })
}

test "two words that a fix leaves touching stay two until the next night" with scenarios {
  with_tool(() => {
    expect_night("--cart comma.cart --scraps 0", number: 1, scraps: (0, 1), transcript: """
      > /paste tea at 4,teh
      (1 picked up, 1 in the cart)
      > /fix teh 5
      (1 fixed, 1 in the cart)
      > /fix 4,5 noon
      (0 fixed, 1 in the cart)
      """)

    expect_night("--cart comma.cart --scraps 0", number: 2, scraps: (1, 1), transcript: """
      > /fix 5 six
      (0 fixed, 1 in the cart)
      > /fix 4,5 noon
      (1 fixed, 1 in the cart)
      > /cart
         1  something you pasted in: tea at noon
      (1 in the cart)
      """)
  })
}

test "he doesn't repeat three words from a line where a fix left two touching" with scenarios {
  with_tool(() => {
    first = visit("/paste at 4,teh rain\n/fix teh 5\n/paste rain by noon\nRain.\n")
    expect first.contains("   1  at 4,5 rain by noon\n")
    expect visit("/paste at 4,5 rain\n/paste rain all day\nRain.\n")
      .contains("nothing that will join up")
  })
}
