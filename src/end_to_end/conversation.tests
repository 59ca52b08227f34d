// Talks to him, on one night and over several.
import server/scenarios
import ./tool { expect_night, with_tool }

test "he makes README's poem from the litter, and unpicks it" with scenarios {
  with_tool(() => {
    expect_night("--seed 5", number: 1, scraps: (300, 293), transcript: """
      > I missed the bus and got soaked in the rain.
         1  I waited for you in the rain inside your walls
         2  coins for the bus and a child gave me a biscuit
         3  We were soaked to the sound of rain
         4  soap that smells of rain and after bad news

      (8 used, 1 of yours picked up, 293 in the cart)
      > /unpick 1
         1  I waited for you in the rain inside your walls

      It starts in scrap 146, a torn love note:
            …[I waited for you in the rain] until the bakery closed.
      and turns on "rain" into scrap 14, a flyer:
            DAMP? Our men can find the [rain inside your walls].
      """)
  })
}

test "your own sentences fall into the cart, and come back in a later poem" with scenarios {
  with_tool(() => {
    expect_night("--scraps 0", number: 1, scraps: (0, 1), transcript: """
      > I waited in the rain. Rain for the roses!
      "Nothing left in the cart touches on that," he says.
      (0 used, 2 of yours picked up, 2 in the cart)
      >
      > What a storm
         1  I waited in the rain for the roses

      (2 used, 1 of yours picked up, 1 in the cart)
      > /quit
      > unheard
      """)
  })
}

test "a sentence doesn't end at a title, and ends at a time of day only before a capital"
    with scenarios {
  with_tool(() => {
    expect_night("--scraps 0", number: 1, scraps: (0, 3), transcript: """
      > I saw Dr. Lee at 9 a.m. today. We left at 5 p.m. Then it snowed!
      "Nothing left in the cart touches on that," he says.
      (0 used, 3 of yours picked up, 3 in the cart)
      > /cart
         1  something you said: I saw Dr. Lee at 9 a.m. today.
         2  something you said: We left at 5 p.m.
         3  something you said: Then it snowed!
      (3 in the cart)
      """)
  })
}

test "he lists his commands, and doesn't follow any other" with scenarios {
  with_tool(() => {
    expect_night("--scraps 0", number: 1, scraps: (0, 100), transcript: """
      > /help
      /unpick N     show where line N came from, or the last line if there's no N
      /poems N      show the poems of night N, or all of them if there's no N
      /paste TEXT   give him a scrap
      /paste        give him several, with a blank line between them and /done after the last
      /fix OLD NEW  put NEW in place of OLD in the unused scraps that you said or pasted
      /sweep        have him gather 100 more from the street
      /cart         list what's in the cart
      /quit         say good night
      Type anything else to tell him about your day.
      > /unpik 1
      He doesn't follow. /help lists what he understands.
      > /done
      He doesn't follow. /help lists what he understands.
      > /unpick
      He hasn't said a line yet.
      > /sweep
      He sweeps another street. (100 picked up, 100 in the cart)
      """)
  })
}

test "/unpick needs the number of a line, and its brackets stand out" with scenarios {
  with_tool(() => {
    expect_night("--scraps 0", number: 1, scraps: (0, 1), transcript: """
      > /paste the [good] coffee
      (1 picked up, 1 in the cart)
      > /paste coffee for once
      (1 picked up, 2 in the cart)
      > Coffee.
         1  the [good] coffee for once

      (2 used, 1 of yours picked up, 1 in the cart)
      > /unpick 0
      There's no such line. They go from 1 to 1.
      > /unpick 2
      There's no such line. They go from 1 to 1.
      > /unpick one
      There's no such line. They go from 1 to 1.
      > /unpick
         1  the [good] coffee for once

      It starts in scrap 1, something you pasted in:
            [[the [good] coffee]]
      and turns on "coffee" into scrap 2, something you pasted in:
            [coffee for once]
      """)
  })
}

test "a command is only text during a paste, but /quit ends the paste and the night"
    with scenarios {
  with_tool(() => {
    expect_night("--scraps 0", number: 1, scraps: (0, 3), transcript: """
      > /paste teh last bus
      (1 picked up, 1 in the cart)
      > /paste
      He holds out the shovel. Leave a blank line between scraps, and end with /done.
      > eggs and milk
      >
      > /fix teh the
      > /quit
      (2 picked up, 3 in the cart)
      > Eggs.
      """)
  })
}

test "he remembers scraps, stretches, lines and poems from night to night" with scenarios {
  with_tool(() => {
    expect_night("--cart my.cart --scraps 0", number: 1, scraps: (0, 2), transcript: """
      > /poems
      He has no poems to show.
      > /paste the good coffee
      (1 picked up, 1 in the cart)
      > /paste coffee for once
      (1 picked up, 2 in the cart)
      > Coffee.
         1  the good coffee for once

      (2 used, 1 of yours picked up, 1 in the cart)
      > /paste very good coffee
      (1 picked up, 2 in the cart)
      > /quit
      """)

    expect_night("--cart my.cart --scraps 0", number: 2, scraps: (2, 5), transcript: """
      > /paste coffee for two
      (1 picked up, 3 in the cart)
      > Coffee.
      "I've a little on that," he says, "but nothing that will join up."
      (0 used, 1 of yours picked up, 4 in the cart)
      > /paste coffee at noon
      (1 picked up, 5 in the cart)
      >   Tired.   More coffee!
         2  very good coffee at noon

      (2 used, 2 of yours picked up, 5 in the cart)
      > /unpick 1
         1  the good coffee for once

      It starts in scrap 1, something you pasted in:
            [the good coffee]
      and turns on "coffee" into scrap 2, something you pasted in:
            [coffee for once]
      > /cart
         3  something you said: Coffee.
         5  something you pasted in: coffee for two
         6  something you said: Coffee.
         8  something you said: Tired.
         9  something you said: More coffee!
      (5 in the cart)
      """)

    expect_night("--cart my.cart", number: 3, scraps: (105, 105), transcript: """
      > /poems
      Night 1: Coffee.
         1  the good coffee for once

      Night 2: Tired. More coffee!
         2  very good coffee at noon
      > /poems 2
      Night 2: Tired. More coffee!
         2  very good coffee at noon
      > /poems 3
      He has no poems to show.
      > /poems 4
      There's no such night. They go from 1 to 3.
      > /poems last
      There's no such night. They go from 1 to 3.
      """)
  })
}
