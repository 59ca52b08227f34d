// Talks to him, on one night and over several.
import server/scenarios
import ./tool { expect_night, with_tool }

test "your own sentences fall into the cart, and come back in a later poem" with scenarios {
  with_tool(() => {
    expect_night("--scraps 0", number: 1, scraps: (0, 1), transcript: """
      > I waited in the rain. Rain for the roses!
      "Nothing left in the cart touches on that," he says.
      (0 used, 2 of yours picked up, 2 in the cart)
      >
      > What a storm
         1  I waited in the rain for the roses

      (2 used, 1 of yours picked up, 1 in the cart)
      > /quit
      > unheard
      """)
  })
}

test "he remembers scraps, stretches, lines and poems from night to night" with scenarios {
  with_tool(() => {
    expect_night("--cart my.cart --scraps 0", number: 1, scraps: (0, 2), transcript: """
      > /poems
      He has no poems to show.
      > /paste the good coffee
      (1 picked up, 1 in the cart)
      > /paste coffee for once
      (1 picked up, 2 in the cart)
      > Coffee.
         1  the good coffee for once

      (2 used, 1 of yours picked up, 1 in the cart)
      > /paste very good coffee
      (1 picked up, 2 in the cart)
      > /quit
      """)

    expect_night("--cart my.cart --scraps 0", number: 2, scraps: (2, 5), transcript: """
      > /paste coffee for two
      (1 picked up, 3 in the cart)
      > Coffee.
      "I've a little on that," he says, "but nothing that will join up."
      (0 used, 1 of yours picked up, 4 in the cart)
      > /paste coffee at noon
      (1 picked up, 5 in the cart)
      >   Tired.   More coffee!
         2  very good coffee at noon

      (2 used, 2 of yours picked up, 5 in the cart)
      > /unpick 1
         1  the good coffee for once

      It starts in scrap 1, something you pasted in:
            [the good coffee]
      and turns on "coffee" into scrap 2, something you pasted in:
            [coffee for once]
      > /cart
         3  something you said: Coffee.
         5  something you pasted in: coffee for two
         6  something you said: Coffee.
         8  something you said: Tired.
         9  something you said: More coffee!
      (5 in the cart)
      """)

    expect_night("--cart my.cart", number: 3, scraps: (105, 105), transcript: """
      > /poems
      Night 1: Coffee.
         1  the good coffee for once

      Night 2: Tired. More coffee!
         2  very good coffee at noon
      > /poems 2
      Night 2: Tired. More coffee!
         2  very good coffee at noon
      > /poems 3
      He has no poems to show.
      > /poems 4
      There's no such night. They go from 1 to 3.
      > /poems last
      There's no such night. They go from 1 to 3.
      """)
  })
}
