// Goes on from the carts that earlier programs wrote.
import server/scenarios { becomes_true, power_loss, run_command, start_command, write_file }
import ./sample_carts { write_cart }
import ./tool { expect_night, numbered_lines, on_cart, visit, with_tool }

const to_let = "/paste R&D to let\nR&D.\n"

const to_let_unpicked = """
     3  we r in R&D to let

  It starts in scrap 8, something you pasted in:
        [we r in R&D]
  and turns on "R&D" into scrap 9, something you pasted in:
        [R&D to let]
  """

// Goes on both from the first night as it was just run, and from the older cart of that night.
fn also_from_older(path: Str, older: Str) {
  if each(false, true) { write_cart(path, older) }
}

test "a cart from before /fix opens, and can be fixed" with scenarios {
  with_tool(() => {
    write_cart("my.cart", sample_carts.from_before_fix)
    expect visit("/fix teh the").contains("(1 fixed, 1 in the cart)")

    next = visit("/cart\n/poems")
    expect next.contains("   3  something you said: Coffee, the end.\n")
    expect next.contains("Night 1: Coffee, teh end.\n   1  the good coffee for once\n")
  })
}

test "an older cart opens, and its lines read and unpick as they did" with scenarios {
  with_tool(() => {
    write_cart("my.cart", sample_carts.older_lines)
    if each(false, true) { _ = visit("/fix B&B inn\n/fix £5 £6\n") }

    expect visit("/poems\n/unpick 1\n/unpick 2\n/cart\n").contains("""
      Night 1: Home, stayed.
         1  stayed at B is home

      Night 1: Rain.
         2  5 for rain costs 50% more


         1  stayed at B is home

      It starts in scrap 2, something you pasted in:
            [stayed at B]&B
      and turns on "B" into scrap 3, something you pasted in:
            [B is home]


         2  5 for rain costs 50% more

      It starts in scrap 5, something you pasted in:
            £[5 for rain]
      and turns on "rain" into scrap 6, something you pasted in:
            [rain costs 50% more]


         1  a page of prices.txt: tea at 20°C
         4  something you said: Home, stayed.
         7  something you said: Rain.
         8  something you pasted in: we r in R&D
      (4 in the cart)
      """)
  })
}

test "an older page isn't tipped in again" with scenarios {
  with_tool(() => {
    write_cart("my.cart", sample_carts.older_lines)
    write_file("prices.txt", "Tea at 20°C!\n\ntea at 20°F\n")
    listed = run_command("{on_cart} --tip prices.txt", input: "/cart").stdout
    expect listed.contains("   9  a page of prices.txt: tea at 20°F\n(5 in the cart)")
  })
}

test "he doesn't repeat three words from an older line" with scenarios {
  with_tool(() => {
    write_cart("my.cart", sample_carts.older_lines)
    (head, tail) = each(("rain costs 50%", "50% off rain"), ("wet costs 50%", "50% more drizzle"))
    expect visit("/paste {head}\n/paste {tail}\nRain.\n").contains("nothing that will join up")
    expect visit("/paste rain at 50%\n/paste 50% of rain\nRain.\n").contains("   3  ")
  })
}

test "a line from an older scrap unpicks the same way after a kill or a power cut" with scenarios {
  with_tool(() => {
    write_cart("my.cart", sample_carts.older_lines)
    sweeper = start_command(on_cart)
    sweeper.type_text(to_let)
    expect becomes_true(1s, () => sweeper.stdout().contains("   3  we r in R&D to let"))
    if each(true, false) { sweeper.signal(:kill) } else { power_loss() }

    for _ in 0..2 { expect visit("/unpick 3").contains(to_let_unpicked) }
  })
}

test "whatever fails, an older cart opens again, and unpicks a line that was heard" with scenarios {
  with_tool(() => {
    write_cart("my.cart", sample_carts.older_lines)
    interrupted = simulate(() => run_command(on_cart, input: to_let))
    power_loss()
    next = visit("/unpick 3")
    is_unsaid = next.contains("They go from 1 to 2.") and not interrupted.stdout.contains("to let")
    expect next.contains(to_let_unpicked) or is_unsaid
  })
}

test "a cart on which he once repeated himself opens, and keeps both lines" with scenarios {
  with_tool(() => {
    write_cart("my.cart", sample_carts.older_repeat)
    expect numbered_lines(visit("/poems"))
      == ["   1  damp cheap B&B rooms flooded", "   2  cheap B&B rooms to let"]
    expect visit("/unpick 2").contains("""
      It starts in scrap 1, something you pasted in:
            [cheap B&B rooms]
      and turns on "rooms" into scrap 5, something you pasted in:
            [rooms to let]
      """)
  })
}

test "a scrap of any age doesn't repeat three words of a newer line" with scenarios {
  with_tool(() => {
    expect_night("--cart rooms.cart --scraps 0", number: 1, scraps: (0, 1), transcript: """
      > /paste cheap B&B rooms
      (1 picked up, 1 in the cart)
      """)

    also_from_older("rooms.cart", sample_carts.older_rooms)
    expect_night("--cart rooms.cart --scraps 0", number: 2, scraps: (1, 4), transcript: """
      > /paste damp cheap B&B
      (1 picked up, 2 in the cart)
      > /paste B&B rooms flooded
      (1 picked up, 3 in the cart)
      > Rain.
         1  damp cheap B&B rooms flooded

      (2 used, 1 of yours picked up, 2 in the cart)
      > /paste rooms to let
      (1 picked up, 3 in the cart)
      > Rooms.
      "I've a little on that," he says, "but nothing that will join up."
      (0 used, 1 of yours picked up, 4 in the cart)
      """)
  })
}

test "a number in a scrap of any age has its sign, in a line and when that's unpicked"
    with scenarios {
  with_tool(() => {
    expect_night("--cart signs.cart --scraps 0", number: 1, scraps: (0, 2), transcript: """
      > /paste £5 for rain
      (1 picked up, 1 in the cart)
      > /paste rain costs 50%
      (1 picked up, 2 in the cart)
      """)

    also_from_older("signs.cart", sample_carts.older_signs)
    expect_night("--cart signs.cart --scraps 0", number: 2, scraps: (2, 1), transcript: """
      > Rain.
         1  £5 for rain costs 50%

      (2 used, 1 of yours picked up, 1 in the cart)
      """)

    expect_night("--cart signs.cart --scraps 0", number: 3, scraps: (1, 1), transcript: """
      > /unpick 1
         1  £5 for rain costs 50%

      It starts in scrap 1, something you pasted in:
            [£5 for rain]
      and turns on "rain" into scrap 2, something you pasted in:
            [rain costs 50%]
      """)
  })
}

test "a page of any age is tipped in once, and no join or fix takes a part of a word"
    with scenarios {
  with_tool(() => {
    write_file("notes.txt", "tea at 20°C\n")
    expect_night(
      "--cart pages.cart --scraps 0 --tip notes.txt",
      number: 1,
      scraps: (1, 2),
      transcript: """
        > /paste we r in R&D
        (1 picked up, 2 in the cart)
        """,
    )

    also_from_older("pages.cart", sample_carts.older_pages)
    expect_night(
      "--cart pages.cart --scraps 0 --tip notes.txt",
      number: 2,
      scraps: (2, 2),
      transcript: """
        > /fix r are
        (1 fixed, 2 in the cart)
        > /paste 20°C by noon
        (1 picked up, 3 in the cart)
        > 20°C.
           1  tea at 20°C by noon

        (2 used, 1 of yours picked up, 2 in the cart)
        """,
    )

    expect_night(
      "--cart pages.cart --scraps 0 --tip notes.txt",
      number: 3,
      scraps: (2, 2),
      transcript: """
        > /cart
           2  something you pasted in: we are in R&D
           4  something you said: 20°C.
        (2 in the cart)
        > /unpick 1
           1  tea at 20°C by noon

        It starts in scrap 1, a page of notes.txt:
              [tea at 20°C]
        and turns on "20°C" into scrap 3, something you pasted in:
              [20°C by noon]
        """,
    )
  })
}
