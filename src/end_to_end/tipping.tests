// Tips files in with --tip.
import server/scenarios { read_file, run_command, write_file }
import ./tool { expect_night, expect_refusal, on_cart, with_tool }

test "a tipped file makes poems without a cart's file" with scenarios {
  with_tool(() => {
    write_file("notes.txt", "in the rain\n\nrain at noon\n")
    expect_night("--scraps 0 --tip notes.txt", number: 1, scraps: (2, 2), transcript: """
      > Rain.
         1  in the rain at noon

      (2 used, 1 of yours picked up, 1 in the cart)
      > Zithers.
      "Nothing left in the cart touches on that," he says.
      (0 used, 1 of yours picked up, 2 in the cart)
      > /poems
      Night 1: Rain.
         1  in the rain at noon
      > /poems 2
      There's no such night. They go from 1 to 1.
      """)
  })
}

test "tipped files come after the litter, in order, whatever their names and bytes" with scenarios {
  with_tool(() => {
    write_file("a/b/z.txt", "\u{feff}one\r\n \r\ntwo\r\n/quit")
    write_file("bell\u{7}.txt", [0xff, 'x'])
    write_file("empty.txt", "")
    arguments = "--scraps 1 --tip a/b/z.txt --tip empty.txt --tip bell\u{7}.txt"
    expect run_command(arguments, input: "/cart").stdout.lines()[5..9].join("\n") == """
         2  a page of z.txt: one
         3  a page of z.txt: two / /quit
         4  a page of bell\u{fffd}.txt: \u{fffd}x
      (4 in the cart)
      """
  })
}

test "he won't start if a tipped file can't be read" with scenarios {
  with_tool(() => {
    write_file("paper/notes.txt", "in the rain\n")
    expect_refusal("--tip paper/notes.txt --tip gone.txt", "gone.txt", "no such file or folder")
    expect_refusal("--tip paper", "paper", "it's a folder")
  })
}

test "the cart's file isn't made if a tipped file can't be read" with scenarios {
  with_tool(() => {
    expect run_command("{on_cart} --tip gone.txt").exit_code == 1 and read_file("my.cart") is none
  })
}

test "a page is tipped only once in a cart's life, and a night that he refuses isn't counted"
    with scenarios {
  with_tool(() => {
    write_file("paper/notes.txt", "in the rain\n\n* * *\n\n/done\nfor now\n\nIn the RAIN!\n")
    write_file("flyer.txt", "rain at noon.\n")
    write_file("later.txt", "Rain, at noon\n\nsnow by night\n")
    expect_night(
      "--cart tips.cart --scraps 0 --tip paper/notes.txt --tip flyer.txt",
      number: 1,
      scraps: (3, 2),
      transcript: """
        > /cart
           1  a page of notes.txt: in the rain
           2  a page of notes.txt: /done / for now
           3  a page of flyer.txt: rain at noon.
        (3 in the cart)
        > Rain.
           1  in the rain at noon

        (2 used, 1 of yours picked up, 2 in the cart)
        > /unpick
           1  in the rain at noon

        It starts in scrap 1, a page of notes.txt:
              [in the rain]
        and turns on "rain" into scrap 3, a page of flyer.txt:
              [rain at noon].
        """,
    )

    expect_refusal(
      "--cart tips.cart --scraps 0 --tip later.txt --tip missing.txt",
      "missing.txt",
      "no such file or folder",
    )

    expect_night(
      "--cart tips.cart --scraps 0 --tip paper/notes.txt --tip later.txt",
      number: 2,
      scraps: (3, 3),
      transcript: """
        > /cart
           2  a page of notes.txt: /done / for now
           4  something you said: Rain.
           5  a page of later.txt: snow by night
        (3 in the cart)
        > /unpick
           1  in the rain at noon

        It starts in scrap 1, a page of notes.txt:
              [in the rain]
        and turns on "rain" into scrap 3, a page of flyer.txt:
              [rain at noon].
        """,
    )
  })
}
