// These tests run the real main on a simulated machine.
import server/scenarios { CommandResult, becomes_true, run_command, start_command, write_file }

fn with_tool(scene: fn()) { scenarios.run(main, autostart: false, scene) }

test "your own sentences fall into the cart, and come back in a later poem" with scenarios {
  with_tool(() => {
    input = "I waited in the rain. Rain for the roses!\n\nWhat a storm\n/quit\nunheard\n"
    stdout = """
      The shops have shut. A sweeper stops his cart beside you, with 0 scraps in it.
      Tell him about your day, or type /help.


      "Nothing left in the cart touches on that," he says.
      (0 used, 2 of yours picked up, 2 in the cart)


         1  I waited in the rain for the roses

      (2 used, 1 of yours picked up, 1 in the cart)

      He touches his cap, and wheels 1 scrap off into the dark.

      """
    expect run_command("--scraps 0", input: input) == CommandResult { stdout }
  })
}

test "he answers each line as it's typed" with scenarios {
  with_tool(() => {
    sweeper = start_command("", has_terminal: true)
    expect becomes_true(1s, () => sweeper.terminal_output().contains("Tell him about your day"))
    sweeper.type_text("I missed the bus\n")
    expect becomes_true(1s, () => sweeper.terminal_output().contains("   1  "))
    sweeper.type_text("/quit\n")
    expect sweeper.wait_for_exit(1s) == 0
  })
}

test "a seed repeats a night" with scenarios {
  with_tool(() => {
    first = run_command("--seed 1", input: "rain")
    expect run_command("--seed 1", input: "rain") == first
    expect run_command("--seed 2", input: "rain") != first
  })
}

test "bad options are refused, and bad bytes aren't fatal" with scenarios {
  with_tool(() => {
    expect run_command("--scraps -1").exit_code == 2 and run_command("--seed x").exit_code == 2
    expect run_command("--scraps 0", input: [0xff, 'a', '\n']).stdout.contains("1 of yours")
  })
}

test "a tipped file makes poems without a cart's file" with scenarios {
  with_tool(() => {
    write_file("notes.txt", "in the rain\n\nrain at noon\n")
    stdout = """
      The shops have shut. A sweeper stops his cart beside you, with 2 scraps in it.
      Tell him about your day, or type /help.


         1  in the rain at noon

      (2 used, 1 of yours picked up, 1 in the cart)


      "Nothing left in the cart touches on that," he says.
      (0 used, 1 of yours picked up, 2 in the cart)


      Night 1: Rain.
         1  in the rain at noon


      There's no such night. They go from 1 to 1.

      He touches his cap, and wheels 2 scraps off into the dark.

      """
    expect run_command("--scraps 0 --tip notes.txt", input: "Rain.\nZithers.\n/poems\n/poems 2\n")
      == CommandResult { stdout }
  })
}

test "tipped files come after the litter, in order, whatever their names and bytes" with scenarios {
  with_tool(() => {
    write_file("a/b/z.txt", "\u{feff}one\r\n \r\ntwo\r\n/quit")
    write_file("bell\u{7}.txt", [0xff, 'x'])
    write_file("empty.txt", "")
    arguments = "--scraps 1 --tip a/b/z.txt --tip empty.txt --tip bell\u{7}.txt"
    expect run_command(arguments, input: "/cart").stdout.lines()[5..9].join("\n") == """
         2  a page of z.txt: one
         3  a page of z.txt: two / /quit
         4  a page of bell\u{fffd}.txt: \u{fffd}x
      (4 in the cart)
      """
  })
}

fn expect_refusal(arguments: Str, file: Str, reason: Str) {
  expect run_command(arguments, input: "Rain.\n")
    == CommandResult { exit_code: 1, stderr: "sweeper: \"{file}\": {reason}\n" }
}

test "he won't start if a tipped file can't be read" with scenarios {
  with_tool(() => {
    write_file("paper/notes.txt", "in the rain\n")
    expect_refusal("--tip paper/notes.txt --tip gone.txt", "gone.txt", "no such file or folder")
    expect_refusal("--tip paper", "paper", "it's a folder")
  })
}
