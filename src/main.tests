// These tests run the real main on a simulated machine.
import server/scenarios { CommandResult, becomes_true, run_command, start_command }

fn with_tool(scene: fn()) { scenarios.run(main, autostart: false, scene) }

test "your own sentences fall into the cart, and come back in a later poem" with scenarios {
  with_tool(() => {
    input = "I waited in the rain. Rain for the roses!\n\nWhat a storm\n/quit\nunheard\n"
    stdout = """
      The shops have shut. A sweeper stops his cart beside you, with 0 scraps in it.
      Tell him about your day, or type /help.


      "Nothing left in the cart touches on that," he says.
      (0 used, 2 of yours picked up, 2 in the cart)


         1  I waited in the rain for the roses

      (2 used, 1 of yours picked up, 1 in the cart)

      He touches his cap, and wheels 1 scrap off into the dark.

      """
    expect run_command("--scraps 0", input: input) == CommandResult { stdout }
  })
}

test "he answers each line as it's typed" with scenarios {
  with_tool(() => {
    sweeper = start_command("", has_terminal: true)
    expect becomes_true(1s, () => sweeper.terminal_output().contains("Tell him about your day"))
    sweeper.type_text("I missed the bus\n")
    expect becomes_true(1s, () => sweeper.terminal_output().contains("   1  "))
    sweeper.type_text("/quit\n")
    expect sweeper.wait_for_exit(1s) == 0
  })
}

test "a seed repeats a night" with scenarios {
  with_tool(() => {
    first = run_command("--seed 1", input: "rain")
    expect run_command("--seed 1", input: "rain") == first
    expect run_command("--seed 2", input: "rain") != first
  })
}

test "bad options are refused, and bad bytes aren't fatal" with scenarios {
  with_tool(() => {
    expect run_command("--scraps -1").exit_code == 2 and run_command("--seed x").exit_code == 2
    expect run_command("--scraps 0", input: [0xff, 'a', '\n']).stdout.contains("1 of yours")
  })
}
