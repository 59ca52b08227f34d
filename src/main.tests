// Runs the real main with its options, and at a terminal. Whole nights are in end_to_end/.
import server/scenarios { becomes_true, run_command, start_command }
import ./end_to_end/tool { with_tool }

test "a seed repeats a night" with scenarios {
  with_tool(() => {
    first = run_command("--seed 1", input: "rain")
    expect run_command("--seed 1", input: "rain") == first
    expect run_command("--seed 2", input: "rain") != first
  })
}

test "bad options are refused, and bad bytes aren't fatal" with scenarios {
  with_tool(() => {
    expect run_command("--scraps -1").exit_code == 2 and run_command("--seed x").exit_code == 2
    expect run_command("--scraps 0", input: [0xff, 'a', '\n']).stdout.contains("1 of yours")
  })
}

test "he answers each line as it's typed" with scenarios {
  with_tool(() => {
    sweeper = start_command("", has_terminal: true)
    expect becomes_true(1s, () => sweeper.terminal_output().contains("Tell him about your day"))
    sweeper.type_text("I missed the bus\n")
    expect becomes_true(1s, () => sweeper.terminal_output().contains("   1  "))
    sweeper.type_text("/quit\n")
    expect sweeper.wait_for_exit(1s) == 0
  })
}

// A terminal keeps this much of a line, though it shows all of it. Backspace then rubs out the end
// of what it kept.
const terminal_line_bytes = 4095
type RubbedOut = Int where 0 <= it <= 90

table Giving | before: Str | start: Str {
  told       | ""          | ""
  one_scrap  | ""          | "/paste "
  in_a_paste | "/paste\n"  | ""
  fix        | ""          | "/fix teh "
}

fn is_warned(printed: Str) -> Bool {
  printed.lines().any(line => line.contains("its end may be lost") and line.contains("--tip"))
}

// Returns true if he warns of the line before anything more is typed.
fn warns_at_terminal(giving: Giving, line: [u8]) -> Bool {
  sweeper = start_command("--scraps 0", has_terminal: true)
  sweeper.type_bytes(concat([giving.before, line, "\n"]))
  becomes_true(1s, () => is_warned(sweeper.stdout()))
}

fn line_for(giving: Giving, filler: Str, size: Int) -> List<u8> {
  copy concat([giving.start, filler.repeat(size)])[..size]
}

test "he warns at once of any line that a terminal has cut off" (giving: Giving, rubbed: RubbedOut)
    with scenarios {
  with_tool(() => {
    kept = line_for(giving, each("rain ", "雨", " "), terminal_line_bytes)
    expect warns_at_terminal(giving, kept[..kept.size - rubbed])
  })
}

test "he doesn't warn of a line that a terminal can hold with ease" with scenarios {
  with_tool(() => {
    giving = each(Giving.all)
    expect not warns_at_terminal(giving, line_for(giving, "rain ", each(20, 4000)))
  })
}

test "a piped line stays whole, with no warning, even if he answers at a terminal" with scenarios {
  with_tool(() => {
    line = List<Text>.filled_by(1000, at => "{1000 + at}").join(" ")
    sweeper = start_command("--scraps 0", piped_input: "/paste {line}\n/cart\n", has_terminal: true)
    expect sweeper.wait_for_exit(1s) == 0
    expect sweeper.stdout().contains("pasted in: {line}") and not is_warned(sweeper.stdout())
  })
}
