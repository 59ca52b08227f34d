// Helpers for the tests that run the real main on a simulated machine.
import server/scenarios { CommandResult, read_file_bytes, run_command }
import ../main

pub const on_cart = "--cart my.cart --scraps 0"

pub fn with_tool(scene: fn()) { scenarios.run(main.main, autostart: false, scene) }

pub fn expect_night(arguments: Str, input: Str, stdout: Str) {
  expect run_command(arguments, input: input) == CommandResult { stdout }
}

// Returns what he prints on a night on my.cart that has to go well.
pub fn visit(input: Str) -> Text {
  night = run_command(on_cart, input: input)
  expect night.exit_code == 0 and night.stderr == ""
  night.stdout
}

pub fn numbered_lines(printed: Str) -> List<Text> {
  printed.lines().filter(line => line.starts_with("   ")).map(line => Text(line))
}

// He has to refuse to start because of this file, and leave it as it was.
pub fn expect_refusal(arguments: Str, file: Str, reason: Str) {
  before = read_file_bytes(file)
  expect run_command(arguments, input: "/paste in the rain\n/paste rain at noon\nRain.\n")
    == CommandResult { exit_code: 1, stderr: complaint(file, reason) }
  expect read_file_bytes(file) == before
}

pub fn complaint(file: Str, reason: Str) -> Text { "sweeper: \"{file}\": {reason}\n" }
