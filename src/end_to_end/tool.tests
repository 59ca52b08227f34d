// Helpers for the tests that run the real main on a simulated machine.
import server/scenarios { CommandResult, read_file_bytes, run_command }
import ../main

pub const on_cart = "--cart my.cart --scraps 0"

pub fn with_tool(scene: fn()) { scenarios.run(main.main, autostart: false, scene) }

// Runs a night, and checks every byte that he prints. `scraps` is how many he has at his greeting
// and at his farewell. In the transcript, each line that's typed starts with ">", and is followed
// by any reply, without the blank lines around it.
pub fn expect_night(arguments: Str, number: Int, scraps: (Int, Int), transcript: Str) {
  var input = "", stdout = greeting(number, scraps.0)
  for exchange in transcript.trim_prefix(">").split_text("\n>") {
    (typed, reply) = exchange.trim_prefix(" ").cut('\n')
    input.add("{typed}\n")
    if reply is some(printed) { stdout.add("\n{printed}\n\n") }
  }

  stdout.add("He touches his cap, and wheels {counted(scraps.1)} off into the dark.\n")
  expect run_command(arguments, input: input) == CommandResult { stdout }
}

fn greeting(night: Int, scraps: Int) -> Text {
  "The shops have shut. A sweeper stops his cart beside you, with {counted(scraps)} in it.\n"
    + (if night > 1 { "He knows you. This is night {night}.\n" } else { "" })
    + "Tell him about your day, or type /help.\n\n"
}

fn counted(scraps: Int) -> Text {
  if scraps == 1 { "1 scrap" } else { "{scraps} scraps" }
}

// Returns what he prints on a night on my.cart that has to go well.
pub fn visit(input: Str) -> Text {
  night = run_command(on_cart, input: input)
  expect night.exit_code == 0 and night.stderr == ""
  night.stdout
}

pub fn numbered_lines(printed: Str) -> List<Text> {
  printed.lines().filter(line => line.starts_with("   ")).map(line => Text(line))
}

// He has to refuse to start because of this file, and leave it as it was.
pub fn expect_refusal(arguments: Str, file: Str, reason: Str) {
  before = read_file_bytes(file)
  expect run_command(arguments, input: "/paste in the rain\n/paste rain at noon\nRain.\n")
    == CommandResult { exit_code: 1, stderr: complaint(file, reason) }
  expect read_file_bytes(file) == before
}

pub fn complaint(file: Str, reason: Str) -> Text { "sweeper: \"{file}\": {reason}\n" }
