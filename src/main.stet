import cli
import io
import printf
import system
import ./cart_file { CartFile }
import ./cart_format { Fault }
import ./memory { Memory }
import ./night { Night, Paper }

// Talk to a street sweeper who answers in scraps of other people's writing.
data Options {
  cart: cli.File?,       // keep everything in FILE, from one night to the next
  scraps: Size?,         // bring N generated scraps: by default 300 on night 1, and 100 afterward
  seed: u64?,            // generate the same scraps each time
  tips: List<cli.File>,  // tip in the paragraphs of a text file
}

Options is cli.Cli {
  cart as "--cart FILE", scraps as "--scraps N", seed as "--seed N", tips as "--tip FILE"
}

// A terminal drops all after a line's first 4,095 bytes, and doesn't say so. This is a little less,
// since Backspace may then have rubbed out some of the rest.
const longest_safe_line = 4000

const cut_off_warning: List<Text> = [
  "",
  "That line is very long for a terminal, so its end may be lost. --tip takes more, from a file.",
  "",
]

fn keep_and_print(edit file: CartFile?, night: Night, lines: [Text]) {
  // With a cart's file, he prints nothing unless the save has succeeded.
  claim before Console.print(_) { old file is none or CartFile.keep returned _ }

  if edit file is some(opened) { opened.keep(night) }

  for line in lines { Console.print(line) }
}

fn warn_if_cut_off(edit file: CartFile?, night: Night, line_size: Size, is_from_terminal: Bool) {
  if is_from_terminal and line_size > longest_safe_line {
    keep_and_print(edit file, night, cut_off_warning)
  }
}

fn read_paper(file: cli.File) -> Paper {
  var lines = List<Text>()
  io.reader(file.path()).each_line(line => lines.push(line.utf8_lossy()))
  (before_slash, after_slash) = file.text().cut_last('/')
  file_name = printf.replace_control_chars(after_slash else before_slash)

  // A device, such as /dev/stdin, is taken for the terminal.
  Paper { file_name, lines, is_from_terminal: io.stat(file.path())?.kind is some(:char_device) }
}

fn spend_night(options: Options) {
  claim never uses Console.print except [keep_and_print]

  // These are read first, so that the cart's file isn't made if one of them can't be.
  papers = options.tips.map(read_paper)

  var file: CartFile? = none, past = Memory {}
  if options.cart is some(cart) { (file, past) = cart_file.open(cart.path()) }

  seed = options.seed else u64(Random.below(Int.max_value()))
  var night = Night.after(past, seed, options.scraps) else fail Fault.breaks_rules
  night.tip(papers)
  keep_and_print(edit file, night, night.greeting())
  for paper in papers {
    longest_line = paper.lines.map(line => line.size).max() else 0
    warn_if_cut_off(edit file, night, longest_line, paper.is_from_terminal)
  }

  is_at_terminal = Terminal.is_terminal(:input)
  var input = io.stdin()
  while not night.is_over {
    typed = input.read_line() else break
    warn_if_cut_off(edit file, night, typed.size, is_at_terminal)
    reply = night.hear(typed.utf8_lossy())
    keep_and_print(edit file, night, reply)
  }

  farewell = night.farewell()
  keep_and_print(edit file, night, farewell)
}

fn main() -> u8 {
  options = cli.read<Options>("sweeper") catch e { return cli.report(e) }
  spend_night(options) catch e {
    return match e {
      io.Error(reason) => io.report(1, "sweeper: {reason}")
      Fault(fault) => {
        cart = options.cart else panic("only a cart's file has faults")
        io.report(1, "sweeper: \"{system.unquoted_line(cart.text())}\": {fault.message}")
      }
    }
  }

  0
}
