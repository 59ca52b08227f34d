import cli
import io
import printf
import ./night { Night, Paper }

// Talk to a street sweeper who answers in scraps of other people's writing.
data Options {
  scraps: Size = 300,    // start with N generated scraps in the cart
  seed: u64?,            // generate the same scraps each time
  tips: List<cli.File>,  // tip in the paragraphs of a text file
}

Options is cli.Cli {
  scraps as "--scraps N", seed as "--seed N", tips as "--tip FILE"
}

fn print(lines: [Text]) {
  for line in lines { Console.print(line) }
}

fn read_paper(file: cli.File) -> Paper {
  var lines = List<Text>()
  io.reader(file.path()).each_line(line => lines.push(line.utf8_lossy()))
  (before_slash, after_slash) = file.text().cut_last('/')
  Paper { file_name: printf.replace_control_chars(after_slash else before_slash), lines }
}

fn spend_night(options: Options) {
  papers = options.tips.map(read_paper)
  seed = options.seed else u64(Random.below(Int.max_value()))
  var night = Night(seed, options.scraps), input = io.stdin()
  night.tip(papers)
  print(night.greeting())
  while not night.is_over {
    typed = input.read_line() else break
    print(night.hear(typed.utf8_lossy()))
  }

  print(night.farewell())
}

fn main() -> u8 {
  options = cli.read<Options>("sweeper") catch e { return cli.report(e) }
  spend_night(options) catch e { return io.report(1, "sweeper: {e}") }
  0
}
