import cli
import io
import ./night { Night }

// Talk to a street sweeper who answers in scraps of other people's writing.
data Options {
  scraps: Size = 300,  // start with N generated scraps in the cart
  seed: u64?,          // generate the same scraps each time
}

Options is cli.Cli { scraps as "--scraps N", seed as "--seed N" }

fn print(lines: [Text]) {
  for line in lines { Console.print(line) }
}

fn main() -> u8 {
  options = cli.read<Options>("sweeper") catch e { return cli.report(e) }
  seed = options.seed else u64(Random.below(Int.max_value()))
  var night = Night(seed, options.scraps), input = io.stdin()
  print(night.greeting())
  while not night.is_over {
    line = input.read_line() catch e { return io.report(1, "sweeper: {e}") }
    typed = line else break
    print(night.hear(typed.utf8_lossy()))
  }

  print(night.farewell())
  0
}
