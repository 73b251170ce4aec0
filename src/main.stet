import cli
import io
import ./computer { Level }
import ./game { Pairing }
import ./session { Session }

// One Wedge, Two Snowflakes: a paper-cutting duel against the computer.
data Options {
  level: Level = :normal,  // how far the computer looks ahead
  computer_first: Bool,    // let the computer snip first
  seed: u32?,              // play the game with this number again
}

Options is cli.Cli { level as "--level", seed as "--seed N" }

fn play(options: Options) {
  seed = options.seed else u32(Random.below(1_000_000))
  pairing = Pairing { human: :left, computer: :bottom }
  var session =
    Session(seed, options.level, pairing, if options.computer_first { :computer } else { :human })
  Console.print("ONE WEDGE, TWO SNOWFLAKES (seed {seed}, {options.level.name})\n")
  Console.print(session.open())

  var input = io.stdin()
  while not session.is_finished() {
    Console.print(match input.read_line() {
      some(line) => session.respond(line.utf8_lossy())
      none => session.quit()
    })
  }
}

fn main() -> u8 {
  options = cli.read<Options>("snowflakes") catch e { return cli.report(e) }
  play(options) catch e { return io.report(1, "snowflakes: {e}") }
  0
}
