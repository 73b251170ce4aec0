import cli
import io
import ./choice { Wish, choose_pairing }
import ./computer { Level }
import ./game { Pairing }
import ./session { Session }

data Options {
  level: Level = :normal,
  fold: Wish?,
  computer_fold: Wish?,
  computer_first: Bool,
  seed: u32?,
}

Options is cli.Cli {
  level as "--level", fold as "--fold", computer_fold as "--computer-fold", seed as "--seed N"
}

// The help that cli would write doesn't fit in 80 columns.
const usage = """
  usage: snowflakes [options]
  One Wedge, Two Snowflakes: a paper-cutting duel against the computer.
    --level NAME          how far the computer looks ahead: easy, normal or hard
                          (normal by default)
    --fold NAME           your fold: left, bottom, diamond or any
                          (left by default, or bottom if the computer's is left)
    --computer-fold NAME  the computer's fold, which has to differ from yours
                          (bottom by default, or left if yours is bottom)
    --computer-first      let the computer snip first
    --seed N              play the game with this number again
    -h, --help
  With any, the seed picks a fold that the other sheet doesn't have.
  """

fn play(options: Options, seed: u32, pairing: Pairing) {
  var session =
    Session(seed, options.level, pairing, if options.computer_first { :computer } else { :human })
  folds = "{pairing.human.name} against {pairing.computer.name}"
  Console.print("ONE WEDGE, TWO SNOWFLAKES (seed {seed}, {options.level.name}, {folds})\n")
  Console.print(session.open())

  var input = io.stdin()
  while not session.is_finished() {
    Console.print(match input.read_line() {
      some(line) => session.respond(line.utf8_lossy())
      none => session.quit()
    })
  }
}

fn main() -> u8 {
  options = cli.read<Options>("snowflakes", prints_help: false) catch e {
    if e.reason is not :help { return cli.report(e) }
    Console.print(usage)
    return 0
  }

  seed = options.seed else u32(Random.below(1_000_000))
  pairing = choose_pairing(options.fold, options.computer_fold, seed)
    else return cli.report(cli.invalid("snowflakes", "the two sheets can't have the same fold"))

  play(options, seed, pairing) catch e { return io.report(1, "snowflakes: {e}") }
  0
}
