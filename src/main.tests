// These tests run the real main on a simulated machine.
import server/scenarios { run_command }

const farewell = "(7 left)\nYou put the scissors down. The game is left unfinished.\n"

test "quitting, or the end of the input, leaves the game unfinished" with scenarios {
  input = each("", "quit\nc8\n", "Q\r\n")
  scenarios.run(main, autostart: false, () => {
    result = run_command("--seed 1", input: input)
    expect result.exit_code == 0 and result.stderr == "" and result.stdout.ends_with(farewell)
  })
}

test "the seed that's printed plays the same game again" with scenarios {
  scenarios.run(main, autostart: false, () => {
    first = run_command("--computer-first", input: "c8\na5\n")
    seed = first.stdout.cut_text("(seed ").1?.cut(',').0 else panic("the title has the seed")
    expect run_command("--computer-first --seed {seed}", input: "c8\na5\n") == first
  })
}

// With this seed, no two levels would open alike.
test "the computer plays at the level that's asked for, or else at normal" with scenarios {
  (option, level, opening) = each(
    ("--level easy", "easy", "a3"),
    ("--level normal", "normal", "e7"),
    ("--level hard", "hard", "a1"),
    ("", "normal", "e7"),
  )
  scenarios.run(main, autostart: false, () => {
    printed = run_command("--seed 5 --computer-first {option}").stdout
    expect printed.starts_with("ONE WEDGE, TWO SNOWFLAKES (seed 5, {level})\n")
    expect printed.contains("\nThe computer snips {opening}.\n")
  })
}

test "a wrong option is refused" with scenarios {
  arguments = each("--level expert", "--seed -1", "--seed 4294967296", "c5")
  scenarios.run(main, autostart: false, () => {
    result = run_command(arguments)
    expect result.exit_code == 2 and result.stdout == ""
  })
}
