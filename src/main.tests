// These tests run the real main on a simulated machine.
import server/scenarios { run_command }
import ./helpers { expect_within_80_columns }

const farewell = "(7 left)\nYou put the scissors down. The game is left unfinished.\n"

test "quitting, or the end of the input, leaves the game unfinished" with scenarios {
  input = each("", "quit\nc8\n", "Q\r\n")
  scenarios.run(main, autostart: false, () => {
    result = run_command("--seed 1", input: input)
    expect result.exit_code == 0 and result.stderr == "" and result.stdout.ends_with(farewell)
  })
}

test "lines after the end of a game get no reply" with scenarios {
  options = "--seed 0 --level easy --computer-first --fold diamond --computer-fold left"
  whole_game = "a1\na2\nd4\nh8\nb5\ng8\npatch a1\nhint\nc3\n"
  scenarios.run(main, autostart: false, () => {
    result = run_command(options, input: "{whole_game}help\nquit\n")
    expect result.exit_code == 0 and result.stderr == ""
    expect result.stdout.ends_with("\nYou win, 102 to 71!\n")
  })
}

test "the seed that's printed plays the same game again" with scenarios {
  scenarios.run(main, autostart: false, () => {
    first = run_command("--computer-first", input: "c8\na5\n")
    seed = first.stdout.cut_text("(seed ").1?.cut(',').0 else panic("the title has the seed")
    expect run_command("--computer-first --seed {seed}", input: "c8\na5\n") == first
  })
}

// With this seed, no two levels would open alike.
test "the computer plays at the level that's asked for, or else at normal" with scenarios {
  (option, level, opening) = each(
    ("--level easy", "easy", "a3"),
    ("--level normal", "normal", "e7"),
    ("--level hard", "hard", "a1"),
    ("", "normal", "e7"),
  )
  scenarios.run(main, autostart: false, () => {
    printed = run_command("--seed 5 --computer-first {option}").stdout
    expect printed.starts_with("ONE WEDGE, TWO SNOWFLAKES (seed 5, {level}, left against bottom)\n")
    expect printed.contains("\nThe computer snips {opening}.\n")
  })
}

test "a wrong option is refused" with scenarios {
  arguments = each("--level expert", "--seed -1", "--seed 4294967296", "c5")
  scenarios.run(main, autostart: false, () => {
    result = run_command(arguments)
    expect result.exit_code == 2 and result.stdout == ""
  })
}

test "by default, seed 1 deals e8, a3 and d6 to left and bottom" with scenarios {
  scenarios.run(main, autostart: false, () => {
    printed = run_command("--seed 1").stdout
    expect printed.starts_with("ONE WEDGE, TWO SNOWFLAKES (seed 1, normal, left against bottom)\n")
    expect printed.contains("\nThe paper comes with e8, a3, d6 already snipped.\n")
    expect printed.contains(" Yours: 40 ") and printed.contains(" Computer's: 40\n")
  })
}

test "the options choose the folds, and one that's left out gives way" with scenarios {
  (options, folds) = each(
    ("--fold left", "left against bottom"),
    ("--fold bottom", "bottom against left"),
    ("--fold diamond", "diamond against bottom"),
    ("--computer-fold left", "bottom against left"),
    ("--computer-fold bottom", "left against bottom"),
    ("--computer-fold diamond", "left against diamond"),
    ("--fold diamond --computer-fold left", "diamond against left"),
    ("--fold bottom --computer-fold diamond", "bottom against diamond"),
  )
  scenarios.run(main, autostart: false, () => {
    printed = run_command("--seed 4294967295 {options}").stdout
    expect printed.starts_with("ONE WEDGE, TWO SNOWFLAKES (seed 4294967295, normal, {folds})\n")
    expect_within_80_columns(printed)
  })
}

test "an unknown fold, or the same one for both, is refused in one line" with scenarios {
  same = "the two sheets can't have the same fold"
  (options, problem) = each(
    ("--fold star", "--fold has to be one of left, bottom, diamond, any"),
    ("--computer-fold star", "--computer-fold has to be one of left, bottom, diamond, any"),
    ("--fold left --computer-fold left", same),
    ("--fold bottom --computer-fold bottom", same),
    ("--fold diamond --computer-fold diamond", same),
  )
  scenarios.run(main, autostart: false, () => {
    result = run_command(options)
    expect result.exit_code == 2 and result.stdout == ""
    expect result.stderr == "snowflakes: {problem} (see --help)\n"
  })
}

test "both kinds of help mention the options for folds, within 80 columns" with scenarios {
  options = each("--help", "-h", "--seed 1")
  scenarios.run(main, autostart: false, () => {
    result = run_command(options)
    expect result.exit_code == 0 and result.stderr == ""
    expect result.stdout.contains("--fold NAME") and result.stdout.contains("--computer-fold NAME")
    expect_within_80_columns(result.stdout)
  })
}

// test/any.sh checks this rule on whole games and many more seeds, but only runs with --scripts.
// This test runs after each edit, and also covers --computer-fold any alone, a hint and the help.
test "naming the folds that any picked plays the same game" with scenarios {
  options = each("--fold any", "--computer-fold any", "--fold any --computer-fold any")
  seed = each(0..4)
  input = "c8\nhint\na5\nhelp\nd4\n"
  scenarios.run(main, autostart: false, () => {
    picked = run_command("--seed {seed} {options}", input: input)
    [.., yours, "against", theirs] =
      picked.stdout.cut(')').0.words().list() else panic("the title has the folds")
    expect run_command("--seed {seed} --fold {yours} --computer-fold {theirs}", input: input)
      == picked
  })
}
