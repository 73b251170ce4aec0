import ./game { all_pairings }
import ./helpers { cell, expect_within_80_columns, game_after, snipped_except, usual, with_diamond }
import ./wedge { all_cells }

// Returns a new session. With these defaults, the paper comes with e8, a3 and d6 snipped.
fn dealt(
  seed: u32 = 1,
  level: Level = :normal,
  pairing: Pairing = usual,
  first: Player = :human,
) -> Session {
  Session(seed, level, pairing, first)
}

// Returns a session that goes on from a position that the test has set up.
fn resumed(take game: Game, level: Level = :normal, seed: u32 = 0) -> Session {
  Session { game, level, rng: random.new(seed) }
}

// Opens the session, and types each of these cells on a line, as in "a1 a2".
fn Session.after_typing(take self, names: Str) -> Session {
  _ = @open()
  for name in names.words() { _ = @respond(name) }
  self
}

// --- Reading a line ---

test "a line that isn't an allowed snip or patch costs nothing" {
  (line, answer) = each(
    ("a3", "a3 is already gone."),
    ("a2", "Snipping a2 would break both snowflakes apart."),
    ("b1", "That isn't a cell"),
    ("c8 d8", "That isn't a cell"),
    ("❄", "That isn't a cell"),
    (
      "try c8",
      "If you snip c8:\n  Yours       +16  8 pinholes of size 1\n  Computer's   +8  4 pin",
    ),
    ("try a2", "Snipping a2 would break both snowflakes apart."),
    ("try", "That isn't a cell"),
    ("try b1", "That isn't a cell"),
    ("", "The wedge "),
    ("show", "The wedge "),
    ("help", "Two folded sheets"),
    ("?", "Two folded sheets"),
    ("TRY C8", "If you snip c8:"),
    ("quit c8", "That isn't a cell"),
    ("patch c5", "c5 is still there.\n\nYour snip?"),
    ("try patch c5", "c5 is still there.\n\nYour snip?"),
    ("try patch a3", "If you patch a3:\n  Yours        -8\n  Computer's  -16\n\nYour snip?"),
    ("Try Patch A3", "If you patch a3:"),
    ("try patch", "That isn't a cell of the wedge or a command."),
    ("try patch h1", "That isn't a cell of the wedge or a command."),
    ("try patch e8 a3", "That isn't a cell of the wedge or a command."),
    ("patch", "That isn't a cell of the wedge or a command."),
    ("patch h1", "That isn't a cell of the wedge or a command."),
    ("patch e8 a3", "That isn't a cell of the wedge or a command."),
  )
  var session = dealt()
  reply = session.respond(line)
  expect reply.starts_with(answer) and reply.ends_with("\nYour snip? (7 left)")
  expect session.game == dealt().game and not session.is_finished()

  var untouched = dealt()
  expect session.respond("PATCH E8") == untouched.respond("patch e8")
}

test "extra spaces and tabs in a line don't matter" {
  (spaced, plain) = each(("try\tpatch   A3", "try patch a3"), ("   ", "show"))
  var session = dealt()
  expect session.respond(spaced) == session.respond(plain)
}

test "any line gets an answer" (line: Text) {
  var session = dealt()
  expect not session.respond(line).is_empty()
}

// --- Snips and the computer's turn ---

test "a snip is made, in either case and with spaces around it, and the computer answers" {
  var session = dealt()
  reply = session.respond(each("c8", " C8\t"))
  expect reply.starts_with("You snip c8.\n") and reply.ends_with("\nYour snip? (6 left)")
  snipped = session.game.wedge.snipped
  expect snipped.size == 5 and snipped[3] == cell("c8")
  expect reply.contains("\nThe computer snips {snipped[4].name()}.\n")
}

test "the last cell of the slope is refused for the player's sheet alone, against a diamond" {
  pairing = Pairing { human: :left, computer: :diamond }
  var session = dealt(seed: 78, pairing: pairing).after_typing("a1 b2 c3")
  expect session.respond("g7")
    == "Snipping g7 would break your snowflake apart.\n\nYour snip? (4 left)"
}

test "a snip that joins three kinds of hole is reported within 80 columns" {
  var session = dealt(seed: 20, first: :computer).after_typing("b6 h8 g8 b4 a8")
  reply = session.respond(each("try c6", "c6"))
  expect reply.contains("4 gashes of size 17, from 8 pinholes, 8 petals and 4 windows\n")
  expect_within_80_columns(reply)
}

test "the computer can go first" {
  var session = dealt(first: :computer)
  reply = session.open()
  expect reply.contains("\nThe computer snips ") and reply.ends_with("\nYour snip? (7 left)")
  expect session.game.wedge.snipped.size == 4
}

test "the computer answers at the session's level" {
  (level, answer) = each((Level.easy, "e8"), (Level.normal, "c8"), (Level.hard, "c6"))
  var session = resumed(game_after("a7 b5 c7 f8 b3 c3"), level)
  expect session.respond("b4").contains("\nThe computer snips {answer}.\n")
}

// --- Patches ---

test "a patch, in either case, puts its cell back and shows the board, with no turn used" {
  var session = dealt()
  before = session.respond("show")
  reply = session.respond(each("patch e8", "PATCH E8"))
  changes = "  Yours       -16\n  Computer's   -8"
  expect reply == "You patch e8.\n{changes}\n\n{view.board(session.game)}\n\nYour snip? (7 left)"
  expect reply.contains(" Yours: 24 ") and reply.contains(" Computer's: 32\n")
  expect before.contains("\n7  # # # # # + # ") and before.contains("\n8  # # # # . # + # ")
  expect reply.contains("\n7  # # # # # # # ") and reply.contains("\n8  # # # # # # + # ")
}

test "a patch can turn a gash back into a window" {
  var session = resumed(game_after("a8 b8 a7", with_diamond, first: :computer))
  before = session.respond("show")
  expect before.contains(" Yours: 3 ") and before.contains(" Computer's: 52\n")
  reply = session.respond("patch a7")
  expect reply.starts_with("You patch a7.\n  Yours       +13\n  Computer's  -32\n\n")
  expect reply.contains(" h        1 window x 16 = 16        4 petals x 5 = 20\n\n")
}

test "a patch can split a hole" {
  var session = resumed(game_after("a3 a4 a5", with_diamond, first: :computer))
  reply = session.respond("patch a4")
  expect reply.starts_with("You patch a4.\n  Yours       -16\n  Computer's   -8\n\n")
  expect reply.contains(" h        4 pinholes x 4 = 16       16 pinholes x 2 = 32\n\n")
}

test "a patch can forbid a snip that was allowed" {
  var session = dealt().after_typing("a1")
  expect session.respond("try a2").starts_with("""
    If you snip a2:
      Yours       -10  1 gash of size 20, from 4 pinholes and 1 petal
      Computer's   -4  4 petals of size 5, from 12 pinholes
    """)
  expect session.respond("patch a1").starts_with("You patch a1.\n")
  expect session.respond("a2")
    == "Snipping a2 would break both snowflakes apart.\n\nYour snip? (6 left)"
}

test "the computer's snip can be patched, and it may make that snip again on its next turn" {
  var session = dealt(first: :computer)
  expect session.open().contains("\nThe computer snips e7.\n")
  reply = session.respond("patch e7")
  expect reply.starts_with("You patch e7.\n  Yours        +0\n  Computer's  -12\n\nThe wedge ")
  expect reply.contains(" Yours: 40 ") and reply.contains(" Computer's: 40\n")
  expect reply.ends_with("\nYour snip? (7 left)") and session.game.to_move == :human
  expect session.respond("c8").contains("\nThe computer snips e7.\n")
}

test "a patch that would be loose is refused, and can still be used elsewhere" {
  var session = dealt().after_typing("a1 a2")
  refusal = "Patching a1 would leave a loose piece, as there's no paper beside it."
  expect session.respond(each("patch a1", "try patch a1")) == "{refusal}\n\nYour snip? (5 left)"
  expect session.respond("patch e8").starts_with("You patch e8.\n")
}

test "a second patch is refused whichever cell it names, and the patched cell can be snipped" {
  var session = dealt()
  _ = session.respond("patch e8")
  for line in ["patch a3", "try patch a3", "patch c5"] {
    expect session.respond(line) == "You've already used your patch.\n\nYour snip? (7 left)"
  }

  reply = session.respond("e8")
  expect reply.starts_with("""
    You snip e8.
      Yours       +16  8 pinholes of size 1
      Computer's   +8  4 pinholes of size 2
    The computer snips
    """)
  expect reply.ends_with("\nYour snip? (6 left)")
  expect session.respond("patch e8") == "You've already used your patch.\n\nYour snip? (6 left)"
}

// --- The last chance to patch ---

const too_late = "It's too late to patch, as the computer has no snips left.\n\nYour snip? (1 left)"

test "going first, the seventh turn's patch is in time" {
  var session = dealt(seed: 159).after_typing("h8 g8 b3 b8 c6 c3")
  reply = session.respond("patch c6")
  expect reply.starts_with("You patch c6.\n  Yours       -16\n  Computer's  -16\n")
  expect reply.ends_with("\nYour snip? (1 left)")
}

test "going second, the sixth turn's patch is in time, and a later one is refused as used" {
  var session = dealt(level: :hard, first: :computer).after_typing("h8 g8 b3 a4 d7")
  reply = session.respond("patch g8")
  expect reply.starts_with("You patch g8.\n  Yours      +100\n  Computer's  +14\n")
  expect reply.ends_with("\nYour snip? (2 left)")
  expect session.respond("g8").contains("\nThe computer snips a5.\n")
  expect session.respond(each("patch b3", "try patch b3"))
    == "You've already used your patch.\n\nYour snip? (1 left)"
}

// g8 could be patched a turn earlier, a8 is still there, and h8 has no paper beside it.
test "a patch after the computer's last snip is refused whichever cell it names, at no cost" {
  var session = dealt(level: :hard, first: :computer).after_typing("h8 g8 b3 a4 d7 a5")
  expect session.respond("{each("patch", "try patch")} {each("g8", "a8", "h8")}") == too_late
  expect session.respond("patch h1").starts_with("That isn't a cell of the wedge or a command.")
  expect session.respond("a8").ends_with("\nIt's a draw, at 35 each.")
}

test "a patch is too late exactly when the computer has been seen to snip seven times" (
  seed: u32,
  pairing: Pairing,
  first: Player,
) {
  var session = dealt(seed, :easy, pairing, first), rng = random.new(seed)
  var transcript = session.open()
  while rng.choice(session.game.allowed_snips()) is some(next) {
    gone = rng.choice(session.game.wedge.snipped) else panic("the paper comes with snips")
    is_late = transcript.count("The computer snips ") == 7
    for line in ["patch {gone.name()}", "try patch {gone.name()}", "patch {next.name()}"] {
      var trial = copy session
      expect (trial.respond(line) == too_late) == is_late
    }

    transcript += session.respond(next.name())
  }
}

// --- Hints ---

test "a hint names an allowed snip, and doesn't change how the game goes" {
  var helped = dealt(), alone = dealt()
  name = copy helped.respond("hint").cut(' ').0
  reply = helped.respond(name)
  expect reply.starts_with("You snip {name}.") and reply == alone.respond(name)
  expect helped.rng.next() == alone.rng.next()
}

// Looking 1, 2, 3 or 5 snips ahead would give d8, a5, b6, or g7 and h8.
test "a hint looks 4 snips ahead, whatever the session's level" {
  var session = resumed(game_after("d4 c6 b5 b8 a1 f7"), each(Level.all))
  expect session.respond("hint").starts_with("b3 looks good. If you snip b3:\n")
}

test "a hint still works once it's too late to patch" {
  pairing = Pairing { human: :diamond, computer: :left }
  var session = dealt(0, :easy, pairing, first: :computer).after_typing("a1 a2 d4 h8 b5 g8")
  expect session.respond("patch a1") == too_late
  expect session.respond("hint") == """
    c3 looks good. If you snip c3:
      Yours       +16  4 petals of size 3, from 4 pinholes
      Computer's   +0  4 petals of size 4, from 4 petals

    Your snip? (1 left)
    """
}

// --- The help ---

// What it says is tested in help.tests.
test "the help for the sheets in play is printed at the start, and when it's asked for" {
  pairing = each(all_pairings())
  var session = dealt(pairing: pairing, first: each(Player.all))
  expect session.open().starts_with(help.text(pairing))
  expect session.respond("help") == "{help.text(pairing)}\n\nYour snip? (7 left)"
}

// --- The end of a game ---

test "a whole game has seven snips each, and fits in 80 columns" (
  seed: u32,
  pairing: Pairing,
  first: Player,
) {
  var session = dealt(seed, :easy, pairing, first), rng = random.new(seed)
  var transcript = session.open()
  while not session.is_finished() {
    cell = rng.choice(all_cells()) else panic("the wedge has cells")
    transcript += "\n" + session.respond(cell.name())
  }

  expect transcript.count("You snip ") == 7 and transcript.count("The computer snips ") == 7
  expect transcript.ends_with(view.ending(session.game))
  expect_within_80_columns(transcript)
}

test "an unused patch isn't offered after the last snip" {
  var session = dealt(seed: 159).after_typing("h8 g8 b3 b8 c6 c3")
  reply = session.respond("c4")
  expect reply.contains("\nThe computer snips a2.\n") and session.is_finished()
  expect reply.ends_with("\nThe computer wins, 127 to 115.")
}

// No dealt game gets here, as the comment on Game.is_over explains.
test "a game that runs out of snips ends early, and unfolds" (
  seed: u32,
  first: Player,
  level: Level,
) {
  wedge = snipped_except("a8 a7 b8 b7 b6 c7 c6 c5 d6 d5 d4 e5")
  game = Game.start(usual, wedge, first) else panic("this wedge is whole, and its own mirror image")
  var session = resumed(game, level, seed), rng = random.new(seed)
  var reply = session.open()
  while rng.choice(session.game.allowed_snips()) is some(cell) {
    reply = session.respond(cell.name())
  }

  expect session.is_finished() and session.game.turns_left == 10
  expect reply.ends_with(view.ending(session.game))
}
