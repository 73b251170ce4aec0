# One Wedge, Two Snowflakes

A paper-cutting duel for the terminal. Two sheets, folded in different ways, are stacked into one
wedge. You and the computer take seven snips each, and every snip goes through both. Then the sheets
unfold, and the snowflake whose holes score more wins.

    stet build
    tmp/main
    tmp/main --level hard --computer-first --seed 1
    tmp/main --fold diamond --computer-fold any

The levels are `easy`, `normal` (the default) and `hard`. Each game prints its seed, which deals the
same paper again. The pictures need a UTF-8 terminal of 80 columns.

## The folds
| Fold | Creases | Rim | Opens into |
|-|-|-|-|
| `left` | left edge, slope | bottom edge | a square sheet of 256 squares |
| `bottom` | bottom edge, slope | left edge | a square sheet of 256 squares |
| `diamond` | left edge, bottom edge | slope | a diamond of 144 squares |

`--fold NAME` sets your fold, and `--computer-fold NAME` the computer's. They have to differ. Left
out, yours is `left`, or `bottom` if the computer's was named `left`. The computer's is `bottom`, or
`left` if yours was named `bottom`. With `any` as a NAME, the seed picks a fold that the other sheet
doesn't have. A game's first line names both folds, yours first.

With a diamond in play, it matters who starts. Between equal players with no patch, the diamond wins
about three games in four when it snips second, and about two in five when it snips first. You snip
first unless you give `--computer-first`.

## How to play
Type a cell, such as `c5`, to snip it. `try c5` shows what that would do, and there are also `hint`,
`show`, `help` and `quit`. With `--seed 1`, typing `try c8` prints:

    If you snip c8:
      Yours       +16  8 pinholes of size 1
      Computer's   +8  4 pinholes of size 2

Holes that meet across a crease are one. Here c8 is on the rim of your sheet and on a crease of the
computer's, so it's eight small holes for you and four larger ones for the computer. A sheet scores
by its fold, whoever holds it.

| Hole | Size in squares | Points on `left` or `bottom` | Points on `diamond` |
|-|-|-|-|
| pinhole | 1-2 | 2 | 4 |
| petal | 3-5 | 5 | 8 |
| window | 6-9 | 13 | 16 |
| gash | 10 or more | 3 | 3 |

So a rival's window can be spoiled by widening it. Nobody may make a snip that would break either
snowflake apart, and the board marks those cells with `+`. The paper comes with three random snips,
which leave the scores level.

### The patch
Once a game, on your turn, `patch c5` puts the gone cell c5 back in both sheets, whether it was
dealt or snipped by either of you. It doesn't use your turn or a snip. The cell is then ordinary
paper, and may be snipped again. `try patch c5` shows what that would do. With `--seed 1`,
`try patch a3` prints:

    If you patch a3:
      Yours        -8
      Computer's  -16

You may patch only while the computer has at least one of its seven snips left. So with
`--computer-first`, your last chance is at `Your snip? (2 left)`, and `(1 left)` is too late. When
you go first, you may patch on any of your seven turns.

The cell needs paper along one of its sides, or it would be a loose piece. A refused patch costs
nothing. The computer has no patch, and neither it nor `hint` allows for yours. An unused patch
doesn't keep a game going.

## What's proved
These rules hold for every position, in all six pairings of folds. They don't rule out a crash or a
hang, except where they say so. They're about the game itself, so printing it is only tested, and
that includes showing the scores, a hint and the winner.

The paper:
- Each player's snowflake is the wedge, mirrored along the creases of that player's own fold.
- The diamond's corners are blank. They're in no hole, and a sheet with no snips scores nothing.
- Every hole counts once, at its full size, and holes that meet across a crease are one. A sheet's
  score is the sum of its holes' points, by the table above. Scoring never crashes or hangs.
- Both snowflakes are in one piece throughout a game, patched or not.

The game:
- A sheet gets the fold that was named for it, or its default if its option was left out. The folds
  always differ, and a choice is refused exactly when it names the same fold for both.
- The folds never change during a game.
- A game starts with three different cells snipped, 14 turns to go, and the patch unused.
- While turns remain, a snip is accepted exactly when its cell is there and both snowflakes would
  stay in one piece. It takes that cell alone, uses one of that player's seven snips and passes the
  turn.
- A patch is accepted exactly when it's unused, the game is on, the computer has a snip left, the
  cell is gone and both snowflakes would be in one piece. It puts back that cell alone, and doesn't
  change whose turn it is or how many snips are left. That cell can then be snipped at once.
- No cell comes back once the computer has made all its snips.
- A refused snip or patch changes nothing, and the reason for refusing it is true.
- A second patch is always refused as used. While the game is on, a first one that's too late is
  refused as too late, whichever cell it names.
- Only a patch uses the patch up, and nothing gives it back.
- A game is over exactly when no turn is left or no snip is allowed, whether or not the patch is
  used.
- The leader is whoever's own sheet has the higher score.

Your turn:
- A line is a snip exactly when its only word is a cell's name, in either case.
- An allowed snip takes that cell. If the game isn't over, the computer then makes exactly one snip.
  After that, it's your turn or the game is over.
- A line is a patch exactly when its words are `patch` and a cell's name, in either case. An allowed
  one puts that cell back, and the computer gets no turn.
- No other line changes the paper, uses a turn or the patch, or affects how the computer will play.
  That covers `try`, `try patch`, `hint`, `show`, `help`, a refused snip or patch, and a line that
  isn't understood. That none of those quits the game is only tested.

The computer:
- It chooses an allowed snip whenever there is one.
- Its snip is a best one, as far as it looks: no other makes sure of a bigger lead in points on the
  unfolded sheets. It looks 1 snip ahead on `easy`, 2 on `normal` and 4 on `hard`, counting its own,
  or to the end of the game if that's nearer. It starts from the wedge as it now is, and doesn't
  allow for a patch that you might make later.
- A hint's cell is chosen for you in the same way, looking 4 snips ahead.

Level scores at the start are checked on every deal, and the paper is dealt again until they're
level. That this doesn't go on forever is only tested.

## What's only tested
- All that's printed. test/referee.py plays whole games of the built program in every pairing, and
  compares the boards, tallies, effects, refusals, previews, patches and the winner with its own
  model of folded paper. Of the help, only the table of folds and points, the patch's limit, and the
  mention of the patch and of the options for folds, are checked.
- That a patch would be loose exactly when its cell has no paper beside it.
- That `any` picks evenly, and that naming the folds that it picked gives the same game.
- That a game and `--help` fit in 80 columns.
- That the options and your lines reach the game, and that the program stops when the game is over
  or you quit, and not before.
- Which word means which command, other than a snip or a patch.
- How the computer chooses among snips that are equally good.
- That `left` and `bottom` are evenly matched, and that with those folds each level tends to beat
  the one below it.
