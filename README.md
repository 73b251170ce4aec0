# One Wedge, Two Snowflakes

A paper-cutting duel for the terminal. Two sheets, folded in different ways, are stacked into one
wedge. You and the computer take seven snips each, and every snip goes through both. Then the sheets
unfold, and the snowflake whose holes score more wins.

    stet build
    tmp/main
    tmp/main --level hard --computer-first --seed 1
    tmp/main --fold diamond --computer-fold any

The levels are `easy`, `normal` (the default) and `hard`. Each game prints its seed, which deals the
same paper again. The pictures need a UTF-8 terminal of 80 columns.

## The folds
| Fold | Creases | Rim | Opens into |
|-|-|-|-|
| `left` | left edge, slope | bottom edge | a square sheet of 256 squares |
| `bottom` | bottom edge, slope | left edge | a square sheet of 256 squares |
| `diamond` | left edge, bottom edge | slope | a diamond of 144 squares |

`--fold NAME` sets your fold, and `--computer-fold NAME` the computer's. They have to differ. Left
out, yours is `left`, or `bottom` if the computer's was named `left`. The computer's is `bottom`, or
`left` if yours was named `bottom`. With `any` as a NAME, the seed picks a fold that the other sheet
doesn't have. A game's first line names both folds, yours first.

## How to play
Type a cell, such as `c5`, to snip it. `try c5` shows what that would do, and there are also `hint`,
`show`, `help` and `quit`. With `--seed 1`, typing `try c8` prints:

    If you snip c8:
      Yours       +16  8 pinholes of size 1
      Computer's   +8  4 pinholes of size 2

Holes that meet across a crease are one. Here c8 is on the rim of your sheet and on a crease of the
computer's, so it's eight small holes for you and four larger ones for the computer. A sheet scores
by its fold, whoever holds it.

| Hole | Size in squares | Points on `left` or `bottom` | Points on `diamond` |
|-|-|-|-|
| pinhole | 1-2 | 2 | 4 |
| petal | 3-5 | 5 | 8 |
| window | 6-9 | 13 | 16 |
| gash | 10 or more | 3 | 3 |

So a rival's window can be spoiled by widening it. Nobody may make a snip that would break either
snowflake apart, and the board marks those cells with `+`. The paper comes with three random snips,
which leave the scores level.

### The patch
Once a game, on your turn, `patch c5` puts the gone cell c5 back in both sheets, whether it was
dealt or snipped by either of you. It doesn't use your turn or a snip. The cell is then ordinary
paper, and may be snipped again. `try patch c5` shows what that would do. With `--seed 1`,
`try patch a3` prints:

    If you patch a3:
      Yours        -8
      Computer's  -16

The cell needs paper along one of its sides, or it would be a loose piece. A refused patch costs
nothing. The computer has no patch, and neither it nor `hint` allows for yours. An unused patch
doesn't keep a game going.

## What's proved
These hold for every position, in all six pairings of folds. They don't cover a crash or a hang,
except where they say so.

The paper:
- Each player's snowflake is opened along that player's own fold. It has the wedge as one eighth, or
  as one quarter of the diamond, and is mirrored along each of its creases.
- The diamond's corners are blank. They're in no hole, and a sheet with no snips scores nothing.
- Every square that's cut out of a sheet is in exactly one hole, with all that it's connected to,
  across creases too. A sheet's score is its holes' points for its fold, by the table above. Finding
  and scoring the holes always ends, and never panics.
- Both snowflakes are in one piece throughout a game, patched or not.

The game:
- A sheet gets the fold that was named for it, or its default if its option was left out. The folds
  always differ, and a choice is refused exactly when it names the same fold for both.
- A session plays with the folds that it was given, from start to finish.
- A game starts with three different cells snipped, 14 turns to go, and the patch unused.
- While turns remain, a snip is accepted exactly when its cell is there and both snowflakes would
  hold. It takes that cell alone and passes the turn. A refused snip changes nothing, and is refused
  for a true reason.
- A patch is accepted exactly when it's unused, the game is on, its cell is gone and both snowflakes
  would be in one piece. It puts back that cell alone, and doesn't change whose turn it is or how
  many snips are left. That cell can then be snipped at once. A refused patch changes nothing, and
  is refused for a true reason.
- Only a patch uses the patch up, and nothing gives it back.
- A game is over exactly when no turn is left or no snip is allowed, whether or not the patch is
  used.
- The leader is whoever's own sheet has the higher score.

Your turn:
- A line is a snip exactly when its only word is a cell's name, in either case.
- An allowed snip takes that cell. The computer then makes exactly one snip, unless the game is over,
  and the turn comes back to you, unless that snip ends it.
- A line is a patch exactly when its words are `patch` and a cell's name, in either case. An allowed
  one puts that cell back, and the computer gets no turn.
- No other line changes the game, or how the computer will play. That covers `try`, `try patch`,
  `hint`, `show`, `help`, a refused snip or patch, and a line that isn't understood.

The computer:
- It chooses an allowed snip whenever there is one.
- No allowed snip makes sure of a better lead than the one that it chooses, looking 1, 2 or 4 snips
  ahead by the session's level, or to the end of the game if that's nearer. A hint's cell is chosen
  in the same way, looking 4 ahead. Both look at snips only, from the wedge as it now is.
- It looks ahead on a sketch of the wedge, without unfolding. The sketch always agrees with the
  unfolded sheets on whether both hold together, and on the lead.

The proofs stop at src/choice.stet and src/session.stet. They begin with the folds that were asked
for, or a line of text, and end with the state of the game, so none is about the words or pictures
in a reply.

That a game starts level is checked on every deal. That dealing ends is only tested.

## What's only tested
- All that's printed. test/referee.py plays whole games of the built program in every pairing, and
  compares the boards, tallies, effects, refusals, previews, patches and the winner with its own
  model of folded paper. Of the help, only the table of folds and points, and the mention of the
  patch and of the options for folds, are checked.
- That a patch would be loose exactly when its cell has no paper beside it.
- That `any` picks evenly, and that naming the folds that it picked gives the same game.
- That a game and `--help` fit in 80 columns.
- That the options and your lines reach the session, and that the program stops when the game does.
- Which word means which command, other than a snip or a patch.
- How the computer chooses among snips that are equally good.
- That `left` and `bottom` are evenly matched, and that with those folds each level tends to beat
  the one below it.
