# One Wedge, Two Snowflakes

A paper-cutting duel for the terminal. Two sheets, folded in different ways, are stacked into one
wedge. You and the computer take seven snips each, and every snip goes through both. Then the sheets
unfold, and the snowflake whose holes score more wins.

    stet build
    tmp/main
    tmp/main --level hard --computer-first --seed 1

The levels are `easy`, `normal` (the default) and `hard`. Each game prints its seed, which deals the
same paper again. The pictures need a UTF-8 terminal of 80 columns.

## How to play
Type a cell, such as `c5`, to snip it. `try c5` shows what that would do, and there are also `hint`,
`show`, `help` and `quit`. With `--seed 1`, typing `try c8` prints:

    If you snip c8:
      Yours       +16  8 pinholes of size 1
      Computer's   +8  4 pinholes of size 2

The wedge's left edge is a crease of your sheet, and the rim of the computer's. Its bottom edge is
the other way around, and its slope is a crease of both. Holes that meet across a crease are one, so
a notch is eight small holes on one sheet and four large ones on the other.

| Hole | Size in squares | Points |
|-|-|-|
| pinhole | 1-2 | 2 |
| petal | 3-5 | 5 |
| window | 6-9 | 13 |
| gash | 10 or more | 3 |

So small notches pay on your rim, deep ones pay on your crease, and a rival's window can be spoiled
by widening it. Nobody may make a snip that would break either snowflake apart, and the board marks
those cells with `+`. The paper comes with three random snips, which leave the scores level.

## What's proved
These hold for every position. They don't cover a crash or a hang, except where they say so.

The paper:
- Each unfolded sheet has the wedge as one eighth, and is mirrored along each of its creases. Yours
  opens along the wedge's left edge, and the computer's along its bottom edge.
- Every square that's cut out of a sheet is in exactly one hole, with all that it's connected to,
  across creases too. A sheet's score is its holes' points by the table above. Finding and scoring
  the holes always ends, and never panics.
- Both snowflakes are in one piece throughout a game.

The game:
- A game starts with three different cells snipped, and 14 turns to go.
- While turns remain, a snip is accepted exactly when its cell is there and both snowflakes would
  hold. It takes that cell alone and passes the turn. A refused snip changes nothing, and is refused
  for a true reason.
- The leader is whoever's own sheet has the higher score.

Your turn:
- A line is a snip exactly when its only word is a cell's name, in either case.
- An allowed snip takes that cell. The computer then makes exactly one snip, unless the game is over,
  and the turn comes back to you, unless that snip ends it.
- No other line changes the game, or how the computer will play. That covers `try`, `hint`, `show`,
  `help`, a refused snip and a line that isn't understood.

The computer:
- It chooses an allowed snip whenever there is one.
- No allowed snip makes sure of a better lead than the one that it chooses, looking 1, 2 or 4 snips
  ahead by the session's level, or to the end of the game if that's nearer. A hint's cell is chosen
  in the same way, looking 4 ahead.
- It looks ahead on a sketch of the wedge, without unfolding. The sketch always agrees with the
  unfolded sheets on whether both hold together, and on the lead.

The proofs stop at src/session.stet. They begin with a line of text and end with the state of the
game, so none is about the words or pictures in a reply.

That a game starts level is checked on every deal. That dealing ends is only tested.

## What's only tested
- All that's printed. test/referee.py plays whole games of the built program, and compares the
  boards, tallies, effects, refusals, previews and the winner with its own model of folded paper. Of
  the help, only the table of points is checked.
- That a game fits in 80 columns.
- That the options and your lines reach the session, and that the program stops when the game does.
- Which word means which command, other than a snip.
- How the computer chooses among snips that are equally good.
- That neither fold is favored, and that each level tends to beat the one below it.
