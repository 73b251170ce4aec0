# One Wedge, Two Snowflakes

A paper-cutting duel for the terminal. Two sheets, folded in different ways, are stacked into one
wedge. You and the computer take seven snips each, and every snip goes through both. Then the sheets
unfold, and the snowflake whose holes score more wins.

    stet build
    tmp/main
    tmp/main --level hard --computer-first --seed 1

The levels are `easy`, `normal` (the default) and `hard`. Each game prints its seed, which deals the
same paper again. The pictures need a UTF-8 terminal of 80 columns.

## How to play
Type a cell, such as `c5`, to snip it. `try c5` shows what that would do, and there are also `hint`,
`show`, `help` and `quit`. With `--seed 1`, typing `try c8` prints:

    If you snip c8:
      Yours       +16  8 pinholes of size 1
      Computer's   +8  4 pinholes of size 2

The wedge's left edge is a crease of your sheet, and the rim of the computer's. Its bottom edge is
the other way around, and its slope is a crease of both. Holes that meet across a crease are one, so
a notch is eight small holes on one sheet and four large ones on the other.

| Hole | Size in squares | Points |
|-|-|-|
| pinhole | 1-2 | 2 |
| petal | 3-5 | 5 |
| window | 6-9 | 13 |
| gash | 10 or more | 3 |

So small notches pay on your rim, deep ones pay on your crease, and a rival's window can be spoiled
by widening it. Nobody may make a snip that would break either snowflake apart, and the board marks
those cells with `+`. The paper comes with three random snips, which leave the scores level.

## What's proved
These hold for every position. The proofs don't cover a crash or a hang.
- Each unfolded sheet has the wedge as one eighth, and is mirrored along each of its creases.
- Every square that's cut out of a sheet is in exactly one hole, with all that it's connected to,
  across creases too. A sheet's score is its holes' points by the table above.
- Both snowflakes are in one piece throughout a game.
- While turns remain, a snip is accepted exactly when its cell is there and both snowflakes would
  hold. It takes that cell alone and passes the turn. A refused snip changes nothing.
- The computer chooses an allowed snip whenever there is one, and the turn comes back to you unless
  the game is over.
- The leader is whoever has the higher score.

That a game starts level is checked on every deal.

## What's only tested
Reading your lines, all that's printed (the pictures, the tallies and the winner's name), which
sheet is whose, that neither fold is favored, and how well the computer plays. Its search is compared
with a plain one, and test/referee.py checks whole games of the built program against its own model
of folded paper.
