# Notes

## Rules that must always hold
These hold in all six pairings of folds.
1. Each snowflake is exactly the wedge, opened along its owner's fold.
2. Holes that meet across a crease of that fold count as one, and every hole counts once, at its
   full size. The diamond's blank corners are neither paper nor hole.
3. Neither snowflake is ever broken apart, by me or by the computer, with a snip or with a patch.
   I can make any snip that leaves both whole. It takes just the cell that I named, and a refused
   one costs nothing.
4. Once a game, on any of my turns, I can patch any gone cell with paper beside it, but never after
   the computer's seventh snip. The patch puts back just the cell that I named, and never changes
   whose turn it is or how many snips are left. A refused one costs nothing.
5. We take turns, and the computer always has an answer while the game is on.
6. We start level, a sheet scores by its fold, whoever holds it, and the higher score wins.
7. The computer and hints choose a best snip, as far as they look, for the sheets really in play.

## Other rules
- Squares are joined only along their sides. Paper that touches at a corner doesn't hold, and holes
  that touch at a corner are two holes.
- A snip that would drop a piece is refused, so nothing falls.
- On `left` and `bottom`, a cell on the slope is folded in half, so it opens into four squares, and
  any other opens into eight. On `diamond`, every cell opens into four, with a8 at the center.
- The paper may be dealt as its own mirror image.
- The same seed, options, snips and patch give the same game.
- `any` is picked after the defaults are filled in, so `--fold any` alone never gives you `bottom`.
- An unknown fold, or the same one for both, gets one line on standard error, and exits with 2.
- `try` gets the same refusal as the snip or the patch would.
- Commands may be in either case, and extra spaces and tabs don't matter. A blank line draws the
  board again. `?` is short for `help`, and `q` for `quit`.
- `quit`, or the end of the input, leaves the game with no winner, and exits with 0.
- A finished game exits with 0, and any lines after its end get no reply.
