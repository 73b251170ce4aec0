# Notes

## Open questions about the spec
None.

## Rules that must always hold
These hold in all six pairings of folds.
1. Each snowflake is exactly the wedge, opened along its owner's fold.
2. Holes that meet across a crease of that fold count as one, and every hole counts once, at its
   full size. The diamond's blank corners are neither paper nor hole.
3. Neither snowflake is ever broken apart, by me or by the computer, with a snip or with a patch.
4. I can make any other snip. It takes just the cell that I named, and a refused one costs nothing.
5. We take turns, and the computer always has an answer while the game is on.
6. We start level, a sheet scores by its fold, whoever holds it, and the higher score wins.
7. The computer and hints choose a best snip, as far as they look, for the sheets really in play.
8. A patch puts back just the cell that I named, at most once a game, and never changes whose turn
   it is or how many snips are left. A refused one costs nothing.
9. No patch is accepted once the computer has made all seven of its snips. Until then, I can use
   mine on any of my turns, on any gone cell with paper beside it.
10. Until I make a patch, having one changes nothing in a game but the help.

## Other rules
- Squares are joined only along their sides. Paper that touches at a corner doesn't hold, and holes
  that touch at a corner are two holes.
- A notch in a sheet's rim is a hole. A snip that would drop a piece is refused, so nothing falls.
- On `left` and `bottom`, a cell on the slope is folded in half, so it opens into four squares, and
  any other opens into eight. On `diamond`, every cell opens into four, with a8 at the center.
- The paper may be dealt as its own mirror image.
- If no snip is allowed while turns remain, the game ends there, even with the patch unused. Equal
  scores are a draw.
- A patch is refused for the first of these that applies: it's been used, the computer has no snips
  left, the cell is still there, or no paper is beside the cell. `try patch` gets the same refusal.
- The computer has no patch. It and hints look ahead at snips only, and never allow for a patch.
- The computer looks 1, 2 or 4 snips ahead, by its level. A hint looks 4 ahead. Of the snips that
  end up equally good, it takes the one that gains most at once, and then chance decides.
- The same seed, options, snips and patch give the same game. `try` and `hint` don't change it, and
  nor does naming the folds that `any` picked.
- `any` is picked after the defaults are filled in, so `--fold any` alone never gives you `bottom`.
- An unknown fold, or the same one for both, gets one line on standard error, and exits with 2.
- Commands may be in either case, and an empty line draws the board again. `?` is short for `help`,
  and `q` for `quit`.
- No line of a game, or of `--help`, is wider than 80 columns.
- `quit`, or the end of the input, leaves the game with no winner, and exits with 0.
