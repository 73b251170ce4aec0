# Notes

## Open questions about the spec
- **Is a notch in a sheet's rim a hole?** Here it is. The spec has a notch open into "four holes for
  you and eight for your rival". With two sheets of eight layers, which keeps the duel even, that
  happens when the notch is on one sheet's crease and on the other's rim.
- **How do size and number make a score?** The spec gives no formula. Here each hole earns points by
  its size, and they're added up. README.md has the table.
- **Does a piece ever fall off?** The spec says that a notch may make one fall, and also that nobody
  may break a snowflake. Here such a snip is refused, so nothing ever falls.
- **Are the sheets folded differently enough?** Both are folded into eighths, along the same lines,
  and they differ in which way round they lie in the stack. Sheets with different numbers of layers
  would look less alike, but would need a handicap to keep the duel even.
- **Who should snip last?** That's a small edge: with both sides looking 4 snips ahead, the second
  player wins about 34% of games and the first 30%. Here the computer has it, unless
  `--computer-first` is given. Chance could decide instead.
- **May the paper be dealt as its own mirror image?** About 3% of deals are. Then the second player
  can often draw, even at `hard`, just by mirroring each snip, as with `--seed 172`. Here those
  deals are kept. Leaving them out would change the game that those seeds deal.

## Rules that must always hold
1. Each unfolded sheet is exactly the wedge, reflected along that sheet's own folds.
2. Holes that meet across a crease count as one, and every hole counts once, at its full size.
3. Neither snowflake is ever broken apart, by me or by the computer.
4. I can make any other snip. It takes just the cell that I named, and a refused one costs nothing.
5. We take turns, and the computer always has an answer while the game is on.
6. We start level, both snowflakes are scored alike, and the higher score wins.

## Other rules
- Squares are joined only along their sides. Paper that touches at a corner doesn't hold, and holes
  that touch at a corner are two holes.
- A cell on the slope is folded in half, so it opens into four squares. Any other opens into eight.
- If no snip is allowed while turns remain, the game ends there. Equal scores are a draw.
- You snip first unless `--computer-first` is given.
- The computer looks 1, 2 or 4 snips ahead, by its level. A hint looks 4 ahead. Of the snips that
  end up equally good, it takes the one that gains most at once, and then chance decides.
- The same seed, options and snips give the same game. `try` and `hint` don't change it.
- Commands may be in either case, and an empty line draws the board again. `?` is short for `help`,
  and `q` for `quit`.
- No line of a game is wider than 80 columns.
- `quit`, or the end of the input, leaves the game with no winner, and exits with 0.
