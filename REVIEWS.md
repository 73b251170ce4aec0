# Reviews

## 2027-01-07, after the patch ticket (cf3c3b3)
No bug found.

### What was tried
- 1,080 whole games of the built program, spread over every pairing, level and first player, with
  seeds from the whole range. 927 had a patch, on any of the seven turns. On every turn, `try` and
  `try patch` were asked of all 36 cells, in either case and with stray tabs and CRs. All 556,829
  replies matched test/referee.py's model. None was wider than 79 columns or took 20 ms.
- The computer's 7,560 snips and the 3,095 hints in those games, against a new search that unfolds
  whole sheets and prunes nothing. Each was a best snip, and gained most at once among the best.
- Each of those games again, without its previews, hints and refusals. It played the same.
- 1,000 deals in each pairing. All were level, and came at once.
- Options that are repeated, empty, misspelled, out of range or the same fold twice.
- Lines that resemble commands (`patch patch e8`, `patch try e8`, `hint c8`), a byte order mark, a
  NUL, no last newline, and a line of 200 MB. Also a terminal with Ctrl-D, a closed input, a folder
  as input, and the program's own output as input.
- Not seen: a game that ends early for lack of snips. None of these did.

### For the owner to decide
These are as the ticket, README.md or NOTES.md says, but a player may mind them.
1. The computer's last snip can't be patched when you go first, as you do by default. With
   `--seed 159`, type h8, g8, b3, b8, c6, c3, c4. The computer's a2 then turns your four windows
   into a gash, for -54, and it wins 127 to 115 with your patch unused. In 1,000 default games that
   followed every hint and never patched, its last snip made a gash of the player's windows in 110,
   and it won 9 of those. Should an unused patch be offered before the sheets unfold?
2. A gone cell with no paper beside it can't be patched, though the ticket makes no exception. With
   `--seed 1`, type a1, a2, `patch a1`. The refusal costs nothing, and keeps both snowflakes whole,
   as SPEC.md asks. This is the open question in NOTES.md.

## 2027-01-07, a second look, where the first didn't (a4d37b3)
No bug found.

### What was tried
- The early ending, by listing every position with both sheets whole. No real game can reach it.
  At most 16 cells are gone before a snip, and all 454,852,214 such positions allow one. It takes
  19 gone cells to be stuck.
- Every way that a snip can make, widen or join holes, by their sizes and the edges that they touch,
  and the patch that undoes it. A throwaway caller printed those 4,864 cases in all six pairings.
  All matched test/referee.py's model, none panicked, and the widest line was 79 columns.
- 1,800 whole games with no patch, against a build from before the ticket (28e578b), over every
  pairing, level and first player. Apart from the help, they printed the same.
- 900 games that try to snip away one whole edge, so that its last cell is refused for your sheet,
  the computer's or both. All replies matched the model.
- The ticket's cases 1 to 4 and 7. 200 games with no `--seed`, each of which played the same again
  from its first line. `any` for both folds on 6,000 seeds, which gave each pairing 975 to 1,037.
- A terminal that doesn't block or is hung up, the signals for resize, stop, resume and Ctrl-C, an
  arrow key, Ctrl-D in mid-line, and pasted lines. Also input a byte at a time, two idle minutes, a
  slow reader, a full disk for the output, and no locale.

### For the owner to decide
These follow the rules as they're written, but they tilt the game.
1. With `--computer-first`, the patch is much more than the ticket's "small head start". Keep it for
   your last turn, and you get a patch and a snip that the computer can't answer. Over seeds 0 to
   499 on `hard`, with the default folds, following every hint won 168 games. Also making the patch
   that gained most, on the last turn, won 473. Going first, it took the wins from 138 to 264. With
   `--seed 1 --level hard --computer-first`, type h8, g8, b3, a4, d7, a5. The hint's a8 then draws
   at 35 each, but `patch g8` and a6 win 115 to 29. Is that too strong? Offering the patch after the
   last snip, as the first review asks, would give the player an unanswered move in every game.
2. With a diamond in play, it matters a lot who snips last. In 1,600 games of hints against `hard`,
   with no patch, the diamond won 59%, near the 56% that the folds ticket called fair enough. But
   it won 76% when it went second, and 42% when it went first. So with `--computer-fold diamond
   --level hard`, following every hint won 40 of seeds 0 to 199, and lost 158. Is that fair enough?
