# Reviews

## 2027-01-07, after the patch ticket (cf3c3b3)
No bug found.

### What was tried
- 1,080 whole games of the built program, spread over every pairing, level and first player, with
  seeds from the whole range. 927 had a patch, on any of the seven turns. On every turn, `try` and
  `try patch` were asked of all 36 cells, in either case and with stray tabs and CRs. All 556,829
  replies matched test/referee.py's model. None was wider than 79 columns or took 20 ms.
- The computer's 7,560 snips and the 3,095 hints in those games, against a new search that unfolds
  whole sheets and prunes nothing. Each was a best snip, and gained most at once among the best.
- Each of those games again, without its previews, hints and refusals. It played the same.
- 1,000 deals in each pairing. All were level, and came at once.
- Options that are repeated, empty, misspelled, out of range or the same fold twice.
- Lines that resemble commands (`patch patch e8`, `patch try e8`, `hint c8`), a byte order mark, a
  NUL, no last newline, and a line of 200 MB. Also a terminal with Ctrl-D, a closed input, a folder
  as input, and the program's own output as input.
- Not seen: a game that ends early for lack of snips. None of these did.

### For the owner to decide
These are as the ticket, README.md or NOTES.md says, but a player may mind them.
1. The computer's last snip can't be patched when you go first, as you do by default. With
   `--seed 159`, type h8, g8, b3, b8, c6, c3, c4. The computer's a2 then turns your four windows
   into a gash, for -54, and it wins 127 to 115 with your patch unused. In 1,000 default games that
   followed every hint and never patched, its last snip made a gash of the player's windows in 110,
   and it won 9 of those. Should an unused patch be offered before the sheets unfold?
2. A gone cell with no paper beside it can't be patched, though the ticket makes no exception. With
   `--seed 1`, type a1, a2, `patch a1`. The refusal costs nothing, and keeps both snowflakes whole,
   as SPEC.md asks. This is the open question in NOTES.md.
