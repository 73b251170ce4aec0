# One Wedge, Two Snowflakes

This is a paper-cutting duel that you play against the computer, in a terminal. You each own a sheet
of paper. The two sheets are folded in different ways and stacked into one wedge, so every snip goes
through both, but opens into different holes in each. You win if your snowflake's holes score more.

## A first snip
Run these from the project's folder, in a UTF-8 terminal that's at least 80 columns wide. They build
the game, start it and make one snip.

    stet build
    echo c8 | tmp/main --seed 1

The game prints its title and its rules, and then this:

    The paper comes with e8, a3, d6 already snipped.

    The wedge                 Yours: 40                 Computer's: 40
    1  #                      ███▄████████▄███          ██▄██████████▄██
    2  + +                    ▀███▄██████▄███▀          ▄████▀████▀████▄
    3  . + #                  ██▄████▀▀████▄██          ███▀███▄▄███▀███
    4  # # # #                █████▀████▀█████          ████▀██████▀████
    5  # # # # #              █████▄████▄█████          ████▄██████▄████
    6  # # # . # #            ██▀████▄▄████▀██          ███▄███▀▀███▄███
    7  # # # # # + #          ▄███▀██████▀███▄          ▀████▄████▄████▀
    8  # # # # . # + #        ███▀████████▀███          ██▀██████████▀██
       a b c d e f g h        20 pinholes x 2 = 40      20 pinholes x 2 = 40

    Your snip? (7 left)
    You snip c8.
      Yours       +16  8 pinholes of size 1
      Computer's   +8  4 pinholes of size 2
    The computer snips e7.
      Yours        +0  8 pinholes of size 2, from 8 pinholes
      Computer's  +12  4 petals of size 4, from 4 pinholes

    The wedge                 Yours: 56                 Computer's: 60
    1  #                      ███ █▄████▄█ ███          ██▄██████████▄██
    2  + +                    ▀▀██▄██████▄██▀▀          ▄████▀█▄▄█▀████▄
    3  . + #                  ▀█▄████▀▀████▄█▀          ███▀██▄▄▄▄██▀███
    4  # # # #                █████▀████▀█████          ██▀█ ██████ █▀██
    5  # # # + +              █████▄████▄█████          ██▄█ ██████ █▄██
    6  # # # . + +            ▄█▀████▄▄████▀█▄          ███▄██▀▀▀▀██▄███
    7  # # + + . + #          ▄▄██▀██████▀██▄▄          ▀████▄█▀▀█▄████▀
    8  # # . # . # + #        ███ █▀████▀█ ███          ██▀██████████▀██
       a b c d e f g h        28 pinholes x 2 = 56      20 pinholes x 2 = 40
                                                        4 petals x 5 = 20

    Your snip? (6 left)
    You put the scissors down. The game is left unfinished.

The wedge is on the left of the board. It's a triangle of 36 small *cells*, and each is named by its
column and row, so c8 is the third cell of the bottom row. A `#` can be snipped, a `.` is gone, and
a `+` can't be snipped, because it holds a snowflake together. Beside the wedge are both sheets as
they would unfold now, with their scores.

The snip at c8 earned you 16 points and the computer 8, and the computer answered with e7. The game
then stopped, because its input had ended. To play a whole game, run `tmp/main` by itself.

## How to play
The paper comes with three random snips, which leave the scores level. You and the computer then
take turns, for seven snips each. Nobody may make a snip that would break either snowflake apart. At
the end the sheets unfold, and the higher score wins. Equal scores are a draw.

| What you type | What happens |
|-|-|
| `c5` | You snip that cell. |
| `try c5` | You see what that snip would do, without making it. |
| `patch c5` | You put that cell back, which you may do once a game. |
| `try patch c5` | You see what that patch would do, without using it. |
| `hint` | The game suggests a good snip. |
| `show` | The game draws the board again. |
| `help` | The game prints its rules again. |
| `quit` | You leave the game. |

### Scoring
Two of the wedge's three edges are creases of your sheet, and the third is its open rim. When the
sheet unfolds, each cell opens into several *squares*. Holes that meet across a crease are one, and
a notch in the rim is a hole too. In the example, c8 is on the rim of your sheet and on a crease of
the computer's, so it's eight small holes for you and four larger ones for the computer.

Each hole scores by its size and by its sheet's fold, whoever holds that sheet. Unless you choose
otherwise, your fold is the one called `left`, and the computer's is `bottom`.

| Hole | Size in squares | Points on `left` or `bottom` | Points on `diamond` |
|-|-|-|-|
| pinhole | 1-2 | 2 | 4 |
| petal | 3-5 | 5 | 8 |
| window | 6-9 | 13 | 16 |
| gash | 10 or more | 3 | 3 |

A window scores most, so you can spoil one of the computer's by widening it into a gash.

### The patch
Once a game, on your turn, you may put a gone cell back in both sheets, whether it was dealt or
snipped by either of you. That doesn't use your turn or a snip. The cell is then ordinary paper, and
may be snipped again. On the example's first board, `try patch a3` prints:

    If you patch a3:
      Yours        -8
      Computer's  -16

You may patch only while the computer has at least one of its seven snips left. So when the computer
goes first, your last chance is at `Your snip? (2 left)`, and `(1 left)` is too late. When you go
first, you may patch on any of your seven turns.

The cell needs paper along one of its sides, or it would be a loose piece. A refused patch costs
nothing. The computer has no patch, and neither it nor `hint` allows for yours. An unused patch
doesn't keep a game going.

## Choosing a game
Options set the level, who starts, the deal and the folds, and `--help` lists them.

    tmp/main --level hard --computer-first --seed 1
    tmp/main --fold diamond --computer-fold any

The levels are `easy`, `normal` (the default) and `hard`. You snip first unless you give
`--computer-first`. Each game prints its seed, and giving that to `--seed`, with the same folds,
deals the same paper again.

### The folds
There are three ways to fold a sheet. The *slope* is the wedge's long edge, from a1 to h8.

| Fold | Creases | Rim | Opens into |
|-|-|-|-|
| `left` | left edge, slope | bottom edge | a square sheet of 256 squares |
| `bottom` | bottom edge, slope | left edge | a square sheet of 256 squares |
| `diamond` | left edge, bottom edge | slope | a diamond of 144 squares |

`--fold NAME` sets your fold, and `--computer-fold NAME` sets the computer's. They have to differ.
If you leave yours out, it's `left`, or `bottom` if the computer's was named `left`. If you leave
the computer's out, it's `bottom`, or `left` if yours was named `bottom`. With `any` as a NAME, the
seed picks a fold that the other sheet doesn't have. A game's first line names both folds, yours
first.

With a diamond in play, it matters who starts. Between equal players with no patch, the diamond wins
about three games in four when it snips second, and about two in five when it snips first.

## What's proved
These rules hold for every position, in all six pairings of folds. They don't rule out a crash or a
hang, except where they say so. They're about the game itself, so printing it is only tested, and
that includes showing the scores, a hint and the winner.

### The paper
- Each player's snowflake is the wedge, mirrored along the creases of that player's own fold.
- The diamond's corners are blank. They're in no hole, and a sheet with no snips scores nothing.
- Every hole counts once, at its full size, and holes that meet across a crease are one. A sheet's
  score is the sum of its holes' points, by the table above. Scoring never crashes or hangs.
- Both snowflakes are in one piece throughout a game, patched or not.

### The game
- A sheet gets the fold that was named for it, or its default if its option was left out. The folds
  always differ, and a choice is refused exactly when it names the same fold for both.
- The folds never change during a game.
- A game starts with three different cells snipped, 14 turns to go, and the patch unused.
- While turns remain, a snip is accepted exactly when its cell is there and both snowflakes would
  stay in one piece. It takes that cell alone, uses one of that player's seven snips and passes the
  turn.
- A patch is accepted exactly when it's unused, the game is on, the computer has a snip left, the
  cell is gone and both snowflakes would be in one piece. It puts back that cell alone, and doesn't
  change whose turn it is or how many snips are left. That cell can then be snipped at once.
- No cell comes back once the computer has made all its snips.
- A refused snip or patch changes nothing, and the reason for refusing it is true.
- A second patch is always refused as used. While the game is on, a first one that's too late is
  refused as too late, whichever cell it names.
- Only a patch uses the patch up, and nothing gives it back.
- A game is over exactly when no turn is left or no snip is allowed, whether or not the patch is
  used.
- The leader is whoever's own sheet has the higher score.

### Your turn
- A line is a snip exactly when its only word is a cell's name, in either case.
- An allowed snip takes that cell. If the game isn't over, the computer then makes exactly one snip.
  After that, it's your turn or the game is over.
- A line is a patch exactly when its words are `patch` and a cell's name, in either case. An allowed
  one puts that cell back, and the computer gets no turn.
- No other line changes the paper, uses a turn or the patch, or affects how the computer will play.
  That covers `try`, `try patch`, `hint`, `show`, `help`, a refused snip or patch, and a line that
  isn't understood. That none of those quits the game is only tested.

### The computer
- It chooses an allowed snip whenever there is one.
- Its snip is a best one, as far as it looks: no other makes sure of a bigger lead in points on the
  unfolded sheets. It looks 1 snip ahead on `easy`, 2 on `normal` and 4 on `hard`, counting its own,
  or to the end of the game if that's nearer. It starts from the wedge as it now is, and doesn't
  allow for a patch that you might make later.
- A hint's cell is chosen for you in the same way, looking 4 snips ahead.

Level scores at the start are checked on every deal, and the paper is dealt again until they're
level. That this doesn't go on forever is only tested.

## What's only tested
Everything that's printed is only tested. test/referee.py plays whole games of the built program in
every pairing, and compares the boards, tallies, effects, refusals, previews, patches and the winner
with its own model of folded paper. In the help, the tests check only the table of folds and points,
the patch's limit, and that the patch and the options for folds are mentioned.

These rules are also tested, and not proved:
- A patch would be loose exactly when its cell has no paper beside it.
- `any` picks evenly, and naming the folds that it picked gives the same game.
- No line of a game, or of `--help`, is wider than 80 columns.
- The options and your lines reach the game. The program stops when the game is over, you quit or
  the input ends, and not before.
- The words `try`, `hint`, `show`, `help` and `quit` give the commands that they name.
- Of the snips that end up equally good, the computer takes the one that gains most at once, and
  then chance decides. A hint is chosen by the same code.
- `left` and `bottom` are evenly matched, and with those folds each level tends to beat the one
  below it.
