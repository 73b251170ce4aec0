#!/bin/sh
# For seeds 0 to 99, naming the folds that `any` picked plays the same whole game.
#
# A test in src/main.tests checks the same rule, but only on the first turns of four seeds, so that
# it's quick enough to run after each edit. The built program is fast enough for many whole games.
set -eu

# Every cell is named three times over, as a refused one may be allowed later.
for _ in 1 2 3; do
  for row in 8 7 6 5 4 3 2 1; do printf "%s$row\n" a b c d e f g h | head -n "$row"; done
done > lines

for seed in $(seq 0 99); do
  for options in "--fold any" "--fold any --computer-fold any"; do
    "$PROGRAM" --seed "$seed" $options < lines > picked
    grep -q '^The scissors are down' picked
    named=$(sed -n '1s/.* \([a-z]*\) against \([a-z]*\))$/--fold \1 --computer-fold \2/p' picked)
    "$PROGRAM" --seed "$seed" $named < lines | cmp - picked
  done
done
