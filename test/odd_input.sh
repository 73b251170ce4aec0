#!/bin/sh
# Tries the built program, $PROGRAM, on odd input. It runs in an empty folder.
set -eu

# A line of 10 MB and one that isn't UTF-8 are each turned down, and the game goes on.
{ head -c 10000000 /dev/zero | tr '\0' x; printf '\n\377\000\nc8'; } | "$PROGRAM" --seed 1 > out
test "$(grep -c "^That isn't a cell" out)" = 2
grep -q '^You snip c8\.$' out
