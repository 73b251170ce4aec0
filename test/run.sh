#!/bin/sh
# Tries the built program, $PROGRAM. It runs in an empty folder.
set -eu

echo a1 | "$PROGRAM" > out
grep -q '^██████████████    ██████████████$' out
