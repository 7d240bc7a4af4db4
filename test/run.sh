#!/bin/sh
# Plays the built program, $PROGRAM. It runs in an empty folder.
set -e

printf '%s\n' 'Hi ri ri o' 'Morag, what is in the pot' > lines
"$PROGRAM" --seed 1 < lines > first
grep -q '^  Morag ' first
grep -q 'Your line, in 7 beats:' first

# A seed repeats a game.
"$PROGRAM" --seed 1 < lines | diff - first
