#!/bin/sh
# Wins a song of 100,000 beats by following the hints, and expects its first line back.
set -e

awk 'BEGIN { printf "Morag"; for (i = 2; i < 100000; i++) printf " la"; print "" }' > opening

# The game's own output is read back to it: a prompt is met with /hint, and a hint is sung.
mkfifo heard
{
  echo 'Hi ro'
  cat opening
  grep --line-buffered -e '^You might sing: ' -e ' beats:$' |
    sed -u -n -e '/^You might sing: /{s///p;n;d;}' -e 's|.*|/hint|p'
} < heard | timeout 100 "$PROGRAM" --seed 7 | tee song > heard

grep -q '^The cloth is done' song
grep -A 1 'takes up your first line' song | tail -n +2 | cut -c 11- | cmp - opening
