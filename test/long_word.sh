#!/bin/sh
# A word has no upper limit either. Each of these takes a second or two, unless the time to count or
# hear a word grows with the square of its length, and then it takes minutes.
set -e

for piece in o ia bia yi "'s" -o ,o; do
  {
    echo 'Hi ro'
    awk -v piece="$piece" 'BEGIN {
      printf "Morag sings a h"; for (i = 0; i < 400000; i++) printf "%s", piece; print ""
    }'
  } > lines
  timeout 30 "$PROGRAM" --seed 1 < lines > song
  grep -q '^  Morag ' song
done
