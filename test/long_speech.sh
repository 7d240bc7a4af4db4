#!/bin/sh
# Hears lines of about 100,000 beats that are all sentences, asides, apostrophes or questions. Each
# takes a second or so, unless the time to hear it grows with the square of its length.
set -e

repeated() {
  awk -v times="$1" -v piece="$2" -v end="$3" 'BEGIN {
    for (i = 0; i < times; i++) printf "%s", piece; print end
  }'
}

sing() { { echo 'Hi ro'; cat; } | timeout 30 "$PROGRAM" --seed "$1" > song; }

repeated 12500 'Morag is kind. You hag, Una! ' '' | sing 7
grep -q '^Morag merry, .* Una flagging$' song

repeated 33333 "I'm a fool, " 'but Una snores' | sing 7
grep -q 'Una can hardly sing for laughing' song

repeated 20000 "poach'd the laird's best fish, " 'did Kirsty' | sing 7
grep -q 'Kirsty reddens' song

# After two passes, the leader owes an answer.
{
  repeated 99999 'la ' 'la'
  printf '/pass\n/pass\n'
  repeated 99999 'No? ' 'Aye'
} | sing 1
grep -q 'The table roars' song
