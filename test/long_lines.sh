#!/bin/sh
# A line has no upper limit. Opens with 100,000 beats, and counts the beats of the answer.
set -e

{
  echo 'Hi ro'
  awk 'BEGIN { printf "Morag"; for (i = 2; i < 100000; i++) printf " la"; print "" }'
} > lines
"$PROGRAM" --seed 1 < lines > song
grep -q 'in 100000 beats:' song

# The game's own refusal says how many beats her answer has.
grep '^  Morag ' song | head -n 1 | cut -c 11- > answer
{ printf '%s\n' 'Hi ro' 'Thump the cloth along'; cat answer; } | "$PROGRAM" > count
grep -q "^That's 100,*000 beats" count

# A question of that length gets its reply, and the hint that follows makes peace.
{
  echo 'Hi ro'
  awk 'BEGIN { printf "Morag, and Una"; for (i = 5; i < 100000; i++) printf " la"; print "?" }'
  echo /hint
} > lines
"$PROGRAM" --seed 7 < lines > song
grep -q '^Grudges: Una against Morag' song
sed -n 's/^You might sing: //p' song >> lines
"$PROGRAM" --seed 7 < lines > song
grep -q 'Una lets go of her grudge against Morag' song
