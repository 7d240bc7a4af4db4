# Notes

## Rules that must always hold
1. Every verse, mine or a neighbor's, has as many beats as my opening line.
2. My refrain comes back after every verse, just as I gave it.
3. A neighbor sings only what she knows herself, or has heard sung earlier in this song. That
   goes for her reply to a question too.
4. Nobody, me included, is teased again before she has answered, and the song doesn't finish while
   anyone is still owed her answer.
5. I win only if the cloth is done and everyone is still willing.
6. A line that the table can't sing costs me nothing: I just try again.
7. No neighbor sings her friend's sore tale, even when she brings my first line home.
8. /who shows only true tales that I knew or have heard sung.
9. A tale, worded as /who or /hint gives it, is heard as that tale.
10. An apostrophe for one inner letter of a rightly spelled key word, or for the "g" of "-ing",
    keeps that word's meaning, with two exceptions. An everyday word such as "sea's" has no letter
    dropped. And where "hat" and "hag" shorten alike, "hat" is heard, so "ha's" is "hats".

## Other rules that a player would notice
### Lines
- The opening line is the first verse, and may tease or ask. It needs at least five beats, the
  fewest that hold a name and a tale. There's no upper limit: neighbors fill a long line with
  "hi ro".
- The refrain needn't match the beat. It needs a syllable, can't name a neighbor, and loses only
  the spaces around it.
- A verse can't have numerals, symbols such as "&" or an emoji, or letters from another alphabet.
  No line can have control characters. A line that begins with "/" is a command, and a blank one is
  ignored. A line that's off the beat is shown as it was counted.
- The leader may guess or lie, and what she sings may come back as hearsay.
- Winning, losing, quitting and the end of the input all exit with 0.

### What the table hears
- A name is heard in any case and with any accents, split by hyphens ("Mo-rag"), or with an
  apostrophe for one inner letter ("Ishb'l"). The pieces of a longer word ("un-a-ware") aren't one.
- A shortened key word is thrown back in full ("Kissing?"). An apostrophe stands for just one
  letter, and has to be written, so "b'tiful" and "kissin" aren't heard.
- A cruel word outranks a kind one, and a kind one outranks a tale, unless it's inside the game's
  own wording of that tale, given whole ("poached the laird's best fish"). "No", "not" or "never"
  undoes a kind or cruel word among the next two, unless a pause such as a comma comes first.
- Each woman who is named, Mairi included, gets her own part of the line. A sentence, ended by ".",
  "!" or "?", that names a woman gives nothing to one who is named only earlier, and one that names
  nobody goes with the woman before it. But names with nothing said between them share a part
  ("Morag and Una snore", "Morag snores. Una too").
- What the leader says of herself before a woman's name isn't that woman's, if a pause, an "and" or
  a "but" parts them and the woman has words of her own ("I'm a fool, but Una snores"). It runs from
  an "I" as far as a "you", "your", "she" or "her", and takes in the whole of "fool that I am". An
  apology or thanks still reaches the woman, and so does a kind word among the three before that
  "you" ("I love you"), or in a phrase that stands alone ("I'm here, my darling").
- In the leader's answer, "can't deny", "cannot deny" and "won't lie" are each a yes. Words that run
  up to a "?" with no pause are neither a yes nor a no, and nor are those that run on from a
  neighbor's name ("Una never sleeps").
- A question begins with a neighbor's name and a comma, names exactly one other neighbor, ends with
  "?", and isn't heard as a tale, praise or cruelty. "Morag's" and "O'Morag" are more than a name.

### Answers
- Those who are teased answer in the order that they were named. Until then, the leader can't name
  them even in praise. Praise is acknowledged at once.
- While the leader owes an answer, a pass or a question is refused with "Answer first", even if the
  question is also off the beat. Her confession of a fresh tale cheers everyone, and her denial
  annoys the witness.
- A diversion is two verses: a brush-off, and then a tease of someone else. A witness may challenge
  the denial of a harmless true tale. A round has at most two diversions and challenges.
- A neighbor may answer banter by owning up to a harmless tale of her own.
- Neighbors repeat hearsay by throwing back one word of it, only once, and never from a cruel verse.
- Neighbors start no new tease of someone who is flagging or wants a rest, even when they're asked
  or bear her a grudge. They leave the leader two rounds between teasings.
- Unless she spares her, the woman asked about another tells a tale that she saw and that hasn't
  come up (the one that the leader doesn't know, then a harmless one, then a sore one), or else
  repeats hearsay, or else has nothing to tell. Her reply counts as joining in, leaves her mood
  alone, comes even if the question finished the cloth, and isn't one of the round's two diversions
  and challenges.
- A tale has come up once its woman has been teased with it or has owned it, even if it was a guess
  that she denied. One inside a line that's heard as cruelty or praise doesn't count.
- A woman passes over her friend's sore tale even as hearsay of a thing that she never saw, and then
  sounds like one who knows nothing.

### Moods, grudges and the cloth
- A neighbor is put off by a tale that she has already answered or a tease before her rest, and
  waves it away. A cruel word hurts her, and so does a made-up tale if she's Ishbel. Praise does
  nothing within three rounds of the last.
- A sore tale outranks her want of rest. She's stung and may divert, or if she's merry she confesses
  it, which cheers everyone.
- The whole table loses heart if the leader repeats a line of her own, or passes twice within three
  rounds.
- Someone who has had enough can't be won back.
- A grudge starts with the sting, so it already steers the diversion that may be her answer. While
  she bears it her laughs do no work, she teases that woman if she can when she diverts or leads,
  and she tells that woman's sore tale first when asked.
- Praise of both women ends their grudges in both directions, even if they've had praise enough. The
  status lists each grudge, and a win with any standing names each pair who aren't speaking, once.
- The cloth takes 60 units of work: one for each verse, and one for each laugh.

### /who and /hint
- /who marks a tale that the leader didn't know only as "(heard from Morag)", for the first who
  told, vouched for or confessed it, who may be the woman herself.
- A hint may be a question or a peacemaking line. It repeats a line of the leader's only if she has
  sung every line that it could suggest.

### Bringing the song home
- Its singer is the neighbor whose last verse is the earliest. One who hasn't sung comes first, and
  among those the first in the status line. She's passed over if the line names her friend and has a
  key word of that friend's sore tale anywhere, however the line was heard.
- The line teases those whom it teased at first, but for its singer. Each answers in one verse,
  which sets nothing off: she confesses a deed that she has already owned, and otherwise denies it.
  Praise, a question or the leader's own name gets no reply. The closing words count all of these
  verses.
