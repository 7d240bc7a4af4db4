# Notes

## Rules that must always hold
1. Every verse, mine or a neighbor's, has as many beats as my opening line.
2. My refrain comes back after every verse, just as I gave it.
3. A neighbor sings only what she knows herself, or has heard sung earlier in this song. That
   goes for her reply to a question too.
4. Nobody, me included, is teased again before she has answered, and the song doesn't finish while
   anyone is still owed her answer.
5. I win only if the cloth is done and everyone is still willing.
6. A line that the table can't sing costs me nothing: I just try again.
7. No neighbor sings her friend's sore tale, even when she brings my first line home.
8. /who shows only true tales that I knew or have heard sung.
9. A tale, worded as /who or /hint gives it, is heard as that tale.
10. An apostrophe for one inner letter of a rightly spelled key word, or for the "g" of "-ing",
    keeps that word's meaning, with two exceptions. An everyday word such as "sea's" has no letter
    dropped. And where "hat" and "hag" shorten alike, "hat" is heard, so "ha's" is "hats".

## Other rules that a player would notice
- The opening line is the first verse, and may tease or ask. It needs at least five beats, the
  fewest that hold a name and a tale. There's no upper limit: neighbors fill a long line with
  "hi ro".
- The refrain needn't match the beat. It needs a syllable, can't name a neighbor, and loses only
  the spaces around it.
- A verse can't have numerals, symbols such as "&" or an emoji, or letters from another alphabet.
  No line can have control characters. A line that begins with "/" is a command, and a blank one is
  ignored.
- A name is heard in any case and with any accents, split by hyphens ("Mo-rag"), or with an
  apostrophe for one inner letter ("Ishb'l"). The pieces of a longer word ("un-a-ware") aren't one.
- A key word that was shortened by an apostrophe is thrown back in full ("Kissing?").
- Each woman who is named, Mairi included, gets her own part of the line. Names with nothing said
  between them share one ("Morag and Una snore", "Morag snores, and Una too"), even across
  sentences ("Morag snores. Una too").
- What the leader first says of herself runs from an "I" as far as a "you", "your", "she" or "her",
  or else to the phrase with the woman's name. It takes in the whole of a phrase such as "fool that
  I am". A kind word still reaches the woman if it's among the three before that "you" ("I know how
  kind you are"), or in a phrase that stands alone after a pause ("I'm here, my darling").
- "No", "not" or "never" undoes a kind or cruel word among the next two, unless a pause such as a
  comma comes first.
- Those who are teased answer in the order that they were named. Until then, the leader can't name
  them even in praise. Praise isn't a tease, and is acknowledged at once.
- A neighbor may answer banter by owning up to a harmless tale of her own. One who is weary of a
  tale, or hasn't had her rest, waves it away and teases nobody.
- A sore tale outranks a woman's want of rest: she's stung and may divert, or confesses if she's
  merry.
- A diversion is two verses: a brush-off, and then a tease of someone else. A witness may challenge
  the denial of a harmless true tale. A round has at most two diversions and challenges.
- Neighbors never make things up. They repeat hearsay by throwing back one word of it, only once,
  and never from a cruel verse.
- Neighbors start no new tease of someone who is flagging or wants a rest, and leave the leader two
  rounds between teasings.
- A neighbor is put off by a tale that she has already answered, a cruel word, or a tease before
  she's had her rest. Ishbel is also put off by a made-up tale. Praise does nothing within three
  rounds of the last.
- A sore tale that's sung of a merry woman is confessed, and cheers everyone.
- The leader's confession of a fresh tale cheers everyone, and her denial annoys the witness. Any
  other line of the right length also counts as her answer. A yes or a no about a neighbor ("Una
  never sleeps") is neither a confession nor a denial.
- The whole table loses heart if the leader repeats a line of her own, or passes twice within three
  rounds.
- A question begins with a neighbor's name and a comma, names exactly one other neighbor, ends with
  "?", and isn't heard as a tale, praise or cruelty. It teases nobody. The name may be spelled in
  any way that's heard, but "Morag's" and "O'Morag" are more than a name.
- While the leader owes an answer, a question is refused with "Answer first", even if it's also off
  the beat. Asking in the same words twice is a repeated line like any other.
- The woman asked replies at once, even if the question finished the cloth. That counts as joining
  in, leaves her mood alone, and isn't one of the round's two diversions and challenges.
- She leaves a woman be who is flagging or wants a rest, grudge or no grudge. Otherwise she tells a
  tale that she saw and that hasn't come up (the one that the leader doesn't know, then a harmless
  one, then a sore one), or else repeats hearsay, or else has nothing to tell.
- A tale has come up once its woman has been teased with it or has owned it, even if it was a guess
  that she denied. One inside a line that's heard as cruelty or praise doesn't count.
- Morag and Effie are friends, and so are Kirsty and Una. A woman passes over her friend's sore
  tale, even as hearsay of a thing that she never saw, and then sounds like one who knows nothing.
- A woman who is stung by a neighbor's telling bears her a grudge from that moment, so it already
  steers the diversion that may be her answer. The leader's teases start none.
- While she bears it her laughs do no work, she teases that woman if she can when she diverts or
  leads, and she tells that woman's sore tale first when asked. The table's laugh at the leader's
  confession still counts.
- Only a line that praises both women ends a grudge, in both directions, and even if they've had
  praise enough. A win with a grudge standing names each pair who aren't speaking, once.
- /who lists a tale that the leader didn't know once a neighbor tells, vouches for or confesses it.
  Its only mark is "(heard from Morag)", for the first who did, who may be the woman herself.
- A hint may be a question or a peacemaking line, and goes only by what the leader knows and sees.
- A hint repeats a line of the leader's only if she has sung every line that it could suggest.
- The cloth takes 60 units of work: one for each verse, and one for each laugh.
- A song that's won is brought home, once, and no other song is: a neighbor sings the opening line
  again, word for word. The closing words count that verse, and it changes no mood or grudge.
- Its singer is the one whose last verse is the earliest. One who hasn't sung comes first, and among
  those the first in the status line. She's passed over if the line names her friend and has a key
  word of that friend's sore tale anywhere, however the line was heard.
- The line that's brought home teases those whom it teased at first, but for its singer. Each
  answers in one verse, which is counted too, changes no mood and sets nothing off. She confesses a
  deed that she has already owned, and otherwise denies it. Praise or a question in the line gets
  no reply, and the leader's words about herself are no tease of her.
- Someone who has had enough can't be won back, but the answers that are owed are sung before she
  leaves.
- Winning, losing, quitting and the end of the input all exit with 0.
