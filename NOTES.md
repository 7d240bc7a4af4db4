# Notes

## Open questions about the spec
- **What is a beat?** It could be a stress or a syllable. Here it's a syllable, which a player can
  count on her fingers and the program can show word by word.
- **May the player invent things?** "Singers reveal only what they know or have heard sung" binds
  the neighbors. The player may guess or lie. What she sings then counts as heard, and may come
  back around the table as hearsay.
- **Is counting by spelling good enough?** It still miscounts some of the player's words ("karate",
  "colonel"), and a neighbor who throws one back is then off the beat too. The alternatives are a
  pronouncing dictionary, or neighbors who throw back only words from a checked list.
- **What counts as an answer?** Any line of the leader's does, even one about the weather, and a
  neighbor may answer banter by owning up to a different tale. The alternative is to insist on a
  denial, a confession or a diversion, which would refuse honest answers that lack a key word.
- **Is every name a tease?** Here it is, unless it comes with praise. So the answer "Aye, I rode a
  goat, Ishbel" also accuses Ishbel of the goat. The alternative is to ignore a name that's only
  called out, but key words can't always tell that from "Who rode a goat? Ishbel".

## Rules that must always hold
1. Every verse, mine or a neighbor's, has as many beats as my opening line.
2. My refrain comes back after every verse, just as I gave it.
3. A neighbor sings only what she knows herself, or has heard sung earlier in this song.
4. Nobody, me included, is teased again before she has answered, and the song doesn't finish while
   anyone is still owed her answer.
5. I win only if the cloth is done and everyone is still willing.
6. A line that the table can't sing costs me nothing: I just try again.

## Other rules that a player would notice
- The opening line is the first verse, and may tease. It needs at least five beats, the fewest that
  hold a name and a tale. There's no upper limit: neighbors fill a long line with "hi ro".
- The refrain needn't match the beat. It needs a syllable, can't name a neighbor, and loses only
  the spaces around it.
- A verse can't have numerals, symbols such as "&" or an emoji, or letters from another alphabet.
  No line can have control characters. A line that begins with "/" is a command, and a blank one is
  ignored.
- A name is heard in any case and with any accents, split by hyphens ("Mo-rag"), or with an
  apostrophe for one inner letter ("Ishb'l"). The pieces of a longer word ("un-a-ware") aren't one.
- Each woman who is named, Mairi included, gets her own part of the line. Names with nothing said
  between them share one ("Morag and Una snore", "Morag snores, and Una too").
- "No", "not" or "never" undoes a kind or cruel word among the next two, unless a pause such as a
  comma comes first.
- Those who are teased answer in the order that they were named. Until then, the leader can't name
  them even in praise. Praise isn't a tease, and is acknowledged at once.
- A neighbor may answer banter by owning up to a harmless tale of her own. One who is weary of a
  tale, or hasn't had her rest, waves it away and teases nobody.
- A diversion is two verses: a brush-off, and then a tease of someone else. A witness may challenge
  the denial of a harmless true tale. A round has at most two diversions and challenges.
- Neighbors never make things up. They repeat hearsay by throwing back one word of it, only once,
  and never from a cruel verse.
- Neighbors start no new tease of someone who is flagging or wants a rest, and leave the leader two
  rounds between teasings.
- A neighbor is put off by a tale that she has already answered, a cruel word, or a tease before
  she's had her rest. Ishbel is also put off by a made-up tale. Praise does nothing within three
  rounds of the last.
- A sore tale that's sung of a merry woman is confessed, and cheers everyone.
- The leader's confession of a fresh tale cheers everyone, and her denial annoys the witness. Any
  other line of the right length also counts as her answer. A yes or a no about a neighbor ("Una
  never sleeps") is neither a confession nor a denial.
- The whole table loses heart if the leader repeats a line of her own, or passes twice within three
  rounds.
- A hint repeats a line of the leader's only if she has sung every line that it could suggest.
- The cloth takes 60 units of work: one for each verse, and one for each laugh.
- Someone who has had enough can't be won back, but the answers that are owed are sung before she
  leaves.
- Winning, losing, quitting and the end of the input all exit with 0.
