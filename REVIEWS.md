# Reviews

## 2027-01-09, of commit 7abd1bf

### What I tried
All of it was on the built program.
- 1,000 games that follow the hints, from 5 to 40 beats. Each was won, and brought home once.
- 4,000 games of mixed teases, praise, questions, passes and hints. A separate script checked the
  refrain, the moods and grudges against the asides, the homecoming and the verse count. It found
  no fault. It didn't judge 11 games in which a singer was passed over after an opening tale.
- 4,000 games of scrambled names, accents, hyphens and unseen characters, with no panic. Also CR LF,
  broken UTF-8, the game piped into itself, and lines of up to 210,000 beats (under a second).
- About 120 words against a count by hand, and about 70 lines such as a player might write. All
  four bugs came from those lines.

Below, the refrain is `Hi ro`. "Following the hints" is /hint at every turn after the opening line,
and singing what it suggests.

### Bugs, worst first
**1. A woman is given words that were sung of someone else, and that can lose the game.**
NOTES.md says that each woman who is named gets her own part of the line.
- Seed 1: `Thump the cloth and pass it on`, `/pass`, `/pass`, and then in answer to Effie,
  `I'm a fool, but Una snores`. Mairi is the fool, so Una should be teased with snoring. Instead she
  sings "Fool? Wheesht! No, and shame on you", goes white and leaves, and the game is lost.
- Seed 7, opening with `Morag is kind. You hag, Una!` Morag should be praised and Una insulted, as
  they are by `Morag is kind. Una, you hag!` Instead both sing "Hag?", go white and are flagging.
  `Morag is a hag. Thank you, Una` insults both too.
- Seed 7: `Thump the cloth and pass it on`, `Morag, what of Una, then?`,
  `Morag snores. Bless you, Una`. Morag should be teased, and Una's grudge should stand, since only
  praise of both ends it. Instead both glow, and the grudge ends.
- Seed 7, opening with `I wrote love notes, Una snores`. Una should be teased with snoring. Instead
  she glows, and sings "Sing it louder, don't stop now".

**2. A woman brings home her friend's sore tale, against rule 7.**
Seed 218, where Effie's sore tale is the kiss. Open with `You stole a kiss, Effie, and hid a dram`,
and follow the hints. Morag should be passed over: NOTES.md says that she is "if the line teases her
friend and has a key word of that friend's sore tale, even beside a cruel word or another tale".
Instead Morag takes up the line and sings it at Effie, who has to answer.
`Who stole a kiss? Effie, and hid a dram` is brought home by Morag too.

**3. A plain confession is punished as a denial, and a plain denial is cheered.**
Seed 1: `Thump the cloth and pass it on`, `/pass`, `/pass`. Effie sings "Mairi bought five hats".
- `I did, I can't deny it` should cheer everyone, as `It's true, I can't deny it` does (NOTES.md:
  "The leader's confession of a fresh tale cheers everyone"). Instead "Effie saw it with her own
  eyes, and sniffs". So she does at `I did, don't tell my mother`, `I cannot deny it, girls` and
  `I won't lie, I did it, aye`.
- `True? No, never in my life` should annoy Effie. Instead "The table roars, and likes you the
  better for it".

**4. A piece of a hyphenated word is heard as a word that nobody sang.**
README.md says that a hyphen splits a beat, so it shouldn't change what the line means. Each of
these is an opening line.
- Seed 7, `Morag ate the hag-gis, O`. Morag should grin, as she does at `Morag ate the haggis, O`.
  Instead she sings "Hag? Oh! That's a wicked lie", goes white and is flagging.
- Seed 3, `Morag's always ti-red, O`, where the hyphen is the only way to give "tired" two beats.
  She should throw back the whole word, or none. Instead she sings "Red? Ach! Never you mind me".
  With seed 7, `to-mor-row` comes back as "Row?", and `dif-fe-rent` as "Rent?".

### For the owner to decide
These keep to README.md or NOTES.md, but a player could mind them.
- **Should a friend bring home a sore tale that was heard as praise?** With seed 7, opening with
  `Effie stole a kiss, bless her` and following the hints, Morag sings it. NOTES.md rules out only a
  tease, but /help says "Nobody sings her friend's sore tale."
- **Should a cruel first line be brought home?** Open with `Effie is a wicked hag`, and follow the
  hints. With seed 583 her friend Morag sings it, and the won song ends on "Hag? That's false, and
  hurtful too". With seed 1 Effie sings it of herself. This goes with the open question in NOTES.md.
- **Is Mairi owed an answer to her own first line?** With seed 7, `Mairi rode the goat to town`
  comes home from Una, and the song ends there. It reads as a tease that's never answered (rule 4).
- **One key word outweighs the sense of a line.** With seed 7, `Morag is nobody's fool`,
  `Morag isn't ugly or stupid` and `Morag is kind, but the cloth stinks` each insult her, and two
  insults can lose the game. `Sorry, but Una snores, O` and `Morag, what of Una, dear?` are praise.
  Nothing shows how a line will be heard before it's sung.
- **Addressing your answer to a neighbor accuses her.** At Effie's tease in bug 3,
  `Aye, I bought five hats, Ishbel` offends Ishbel as a made-up tale, and lowers her mood.
- **A miscounted word puts the song off the beat with no warning.** With seed 3,
  `Morag does karate, O` has seven syllables and sets a beat of six. An accepted line's count isn't
  shown word by word. "Farewell" is counted as three, and "abed", one of the game's own key words,
  as one.
