# Reviews

## 2027-01-09, of commit 7abd1bf

### What I tried
All of it was on the built program.
- 1,000 games that follow the hints, from 5 to 40 beats. Each was won, and brought home once.
- 4,000 games of mixed teases, praise, questions, passes and hints. A separate script checked the
  refrain, the moods and grudges against the asides, the homecoming and the verse count. It found
  no fault. It didn't judge 11 games in which a singer was passed over after an opening tale.
- 4,000 games of scrambled names, accents, hyphens and unseen characters, with no panic. Also CR LF,
  broken UTF-8, the game piped into itself, and lines of up to 210,000 beats (under a second).
- About 120 words against a count by hand, and about 70 lines such as a player might write. All
  four bugs came from those lines.

Below, the refrain is `Hi ro`. "Following the hints" is /hint at every turn after the opening line,
and singing what it suggests.

### Bugs, worst first
**1. A woman is given words that were sung of someone else, and that can lose the game.**
NOTES.md says that each woman who is named gets her own part of the line.
- Seed 1: `Thump the cloth and pass it on`, `/pass`, `/pass`, and then in answer to Effie,
  `I'm a fool, but Una snores`. Mairi is the fool, so Una should be teased with snoring. Instead she
  sings "Fool? Wheesht! No, and shame on you", goes white and leaves, and the game is lost.
- Seed 7, opening with `Morag is kind. You hag, Una!` Morag should be praised and Una insulted, as
  they are by `Morag is kind. Una, you hag!` Instead both sing "Hag?", go white and are flagging.
  `Morag is a hag. Thank you, Una` insults both too.
- Seed 7: `Thump the cloth and pass it on`, `Morag, what of Una, then?`,
  `Morag snores. Bless you, Una`. Morag should be teased, and Una's grudge should stand, since only
  praise of both ends it. Instead both glow, and the grudge ends.
- Seed 7, opening with `I wrote love notes, Una snores`. Una should be teased with snoring. Instead
  she glows, and sings "Sing it louder, don't stop now".

**2. A woman brings home her friend's sore tale, against rule 7.**
Seed 218, where Effie's sore tale is the kiss. Open with `You stole a kiss, Effie, and hid a dram`,
and follow the hints. Morag should be passed over: NOTES.md says that she is "if the line teases her
friend and has a key word of that friend's sore tale, even beside a cruel word or another tale".
Instead Morag takes up the line and sings it at Effie, who has to answer.
`Who stole a kiss? Effie, and hid a dram` is brought home by Morag too.

**3. A plain confession is punished as a denial, and a plain denial is cheered.**
Seed 1: `Thump the cloth and pass it on`, `/pass`, `/pass`. Effie sings "Mairi bought five hats".
- `I did, I can't deny it` should cheer everyone, as `It's true, I can't deny it` does (NOTES.md:
  "The leader's confession of a fresh tale cheers everyone"). Instead "Effie saw it with her own
  eyes, and sniffs". So she does at `I did, don't tell my mother`, `I cannot deny it, girls` and
  `I won't lie, I did it, aye`.
- `True? No, never in my life` should annoy Effie. Instead "The table roars, and likes you the
  better for it".

**4. A piece of a hyphenated word is heard as a word that nobody sang.**
README.md says that a hyphen splits a beat, so it shouldn't change what the line means. Each of
these is an opening line.
- Seed 7, `Morag ate the hag-gis, O`. Morag should grin, as she does at `Morag ate the haggis, O`.
  Instead she sings "Hag? Oh! That's a wicked lie", goes white and is flagging.
- Seed 3, `Morag's always ti-red, O`, where the hyphen is the only way to give "tired" two beats.
  She should throw back the whole word, or none. Instead she sings "Red? Ach! Never you mind me".
  With seed 7, `to-mor-row` comes back as "Row?", and `dif-fe-rent` as "Rent?".

### For the owner to decide
These keep to README.md or NOTES.md, but a player could mind them.
- **Should a friend bring home a sore tale that was heard as praise?** With seed 7, opening with
  `Effie stole a kiss, bless her` and following the hints, Morag sings it. NOTES.md rules out only a
  tease, but /help says "Nobody sings her friend's sore tale."
- **Should a cruel first line be brought home?** Open with `Effie is a wicked hag`, and follow the
  hints. With seed 583 her friend Morag sings it, and the won song ends on "Hag? That's false, and
  hurtful too". With seed 1 Effie sings it of herself. This goes with the open question in NOTES.md.
- **Is Mairi owed an answer to her own first line?** With seed 7, `Mairi rode the goat to town`
  comes home from Una, and the song ends there. It reads as a tease that's never answered (rule 4).
- **One key word outweighs the sense of a line.** With seed 7, `Morag is nobody's fool`,
  `Morag isn't ugly or stupid` and `Morag is kind, but the cloth stinks` each insult her, and two
  insults can lose the game. `Sorry, but Una snores, O` and `Morag, what of Una, dear?` are praise.
  Nothing shows how a line will be heard before it's sung.
- **Addressing your answer to a neighbor accuses her.** At Effie's tease in bug 3,
  `Aye, I bought five hats, Ishbel` offends Ishbel as a made-up tale, and lowers her mood.
- **A miscounted word puts the song off the beat with no warning.** With seed 3,
  `Morag does karate, O` has seven syllables and sets a beat of six. An accepted line's count isn't
  shown word by word. "Farewell" is counted as three, and "abed", one of the game's own key words,
  as one.

## 2027-01-09, a second review, of commit d26d92b
The code hasn't changed since the review above, so its four bugs stand. I looked where it didn't.

### What I tried
All of it was on the built program.
- 5,000 games of 5 to 12 beats, mixing hints with teases, praise, questions and passes. A separate
  script checked `/who` after every turn, who replies to a question and when she leaves a woman be,
  that no tale is told twice, and that a resting woman is spared. It found no fault in those, and no
  panic. It also watched how each hint and each tease of a resting woman was taken (bugs 4 and 6).
- 5,000 games that only follow the hints, and about 70,000 more in search of a hint that loses.
- Kind words beside a tale's key words, key words with an apostrophe, and banter sung twice.
- Bad arguments, the largest seed, a closed or unreadable input, a full output, and a real terminal
  with an arrow key and Ctrl-D. All were handled well.

As above, the refrain is `Hi ro`, and the first line that's given is the opening line.

### Bugs, worst first
**1. Praise is heard as a tease if it also has a word such as "love" or "cook", and that can lose
the game.** README.md says "A word such as *kind*, *bonnie* or *finest* makes it praise", and /help
says the same. Neither they nor NOTES.md makes an exception for tales. All of these are seed 7.
- `Effie is a hag, O`, and then, to make amends, `Bonnie Effie, my love`. She should glow, as she
  does at `Bonnie Effie, my dear`. Instead she sings "Love? That's a wicked lie", reddens at a sore
  point and leaves, and the game is lost.
- `Ishbel is a bonnie cook` should please her, as `Ishbel is the finest cook` does. Instead she
  "sits up very straight: that tale was made up", and her mood drops.
- `Thump the cloth and pass it on`, `Morag, what of Una, then?`, `Kind Morag, kind Una, love`. That
  praises both, and should end Una's grudge, as `Kind Morag, kind Una, dear` does. Instead Una is
  teased and is "fed up", and the grudge stands.

**2. A new piece of banter is punished as one that she has already answered.**
Seed 3: `Morag talks to hens, my girls`, and then `Morag counts her spoons, my girls`. The spoons
are new, so she should grin, as she does at `Morag counts her spoons, she does`. NOTES.md has her
put off only by "a tale that she has already answered". Instead "Morag sighs: she has answered that
one before", and her mood drops. `Morag talks to hens all day`, `Morag counts her spoons all day`,
`Morag winks at crabs all day` gets that sigh twice. Ending lines alike is usual in a work song.

**3. An apostrophe that drops a letter hides a key word, so praise hurts and rule 7 is broken.**
README.md and the game both offer the apostrophe as the way to drop a beat, so it shouldn't change
what the line means.
- Seed 7: `Effie is a hag, O`, and then `Effie is so gen'rous`. She should glow, as she does at
  `Effie is generous`. Instead she takes it as a tease and leaves, and the game is lost.
- Seed 7, `Effie kiss'd him on the shore` should sting, as `Effie kissed him on the shore` does.
  Instead she grins.
- Seed 682, where `/who` marks Effie's kiss as a sore point. Open with
  `Effie's been out kissin', O`, and follow the hints. Asked by the 8th hint, her friend Morag
  should pass over it, "even as hearsay". Instead she sings "Kissin? Effie, tell us more". With
  seed 237, Morag sings the whole line.

**4. A hint suggests banter that the woman has already answered, and can drive her from the table.**
The player has seen her answer it, and a hint shouldn't be a line that's sure to put her off while
other banter is unsung.
- Seed 258: open with `Thump the cloth and pass it`, and follow the hints. The 6th is
  `Now, Morag talks to hens`, and the 8th is `Morag talks to hens, O`, at which she sighs and her
  mood drops. With that opening it happens in 72 of seeds 1 to 1,000. I also saw it at 8 and 12
  beats, but not at 5 or 7.
- Seed 1, where H is one /hint and singing what it suggests: `Thump the cloth, my girls, O`, H,
  `Kirsty winks at crabs, O`, H, `Ishbel counts her spoons, O`, H, `/pass`, `/pass`, H,
  `Una talks to hens, O`, H, H, `Una talks to hens, O`, H, H. Una is "fed up", and the last hint is
  `Now, Una talks to hens`. She sighs and leaves, and the game is lost. This is rare: 3 of 30,000
  games of rough play.

**5. A yes or a no about a neighbor is taken for the leader's own, if it comes before the name.**
NOTES.md says that it's "neither a confession nor a denial". This is near bug 3 above, but here the
leader says nothing of herself. Seed 1: `Thump the cloth and pass it on`, `/pass`, `/pass`, and then:
- `Did Una not ride the goat?` should be no plea, as `Una did not ride the goat` isn't. Instead "The
  table roars, and likes you the better for it", and everyone is cheered.
- `No one snores like Una does` and `Never does Una get up` should be none either. Instead "Effie
  saw it with her own eyes, and sniffs".

**6. A woman who hasn't had her rest turns the song on someone else.**
Seed 3: `Effie talks to hens`, and then, while the status has her wanting a rest,
`Effie snored in kirk`, which is her sore tale. NOTES.md says that one who "hasn't had her rest,
waves it away and teases nobody". Instead she goes on to sing "Ishbel sank a boat". It's a small
thing, and it may be the note that should change.

### For the owner to decide
- **Should a merry woman who wants a rest welcome her sore tale?** NOTES.md has a rule for each, and
  they disagree here. With seed 7, `Effie hid a dram, my girls` and then
  `Effie stole a kiss, my girls` cheers the whole table, though the status has her wanting a rest.
- **Should defending a woman sting her?** With seed 7, `Effie never stole a kiss` is a tease with
  her sore tale. She sings "Kiss? That's false, and hurtful too", and is flagging. NOTES.md lets
  "never" undo only a kind or a cruel word.
- **Should the same banter please her twice?** With seed 7, `Morag talks to hens, O` and then
  `Oh, Morag talks to hens` gets two grins, after she answers the first by owning up to a tale. In
  bug 4, where she brushed the first off, the second gets a sigh.
- **More key words that outweigh the sense of a line.** With seed 7, `Ev'rybody loves Effie` stings
  her, `Ishbel's hating all this rain` gets "True enough, I bought five hats", and
  `Morag is kinder than Una` makes Una glow.
