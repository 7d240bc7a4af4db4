// The last verses of a song that's won.
part of session

// Ends a song that's won, by having a neighbor give the leader her opening line back.
pub fn Session.bring_home(edit self) {
  proved require @outcome() is some(:done)

  // The next verse is the opening line, and all that follows it is the answers that it's owed.
  claim @song.verses.get((old @song).verses.size) is some(verse)
    and song.gives_back(verse, (old @song).verses[0])
    and @song.verses.size == (old @song).verses.size + 1 + verse.teases.size

  // It can't cost the leader her win, leave an answer owed, or change how anyone feels.
  claim if @outcome() returns outcome { outcome is some(:done) }
  claim @song.waiting.is_empty() and @grudges == old @grudges
  claim every at, mood in @moods { mood.will == (old @moods)[at].will }

  singers.sing_reprise(edit @song)
  verse = @song.verses[@song.verses.size - 1]
  spec reprise = verse
  @events.extend([:took_up(verse.singer), :sang(verse)])

  // Anyone whom it teases is owed her answer, but the song is won and her mood stays as it is.
  while @song.due() is some(tease) {
    invariant @song.verses.size + @song.waiting.size
      == (old @song).verses.size + 1 + reprise.teases.size
    decreases @song.waiting.size

    @sing(tease.gossip.about, singers.last_answer(@song, tease.gossip))
  }
}
