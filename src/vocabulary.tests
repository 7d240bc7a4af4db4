// These tests run through the whole vocabulary, and ask what the table makes of each word.
import ./listen { Heard }

test "any kind word beside any word of a tale is praise, unless it's undone or beside a cruel one" {
  deed = each(Deed.all)
  for cue in cues(deed).words() {
    for kind in kind_words.words() {
      for line in ["{kind} Una, {cue}", "Una {cue} {kind}", "{kind}, Una {cue}"] {
        expect (line, listen.hear(line)) == (line, Heard { praised: [:una] })
      }

      expect listen.hear("Una {cue}, not {kind}").teases.map(tease => tease.deed) == [some(deed)]
      expect listen.hear("{kind} Una, {cue} hag").teases.map(tease => tease.is_cruel) == [true]
    }
  }
}
