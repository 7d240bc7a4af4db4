// These tests run through the whole vocabulary, and ask what the table makes of each word.
import ./listen { Heard }

test "any kind word beside any word of a tale is praise, unless it's undone or beside a cruel one" {
  deed = each(Deed.all)
  for cue in cues(deed).words() {
    for kind in kind_words.words() {
      for line in ["{kind} Una, {cue}", "Una {cue} {kind}", "{kind}, Una {cue}"] {
        expect (line, listen.hear(line)) == (line, Heard { praised: [:una] })
      }

      expect listen.hear("Una {cue}, not {kind}").teases.map(tease => tease.deed) == [some(deed)]
      expect listen.hear("{kind} Una, {cue} hag").teases.map(tease => tease.is_cruel) == [true]
    }
  }
}

test deed_cued_by {
  "dances"   => some(:dance)
  "danced"   => some(:dance)
  "dancing"  => some(:dance)
  "danceing" => some(:dance)
  "kisses"   => some(:kiss)
  "rowed"    => some(:boat)
  "hat's"    => some(:hat)
  "hated"    => none
  "hates"    => none
}

test "no word is a cue for two deeds" {
  deed = each(Deed.all)
  expect forms(cues(deed)).filter(cue => not is_cue(cue, deed)) == []
}

// Tries every regular ending on every listed word, and keeps those that the table knows.
pub fn every_key_word() -> List<Text> {
  others = "{kind_words} {cruel_words} {yes_words} {no_words} {not_words}"
  listed = Deed.all.map(deed => "{cues(deed)}") + [others]
  var found = List<Text>()
  for stem in listed.join(" ").words() {
    endings = if stem.ends_with("e") { "e es e's ed ing" } else { "s 's es ed ing" }
    found.push(stem)
    for ending in endings.words() { found.push("{stem.trim_suffix("e")}{ending}") }
  }

  found.filter(word => is_key_word(word))
}
