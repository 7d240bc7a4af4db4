// Hears the leader's answer to a tease as a confession or a denial.
import ./village { neighbor_called }
import ./vocabulary
import ./wording { Phrase }

pub type Plea = confession | denial

// What a word, or a turn of speech of two words, says to a tease.
type Sign = yes | no | did | double_no | neither

// Her first yes or no decides. Returns none if she says neither.
pub fn hear(line: Str) -> Plea? {
  for phrase in wording.statements(line) {
    if decide(signs(without_talk_of_others(phrase))) is some(plea) { return plea }
  }

  none
}

// Drops what follows a neighbor's name or a "she", as far as the next "I".
//
// This isn't the inverse of self_talk.stet. There a line is about a neighbor until it says "I".
// Here it's an answer, so every phrase starts out as the leader's own, even a bare "Aye", and a
// "you" doesn't change that ("You lie").
fn without_talk_of_others(phrase: Phrase) -> List<Text> {
  var own = List<Text>(), is_own = true
  for word in phrase {
    if vocabulary.is_she(word) or neighbor_called(word) is not none { is_own = false }
    if vocabulary.is_i(word) { is_own = true }
    if is_own { own.push(word) }
  }

  own
}

fn signs(words: [Text]) -> List<Sign> {
  var found = List<Sign>(), rest = words
  while rest is [word, ..] {
    pair = if rest is [_, next, ..] { sign_of_pair(word, next) } else { none }
    found.push(pair else sign_of_word(word))
    rest = rest[if pair is none { 1 } else { 2 }..]
  }

  found
}

// "Can't deny" is a plain yes, even after a "did". "Not deny" isn't, as in "I did not deny it".
fn sign_of_pair(first: Str, second: Str) -> Sign? {
  if vocabulary.is_yes_idiom(first, second) { return :yes }
  if second == "deny" and vocabulary.is_no(first) { :double_no } else { none }
}

fn sign_of_word(word: Str) -> Sign {
  if word == "did" { return :did }
  if vocabulary.is_yes(word) { :yes } else if vocabulary.is_no(word) { :no } else { :neither }
}

fn decide(said: [Sign]) -> Plea? {
  first = try said.find_where(sign => sign is not :neither)
  match said[first..] {
    [:no, ..] => :denial
    [:did, :no | :double_no, ..] | [:did, _, :no | :double_no, ..] => :denial  // "I did not"
    else => :confession
  }
}
