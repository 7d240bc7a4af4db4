// The words that the table understands. Each list is of lower-case words, split by spaces.
import ./deeds { Deed }

// The words that bring a deed to mind. Their regular endings are understood too.
table cues(deed: Deed) -> Str {
  :kiss    => "kiss ferryman sweetheart lover love court flirt cuddle lad beau"
  :whisky  => "whisky whiskey dram drink drank drunk tipsy tipple bottle jar churn"
  :snore   => "snore kirk church sermon psalm preacher"
  :bannock => "bannock bake burnt bread scone cook oven"
  :bog     => "bog mud muddy ditch tumble stocking"
  :seal    => "seal serenade selkie"
  :salmon  => "salmon poach fish laird trout smuggle"
  :dance   => "dance reel jig ceilidh fiddler"
  :ghost   => "ghost ram haunt"
  :hat     => "hat bonnet ribbon rent"
  :bed     => "bed abed sleep slept asleep noon"
  :peat    => "peat pinch"
  :goat    => "goat"
  :letter  => "letter wrote write sailor note"
  :pipe    => "pipe smoke tobacco"
  :cake    => "cake pudding"
  :boat    => "boat sank sink sunk row aground"
  :tea     => "tea teacup fortune"
}

pub fn is_cue(word: Str, deed: Deed) -> Bool { has_form(cues(deed), word) }

const cruel_words =
  "ugly stupid hag witch fool idiot stink stank filthy liar slut whore bitch useless"

pub fn is_cruel(word: Str) -> Bool { has_form(cruel_words, word) }

const kind_words = """
  kind kinder kindly kindness bonnie bonny fair fairer sweet sweeter sweetly lovely dear darling
  gentle clever wise wisest fine finer brave bravest strong strongest good best friend beautiful
  beauty pretty handsome bright warm gold golden treasure jewel angel grace graceful generous
  steady nimble skilful skillful queen star joy pride praise wonderful great smile smiles
  finest fairest kindest sweetest bonniest loveliest dearest bless sorry forgive thank thanks
  """

pub fn is_kind(word: Str) -> Bool { has_word(kind_words, word) }

// These kind words are meant for someone else, even after an "I".
pub fn is_courtesy(word: Str) -> Bool { has_word("sorry forgive thank thanks", word) }

// Each of these two takes in contractions, such as "I'm" and "you're".
pub fn is_i(word: Str) -> Bool { word.cut('\'').0 == "i" }

pub fn is_you_or_she(word: Str) -> Bool {
  has_word("you your ye thee thou thy she her", word.cut('\'').0)
}

const yes_words = "aye ay yes true did confess admit guilty"
const yes_idioms: List<(Str, Str)> = [("can't", "deny"), ("cannot", "deny"), ("won't", "lie")]
const no_words = "nay lie lies false deny"
const not_words = "no not never ne'er"

pub fn is_yes(word: Str) -> Bool { has_word(yes_words, word) }

pub fn is_yes_idiom(first: Str, second: Str) -> Bool { yes_idioms.has((first, second)) }

pub fn is_no(word: Str) -> Bool { is_not(word) or has_word(no_words, word) }

pub fn is_not(word: Str) -> Bool { has_word(not_words, word) or word.ends_with("n't") }

pub fn is_but(word: Str) -> Bool { has_word("but while though", word) }

// Whether a word makes more than banter of a remark.
pub fn sets_tone(word: Str) -> Bool {
  is_cruel(word) or is_kind(word) or Deed.all.any(deed => is_cue(word, deed))
}

pub fn is_key_word(word: Str) -> Bool { sets_tone(word) or is_yes(word) or is_no(word) }

// Returns the key word that this spells. It may have an apostrophe for one inner letter, and for
// the "g" of "-ing".
pub fn in_full(spelling: Str) -> Text? { full_spellings.get(spelling) }

// These only look like key words with a letter dropped, such as "seals" and "peats".
const everyday_words = "sea's sun's sin's pea's burn's coo's boa's lair's fiddle's bea's stan's"

const full_spellings: Map<Text, Text> = by_spelling(key_words())

// Where two words shorten alike, the later wins, so "ha's" is "hats" and not "hags".
fn by_spelling(words: [Text]) -> Map<Text, Text> {
  var spellings = Map<Text, Text>()
  for word in words {
    for short in elisions(word) { spellings[short] = word }
    if word.ends_with("ing") {
      clipped = word[..word.size - 1]
      for short in elisions(clipped) + [clipped] { spellings["{short}'"] = word }
    }
  }

  for word in words { spellings[word] = word }
  for word in everyday_words.words() { _ = spellings.swap_remove(word) }
  spellings
}

// Returns the word with an apostrophe for each of its inner letters in turn.
fn elisions(word: Str) -> List<Text> {
  var spellings = List<Text>()
  for at in 1..word.size - 1 { spellings.push("{word[..at]}'{word[at + 1..]}") }
  spellings
}

fn key_words() -> List<Text> {
  forms(cruel_words)
    + "{kind_words} {yes_words} {no_words} {not_words}".words().map(word => "{word}")
    + yes_idioms.map(((first, _)) => "{first}")
    + Deed.all.flat_map(deed => forms(cues(deed)))
}

fn forms(list: Str) -> List<Text> {
  list.words().list().flat_map(stem => {
    front = stem.trim_suffix("e")
    guesses: List<Text> = [stem, "{stem}s", "{stem}'s", "{front}es", "{front}ed", "{front}ing"]
    guesses.filter(word => is_form_of(word, stem))
  })
}

// Words that would be no use to throw back as a question.
const small_words = """
  the and but for with from into onto over under she her hers herself his him you your yours they
  them their our has had have was were are been does did will would can could should that this
  these those there here then than when where what who why how all any some too very just only now
  out off down again ever always yet got goes went say says said tell told know knows saw seen
  about like one not never nay aye yes well while though
  """

pub fn is_small(word: Str) -> Bool {
  word.size < 3 or word.has('\'') or has_word(small_words, word)
}

fn has_word(list: Str, word: Str) -> Bool { list.words().any(listed => listed == word) }

fn has_form(list: Str, word: Str) -> Bool { list.words().any(stem => is_form_of(word, stem)) }

fn is_form_of(word: Str, stem: Str) -> Bool {
  if word.strip_suffix("ing") is some(front) and front == stem.trim_suffix("e") { return true }
  ending = word.strip_prefix(stem) else return false
  match ending {
    "" | "s" | "'s" => true
    "d" => stem.ends_with("e")
    "es" => stem.ends_with("s") or stem.ends_with("h")
    "ed" | "ing" => stem.size > 3 or stem.ends_with("w")  // "Hated" isn't a form of "hat".
    else => false
  }
}
