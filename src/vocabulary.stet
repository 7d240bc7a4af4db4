// The words that the table understands. Each list is of lower-case words, split by spaces.
import ./deeds { Deed }
import ./village { Person }

// The words that bring a deed to mind. Their regular endings are understood too.
table cues(deed: Deed) -> Str {
  :kiss    => "kiss ferryman sweetheart lover love court flirt cuddle lad beau"
  :whisky  => "whisky whiskey dram drink drank drunk tipsy tipple bottle jar churn"
  :snore   => "snore kirk church sermon psalm preacher"
  :bannock => "bannock bake burnt bread scone cook oven"
  :bog     => "bog mud muddy ditch tumble stocking"
  :seal    => "seal serenade selkie"
  :salmon  => "salmon poach fish laird trout smuggle"
  :dance   => "dance reel jig ceilidh fiddler"
  :ghost   => "ghost ram haunt"
  :hat     => "hat bonnet ribbon rent"
  :bed     => "bed abed sleep slept asleep noon"
  :peat    => "peat pinch"
  :goat    => "goat"
  :letter  => "letter wrote write sailor note"
  :pipe    => "pipe smoke tobacco"
  :cake    => "cake pudding"
  :boat    => "boat sank sink sunk row aground"
  :tea     => "tea teacup fortune"
}

const deed_by_cue: Map<Text, Deed> =
  Map.of_pairs(Deed.all.flat_map(deed => forms(cues(deed)).map(cue => (cue, deed))))

// No word is a cue for two deeds.
pub fn deed_cued_by(word: Str) -> Deed? { deed_by_cue.get(word) }

pub fn is_cue(word: Str, deed: Deed) -> Bool { deed_cued_by(word) == deed }

const cruel_words =
  "ugly stupid hag witch fool idiot stink stank filthy liar slut whore bitch useless"

const cruel_set: Set<Text> = Set.of(forms(cruel_words))

pub fn is_cruel(word: Str) -> Bool { cruel_set.has(word) }

const kind_words = """
  kind kinder kindly kindness bonnie bonny fair fairer sweet sweeter sweetly lovely dear darling
  gentle clever wise wisest fine finer brave bravest strong strongest good best friend beautiful
  beauty pretty handsome bright warm gold golden treasure jewel angel grace graceful generous
  steady nimble skilful skillful queen star joy pride praise wonderful great smile smiles
  finest fairest kindest sweetest bonniest loveliest dearest bless sorry forgive thank thanks
  """

const kind_set: Set<Text> = Set.of(listed(kind_words))

pub fn is_kind(word: Str) -> Bool { kind_set.has(word) }

// These kind words are meant for someone else, even after an "I".
pub fn is_courtesy(word: Str) -> Bool { has_word("sorry forgive thank thanks", word) }

// The pronouns take in their contractions, such as "I'm" and "you're".
fn uncontracted(word: Str) -> Str { word.cut('\'').0 }

pub fn is_i(word: Str) -> Bool { uncontracted(word) == "i" }
pub fn is_she(word: Str) -> Bool { uncontracted(word) == "she" }

pub fn is_you_or_she(word: Str) -> Bool {
  has_word("you your ye thee thou thy she her", uncontracted(word))
}

const yes_words = "aye ay yes true did confess admit guilty"
pub const yes_idioms: List<(Str, Str)> = [("can't", "deny"), ("cannot", "deny"), ("won't", "lie")]
const no_words = "nay lie lies false deny"
const not_words = "no not never ne'er"

pub fn is_yes(word: Str) -> Bool { has_word(yes_words, word) }

pub fn is_yes_idiom(first: Str, second: Str) -> Bool { yes_idioms.has((first, second)) }

pub fn is_no(word: Str) -> Bool { is_not(word) or has_word(no_words, word) }

pub fn is_not(word: Str) -> Bool { has_word(not_words, word) or word.ends_with("n't") }

pub fn is_but(word: Str) -> Bool { has_word("but while though", word) }
pub fn is_link(word: Str) -> Bool { word == "and" or is_but(word) }

// Whether a word makes more than banter of a remark.
pub fn sets_tone(word: Str) -> Bool { is_cruel(word) or is_kind(word) or deed_by_cue.has(word) }

// The words that set a tone, or say yes or no.
pub const key_words: Set<Text> = Set.of(
  deed_by_cue.keys() + cruel_set.keys() + listed("{kind_words} {yes_words} {no_words} {not_words}")
)

pub fn is_key_word(word: Str) -> Bool { key_words.has(word) }

// Words that would be no use to throw back as a question.
const small_words = """
  the and but for with from into onto over under she her hers herself his him you your yours they
  them their our has had have was were are been does did will would can could should that this
  these those there here then than when where what who why how all any some too very just only now
  out off down again ever always yet got goes went say says said tell told know knows saw seen
  about like one not never nay aye yes well while though
  """

const small_set: Set<Text> = Set.of(listed(small_words))

pub fn is_name(word: Str) -> Bool { Person.from_name(word) is not none }

// Whether a word could be thrown back as a question, as in "Herring? Not I".
pub fn can_be_echoed(word: Str) -> Bool {
  word.size >= 3 and not word.has('\'') and not small_set.has(word) and not is_name(word)
}

// Whether a word can be what the table hears of a woman. Even "lad's" can, though it has no echo.
pub fn is_descriptive(word: Str) -> Bool { can_be_echoed(word) or sets_tone(word) }

fn has_word(list: Str, word: Str) -> Bool { list.words().has(word) }

fn listed(list: Str) -> List<Text> { list.words().map(word => "{word}") }

// Returns each listed word, bare and with each regular ending.
pub fn forms(list: Str) -> List<Text> {
  var found = List<Text>()
  for stem in list.words() {
    found.extend([stem, "{stem}s", "{stem}'s", "{stem.trim_suffix("e")}ing"])
    if stem.ends_with("e") { found.push("{stem}d") }
    if stem.ends_with("s") or stem.ends_with("h") { found.push("{stem}es") }

    // "Hated" isn't a form of "hat". A misspelling such as "danceing" is understood.
    if stem.size > 3 or stem.ends_with("w") { found.extend(["{stem}ed", "{stem}ing"]) }
  }

  found
}
