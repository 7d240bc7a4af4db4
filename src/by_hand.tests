// Counts and reads a verse without the program's own beat counter or listener, so that a slip in
// one of those can't agree with itself.
import ./deeds { Deed }
import ./village { Person }

// Every word that the neighbors, the hints or the tests' own player can sing, split into syllables
// by hand. Say a new word aloud before you add it, and don't ask the program.
const dictionary = """
  a ach ah all an and are as ask at ate aye baked barn be bed beg begged best bit black blamed bless
  blush boat boats bog bogs boots bought bread break breath burn burnt but buy by cake can care cat
  churn close cloth cock counts cows crabs crowed cups cut cuts danced dark dawn day dear dears deep
  did do does dog don't done drained dram ear eggs else end eyes false far fib find fish five fled
  for found friend friends from get ghost ghosts girl girls give glen go goat goats god goes gold
  good got grey gulls ha had hag half hand hands hard has hat hats have hay hear heard heart hearts
  hens her here here's hi hid his ho home hu hush i i'd i'll i've if in is it it's jar joy just keep
  keeps kind kirk kiss kissed knits know knows la laird laird's land lass last laugh lay lean leave
  leaves left lend let lie life lift like loch long look lost loud love make man may me mind missed
  moon more much my night nine no noon nose not notes now o och of oh old on one our out own pass
  peace peat peats pet pig pinched pipe place plain poached poor psalm push put rain ram ran read
  rent rest rhyme rhymes ri right ro rode round rowed sake sang sank save saw say sea seal seals
  searched see set shame share shawl she sheep shoes should shreds shy since sing slept smoked
  snored so sold spent spoils spoons sprat stole stone stop sung swam swear sweet tale tales talk
  talks tea tell tells than thanks that that's thatch the them then there there's these they think
  this thought through thump tide till times to toes tongue too took town true truth tune turn tut
  tweed twice two us voice wait wall want warm warmed was we'll we're we've wear well were wet whale
  what wheesht when while whole will winks with wool word worse would wrong wrote yes you you'll
  you're you've your

  a-cross af-ter a-gain a-ground a-light a-lone al-ways a-mong ar-gues a-round bak-ing bal-lad
  ban-nock ban-nocks beat-ing be-fore be-hind bet-ter bon-nie brav-est but-ter but-ter's com-ing
  cred-it curt-sies danc-ing de-clare de-ny dream-ing ef-fie el-der's el-se's emp-ty e-nough e-ven
  fair-est fa-ther's fer-ry-man fid-dler fin-est fish-ing flow-er for-give for-got glas-gow
  good-night gran-ny's heav-y her-ring hon-ey hurt-ful hus-band's in-com-pre-hen-si-bil-i-ty in-deed
  ish-bel is-land is-n't kind-est kind-ly kir-sty kiss-es land-ed let-ters lis-ten lob-ster loud-er
  mai-ri mar-ket mo-rag mor-sel my-self nev-er noth-ing oth-er oth-ers peo-ple's pit-y's poach-ing
  por-ridge preach-er py-ja-mas re-fused rich-er sail-or salm-on ser-e-nad-ed ser-mon shear-ing
  sleep-ing smok-ing smug-gled snor-ing some-one some-thing stock-ings sug-ar sug-ars sun-day
  sun-shine sun-wise sweet-est thin-ner trou-bles tum-bled twen-ty u-na un-til wed-ding whis-ky
  whis-tles wick-ed wom-an
  """

const syllables: Map<Text, Int> =
  Map.of(dictionary.words().list(), entry => (entry.replace("-", ""), entry.count("-") + 1))

const punctuation = ascii_set(" ,:?!")

pub fn words(line: Str) -> List<Text> {
  line.lower_ascii().split_in(punctuation).filter(word => word != "").map(word => "{word}")
}

pub fn beats(line: Str) -> Int {
  words(line).sum(word => syllables.get(word) else panic("count '{word}' by hand, and add it"))
}

expect beats("Morag, that's a fib: you kissed the ferryman!") == 11

pub type Gist =
  | tease
  | praise
  | question
  | confession
  | denial
  | brush_off
  | mercy
  | no_news
  | small_talk

// What a verse says to someone who only hears it. Its echo is a word that's thrown back at its
// start, as in "Herring? Not I".
pub data Reading {
  gist: Gist,
  named: List<Person> = [],
  deeds: List<Deed> = [],
  echo: Text? = none,
}

// The words that give a deed away.
table signs(deed: Deed) -> Str {
  :kiss    => "kiss, kissed"
  :whisky  => "dram, whisky"
  :snore   => "snored"
  :bannock => "burnt, bannock"
  :bog     => "bog"
  :seal    => "seal, seals"
  :salmon  => "poached, salmon"
  :dance   => "danced"
  :ghost   => "ghost, ghosts"
  :hat     => "hat, hats"
  :bed     => "slept, in bed"
  :peat    => "peat, peats"
  :goat    => "goat"
  :letter  => "wrote"
  :pipe    => "pipe"
  :cake    => "cake"
  :boat    => "boat"
  :tea     => "her tea, my tea, your tea, tea leaves, of tea"
}

const praises =
  "bless, kind, a dear, joy, gold, kindest, sweetest, finest, bonnie, bravest, fairest"

const denials = """
  not i, not a, not on, not so, never me, never in, wrong girl, was someone else, dreaming, at home,
  if that is true, shame, lie, false, no and, isn't true
  """

const brush_offs = """
  hush, mind, let me be, look, better, richer, fishing, sprat, enough, not again, not me again,
  someone else, someone else's, peace, others, but me, thinner
  """

// These answer flattery, though they sound like brush-offs.
const modesties = "sweet enough, go sing"

pub fn read(singer: Person, verse: Str) -> Reading {
  (front, back) = verse.cut('?')
  has_echo = back is not none and words(front).size == 1
  echo: Text? = if has_echo { front.lower_ascii() } else { none }
  said = words(verse)[if has_echo { 1 } else { 0 }..]
  spaced = " {said.join(" ")} "

  var named = List<Person>()
  for word in said {
    if Person.from_name(word) is some(person) and person != singer { named.push_unique(person) }
  }

  deeds = Deed.all.filter(deed => has_any(spaced, signs(deed)))
  gist: Gist = if not named.is_empty() {
    is_asked = named.size == 2 and verse.starts_with("{named[0].called},") and verse.ends_with("?")
    if has_any(spaced, praises) {
      :praise
    } else if is_asked and deeds.is_empty() {
      :question
    } else {
      :tease
    }
  } else if not deeds.is_empty() and said.has("i") {
    :confession
  } else if has_any(spaced, "leave her be") {
    :mercy
  } else if has_any(spaced, "nothing to tell, nothing at all to tell") {
    :no_news
  } else if has_any(spaced, denials) {
    :denial
  } else if has_any(spaced, brush_offs) and not has_any(spaced, modesties) {
    :brush_off
  } else {
    :small_talk
  }

  Reading { gist, named, deeds, echo }
}

// Whether a tease says that its singer was there, as a challenge does.
pub fn is_testimony(verse: Str) -> Bool {
  has_any(" {words(verse).join(" ")} ", "i was there, behind the wall, saw you, fib")
}

fn has_any(spaced: Str, phrases: Str) -> Bool {
  phrases.split(',').any(phrase => spaced.contains(" {phrase.trim()} "))
}

expect read(:una, "Goats? Not a bit") == Reading { gist: :denial, echo: "goats" }
expect read(:una, "Effie rode a goat") == Reading { gist: :tease, named: [:effie], deeds: [:goat] }
