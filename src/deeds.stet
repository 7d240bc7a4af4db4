// The things that a woman of the village might have done, and the words for them.

// The topic is one word that says no more than any of the deed's versions does.
pub table Deed | topic: Str {
  kiss         | "kisses"
  whisky       | "whisky"
  snore        | "snoring"
  bannock      | "baking"
  bog          | "bogs"
  seal         | "seals"
  salmon       | "poaching"
  dance        | "dancing"
  ghost        | "ghosts"
  hat          | "hats"
  bed          | "sleeping"
  peat         | "peats"
  goat         | "goats"
  letter       | "letters"
  pipe         | "smoking"
  cake         | "cake"
  boat         | "boats"
  tea          | "tea"
}

// Returns the ways to sing a deed, shortest first. They're in the past tense, so they can follow
// "I" as well as a name. Each begins and ends on a stress, so that it scans beside other words.
pub fn Deed.versions(self) -> List<Str> { versions_by_line(self).lines() }

// Returns the deed told in full.
pub fn Deed.story(self) -> Str { @versions().last() else panic("every deed has a version") }

fn versions_by_line(deed: Deed) -> Str {
  match deed {
    :kiss => """
      stole a kiss
      kissed the ferryman
      kissed the ferryman goodnight
      kissed the ferryman and missed the tide
      """
    :whisky => """
      hid a dram
      hid a whisky jar
      hid her whisky in the churn
      hid a jar of whisky in the churn
      """
    :snore => """
      snored in kirk
      snored right through the psalm
      snored the Sunday sermon through
      snored so loud the preacher lost his place
      """
    :bannock => """
      burnt the bread
      burnt her bannocks black
      baked a bannock hard as stone
      baked a bannock even gulls refused
      """
    :bog => """
      swam the bog
      tumbled in the bog
      left her stockings in the bog
      tumbled in the bog in Sunday best
      """
    :seal => """
      sang to seals
      serenaded seals
      sang a ballad to a seal
      sang so long the seals put out to sea
      """
    :salmon => """
      poached a fish
      poached the laird's best fish
      poached a salmon from the laird
      smuggled home a salmon in her shawl
      """
    :dance => """
      danced till dawn
      danced her shoes to shreds
      danced until the cock had crowed
      danced until the fiddler begged for rest
      """
    :ghost => """
      fled a ghost
      thought the ram a ghost
      took the old ram for a ghost
      ran from ghosts and found that they were sheep
      """
    :hat => """
      bought five hats
      spent the rent on hats
      sold the hens to buy a hat
      sold the hens to buy a Glasgow hat
      """
    :bed => """
      slept till noon
      lay in bed till noon
      slept till noon on shearing day
      lay in bed while others cut the hay
      """
    :peat => """
      pinched a peat
      pinched the elder's peats
      pinched the elder's peats by night
      warmed her toes on other people's peats
      """
    :goat => """
      rode a goat
      rode the goat to town
      rode the goat on market day
      rode the goat and landed in the burn
      """
    :letter => """
      wrote love notes
      wrote a sailor rhymes
      wrote a sailor twenty times
      wrote a sailor letters all in rhyme
      """
    :pipe => """
      smoked a pipe
      smoked her granny's pipe
      smoked a pipe behind the barn
      smoked a pipe and set the hay alight
      """
    :cake => """
      ate the cake
      ate the wedding cake
      ate the wedding cake alone
      ate the wedding cake and blamed the dog
      """
    :boat => """
      sank a boat
      sank her father's boat
      rowed her father's boat aground
      sank her father's boat and blamed a whale
      """
    :tea => """
      read her tea
      read the tea leaves twice
      searched the tea leaves for a man
      drained nine cups of tea to find a man
      """
  }
}

// Makes a version fit to follow "I" or "you", given "my" or "your".
pub fn with_possessive(version: Str, possessive: Str) -> Text {
  version.replace(" her ", " {possessive} ")
}
