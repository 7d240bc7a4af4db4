// The neighbors' phrase book. It puts what a singer means into words, at any length of line.
//
// So that the pieces scan when they're joined, a phrase that leads up to a name or a deed ends on
// a weak beat, and one that trails after starts on a weak beat.
import random
import unicode
import ./deeds { Deed, with_possessive }
import ./meter { Drafts }
import ./song { Gossip, Meaning, Question }
import ./village { Person }

// The shortest line that holds a name and a deed.
pub const min_beats = 5

// `lyrics` is the song so far, whose phrases are avoided where there's a choice.
pub fn words_for(meaning: Meaning, beats: Int, lyrics: Str, edit rng: random.Rng) -> Text {
  require beats >= min_beats

  drafts(meaning, Drafts(beats, lyrics)).finish(edit rng)
    else panic("every meaning has a wording of five beats or fewer")
}

// Kind lines about someone, for the leader to borrow.
pub fn praise_drafts(person: Person, line: Drafts) -> Drafts {
  line.ornament(["Oh, ", "Now, ", "Our own ", "I'll say that "])
    .then(["{person.called} "])
    .then([
      "is so kind",
      "is a dear",
      "is our joy",
      "has a heart of gold",
      "has the kindest heart",
      "has the sweetest voice",
      "has the finest hands",
      "is as bonnie as the May",
      "is the bravest of us all",
      "is the fairest flower of the glen",
    ])
    .ornament([", my girls", ", and that's the truth", ", as all the island knows"])
}

// Kind lines about two women at once, for the leader to borrow. They have no ornaments, which the
// table could hear as banter about the second woman.
pub fn peace_drafts(first: Person, second: Person, line: Drafts) -> Drafts {
  (one, other) = (first.called, second.called)
  phrases: List<Text> = [
    "Bless {one}, {other}",
    "Bless {one} and {other}",
    "{one} and {other} are kind",
    "Bonnie {one}, bonnie {other}",
    "{one} and {other} have hearts of gold",
    "{one} and {other} are the finest of us all",
  ]
  line.then(phrases.map(phrase => phrase[..]))
}

// Harmless nonsense about someone, for the leader to borrow.
pub fn banter_drafts(person: Person, line: Drafts) -> Drafts {
  line.ornament(["Oh, ", "Now, ", "They say that ", "Would you credit? "])
    .then(["{person.called} "])
    .then([
      "talks to hens",
      "winks at crabs",
      "counts her spoons",
      "argues with the moon",
      "curtsies to the cows",
      "whistles through her nose",
      "sugars all her eggs",
      "keeps a lobster for a pet",
      "knits pyjamas for the cat",
      "tells her troubles to the pig",
      "goes to market in her husband's boots",
    ])
    .ornament([", she does", ", and always has"])
}

// Ways to put a question, for the leader to borrow.
pub fn question_drafts(question: Question, line: Drafts) -> Drafts {
  about = question.about.called
  phrases: List<Text> = [
    "and {about}",
    "what of {about}",
    "what did {about} do",
    "what do you know of {about}",
    "have you a tale of {about}",
    "what did you see {about} do",
  ]
  line
    .then(["{question.asked.called}, "])
    .then(phrases.map(phrase => phrase[..]))
    .ornament([", then", ", my lass", ", if you can tell", ", now that we're all here"])
    .as_question()
}

pub fn drafts(meaning: Meaning, line: Drafts) -> Drafts {
  match meaning {
    :tell(about, deed) => line.ornament([
      "Oh, ",
      "Well, ",
      "Listen: ",
      "Hush now, ",
      "I know that ",
      "It's true that ",
      "Let me tell you, ",
      "I saw it all when ",
      "Lean in close and listen: ",
    ])
      .then(["{about.called} "])
      .then(deed.versions())
      .ornament([
        ", she did",
        ", my dears",
        ", and that's the truth",
        ", and thought that no one saw",
      ])
    :vouch(about, deed) => line
      .then(["{about.called}, "])
      .then([
        "I was there",
        "I saw you myself",
        "that's a fib, I saw",
        "these two eyes saw you",
        "don't you fib, for I was there",
        "I was just behind the wall",
      ])
      .if_room(": you {with_possessive(deed.versions()[0], "your")}")
      .ornament([", you did", ", my dear", ", as plain as day"])
    :repeat(gossip) => line.if_room(echo(gossip))
      .then(["{gossip.about.called}, "])
      .then([
        "tell",
        "tell us",
        "tell us more",
        "sing it again",
        "so I heard them sing",
        "we've not done with that",
        "that's the talk around the cloth",
        "don't you think that I forgot",
      ])
      .ornament([", my dear", ", now don't be shy", ", and leave no morsel out"])
    :confess(deed) => own_up(line, deed, [
      "Aye, I ",
      "Yes, I ",
      "It's true, I ",
      "Oh aye, I ",
      "True enough, I ",
      "I'll not deny I ",
      "Since you know it, aye, I ",
    ]).ornament([", I did", ", so there", ", and I don't care", ", and I'd do it again"])
    :volunteer(deed) => own_up(line, deed, [
      "Worse: I ",
      "Far worse: I ",
      "Worse than that, I ",
      "That's not the half: I ",
      "If you want a tale, I ",
    ]).ornament([", I did", ", so there", ", and there you are"])
    :unburden(deed) => own_up(line, deed, [
      "Aye, I ",
      "Ach well, I ",
      "God forgive me, I ",
      "Here among my friends: I ",
    ]).ornament([", it's true", ", and now it's out", ", and I can laugh at last"])
    :deny(gossip) => line.if_room(echo(gossip))
      .ornament(["Ha! ", "What! "])
      .then([
        "Not I",
        "Not a bit",
        "Never me",
        "Not on your life",
        "Never in my life",
        "Not a word is true",
        "You've got the wrong girl there",
        "That was someone else, I swear",
        "You were dreaming, I declare",
        "I was at home the whole day long",
        "May my porridge burn if that is true",
      ])
      .ornament([", my dear", ", indeed", ", and that is that", ", so put that tale to bed"])
    :protest(gossip) => line.if_room(echo(gossip))
      .ornament(["Oh! ", "Wheesht! "])
      .then([
        "For shame",
        "That's not so",
        "That's a lie",
        "No, and no more",
        "No, and shame on you",
        "That's a wicked lie",
        "That's false, and hurtful too",
        "No, and I thought you my friend",
        "That's a lie, and cuts me deep",
        "It isn't true, and isn't kind",
      ])
      .ornament([", I say", ", now let me be", ", and I will hear no more"])
    :brush_off(gossip) => line.if_room(echo(gossip))
      .ornament(["Ach! ", "Tut! "])
      .then([
        "Hush now",
        "Never mind",
        "Let me be",
        "Don't look at me",
        "Never you mind me",
        "Look across the cloth",
        "There's better to be had",
        "I know better tales than that",
        "There's a richer tale to tell",
        "You're fishing in an empty loch",
        "That's a sprat, and I can land a whale",
      ])
      .ornament([", my dears", ", just wait", ", now listen here", ", so lend an ear to me"])
    :wave_away(gossip) => line.if_room(echo(gossip))
      .ornament(["Ach! ", "Och! "])
      .then([
        "Enough",
        "Not again",
        "Not me again",
        "Sing of someone else",
        "Give a woman peace",
        "It's someone else's turn",
        "There are others at this cloth",
        "Is there no one here but me",
        "You'll wear me thinner than the tweed",
      ])
      .ornament([", I beg", ", for pity's sake", ", and let me get my breath"])
    :thank => line.ornament(["Ah! ", "Well! "])
      .then([
        "Bless your heart",
        "You're kind to say",
        "Now you make me blush",
        "That has warmed my hands",
        "You've put the heart in me",
        "Kindly sung, and thanks to you",
        "Sing it louder, don't stop now",
        "For that I'll thump till break of day",
        "That's as good as sunshine after rain",
      ])
      .ornament([", my dear", ", my lass", ", so pass the cloth", ", and here's my hand on it"])
    :doubt_flattery => line.then([
      "Honey tongue",
      "That's sweet enough",
      "Butter's for the bread",
      "You're after something, you",
      "Save your butter for the bread",
      "Too much sugar spoils the tea",
      "I've heard that tune from you before",
    ]).ornament([", my dear", ", now let it rest", ", go sing of someone else"])
    :leave_be => line.ornament(["Ach, ", "Not now: ", "Poor lass, ", "She has had her share, so "])
      .then([
        "I'll leave her be",
        "I will leave her be",
        "I think I'll leave her be",
        "I'll leave her be for now",
      ])
      .ornament([", my dear", ", and so should you", ", and let her get her breath"])
    :tell_nothing => line.ornament(["Ach, ", "Of her, ", "Well now, ", "Ask all you like, but "])
      .then([
        "I've nothing to tell",
        "I have nothing to tell",
        "I've nothing to tell you",
        "I've nothing at all to tell",
      ])
      .ornament([", my dear", ", so pass the cloth", ", and there's an end of it"])
    :work => line.then([
      "Thump the cloth",
      "Around it goes",
      "Pass it to the left",
      "Wet and heavy wool",
      "The tweed is coming on",
      "Sunwise goes the good grey tweed",
      "Lift it, push it, pass it on",
      "The rain is beating on the thatch",
      "This will keep a man warm out at sea",
    ]).ornament([", my girls", ", and round again", ", and we'll be done by dark"])
  }
}

fn own_up(line: Drafts, deed: Deed, openings: [Str]) -> Drafts {
  own = deed.versions().map(version => with_possessive(version, "my"))
  line.then(openings).then(own.map(version => version[..]))
}

// Throws a word back as a question, as in "Herring? ".
fn echo(gossip: Gossip) -> Text {
  heard = gossip.word else return ""
  first = heard.first_chars(1)
  "{unicode.upper(first)}{heard[first.size..]}? "
}
