// How willing each neighbor is to go on, and what moves her. Time is counted in rounds: a round
// is one lead, and all the answers that it sets off.
import ./village { Person, Tale, leader }

pub const max_will = 10

// At this will, a neighbor can laugh at her sore tale.
const merry_will = 8

// At this will, the others can see that she's flagging, and leave her alone.
const low_will = 3

pub type Will = Int where 0 <= it <= max_will

pub table Feeling | change: Int | raises_laugh: Bool {
  tickled         | 2           | true   // by a true tale
  amused          | 1           | true   // by banter, or by something made up
  unburdened      | 2           | true   // of her sore tale, among friends
  caught          | 0           | true   // in a false denial
  weary           | -1          | false  // of a tale that she has already answered
  crowded         | -2          | false  // by being teased again so soon
  slandered       | -2          | false  // by something made up
  stung           | -3          | false  // by her sore tale
  insulted        | -4          | false  // by a cruel word
  warmed          | 2           | false  // by praise
  cloyed          | 0           | false  // by more praise so soon
}

// What a tease amounts to, for the woman who hears it.
pub type Barb = banter | invention | true_tale(Tale) | testimony | old_news | cruelty

pub type Mood {
  pub readonly person: Person,
  pub readonly will: Will = 6,
  last_sang: Int = 0,
  last_teased: Int? = none,
  last_praised: Int? = none,
}
  // Someone who has had enough can't be won back.
  claim every method {
    if old @will == 0 { @will == 0 }
  }

// How many rounds she'll sit without a verse before she gets restless.
table patience(person: Person) -> Int {
  :morag => 1
  else   => 2
}

// How many rounds she wants to herself after she's been teased.
table rest(person: Person) -> Int {
  :effie          => 2
  :ishbel or :una => 1
  else            => 0
}

const rounds_between_praise = 3

pub fn Mood.new(person: Person) -> Mood {
  require person != leader

  Mood { person }
}

pub fn Mood.is_willing(self) -> Bool { @will > 0 }
pub fn Mood.is_flagging(self) -> Bool { @will <= low_will }
pub fn Mood.is_merry(self) -> Bool { @will >= merry_will }

pub fn Mood.is_restless(self, round: Int) -> Bool { round - @last_sang > patience(@person) }
pub fn Mood.wants_rest(self, round: Int) -> Bool { is_within(@last_teased, rest(@person), round) }

pub fn Mood.is_sated(self, round: Int) -> Bool {
  is_within(@last_praised, rounds_between_praise, round)
}

fn is_within(last: Int?, rounds: Int, round: Int) -> Bool {
  last is some(then) and round - then <= rounds
}

pub fn Mood.feeling_about(self, barb: Barb, round: Int) -> Feeling {
  match barb {
    :cruelty => :insulted
    :testimony => :caught
    :old_news => :weary
    :true_tale(tale) if tale.is_sore => if @is_merry() { :unburdened } else { :stung }
    _ if @wants_rest(round) => :crowded
    :true_tale(_) => :tickled
    :invention if @person == :ishbel => :slandered
    :invention | :banter => :amused
  }
}

pub fn Mood.take_tease(edit self, barb: Barb, round: Int) -> Feeling {
  feeling = @feeling_about(barb, round)
  @shift(feeling.change)
  @last_teased = round
  @join_in(round)
  feeling
}

pub fn Mood.take_praise(edit self, round: Int) -> Feeling {
  // A kind word never does harm.
  claim @will >= old @will

  feeling = if @is_sated(round) { Feeling.cloyed } else { Feeling.warmed }
  @shift(feeling.change)
  @last_praised = round
  @join_in(round)
  feeling
}

pub fn Mood.join_in(edit self, round: Int) { @last_sang = round }

pub fn Mood.shift(edit self, change: Int) {
  if @is_willing() { @will = (@will + change).clamp(0, max_will) }
}
