// When the song is won, and when it's lost.
part of session

// A verse does one unit of work on the cloth, and so does the laugh of a woman with no grudge.
pub const cloth_work = 60

pub type Outcome = done | walked_out(Person)

pub fn Session.work_done(self) -> Int { @song.verses.size + @laughs }
fn Session.is_cloth_done(self) -> Bool { @work_done() >= cloth_work }

// Returns none while the song goes on.
pub fn Session.outcome(self) -> Outcome? {
  // The song doesn't end before everyone has had her answer.
  claim if result is not none { @song.waiting.is_empty() }

  // It's won just when the cloth is done with everyone willing.
  claim (result is some(:done))
    == (@song.waiting.is_empty()
      and @song.verses.size + @laughs >= cloth_work
      and every mood in @moods { mood.will > 0 })

  // It's lost just when the answers have been sung and someone has had enough, and she's the one
  // who leaves.
  claim (result is some(:walked_out(_)))
    == (@song.waiting.is_empty() and any mood in @moods { mood.will == 0 })
  claim if result is some(:walked_out(person)) {
    any mood in @moods { mood.person == person and mood.will == 0 }
  }

  if not @song.waiting.is_empty() { return none }
  if @moods.first_where(mood => not mood.is_willing()) is some(mood) {
    return :walked_out(mood.person)
  }

  if @is_cloth_done() { :done } else { none }
}
