// The recurring dream that's being played. The open night waits behind it.
import ./results
import ./rules/lesson { Lesson }
import ./rules/progress { Deed, Progress }
import ./rules/recurring { Recurring }
import ./rules/rerun { Rerun }
import ./rules/solver { Solver }
import ./saving
import ./surveys

// `earned` is its lesson. It has counted if it's over, and was more than practice.
data Race { rerun: Rerun, earned: Lesson? = none, has_counted: Bool = false }

var race: Race? = none

pub live dream: Recurring? = @race?.rerun.of
pub live earned: Lesson? = (try @race).earned
pub live has_counted = @race is some(it) and it.has_counted

pub fn begin(chosen: Recurring, edit solver: Solver) -> Progress {
  begun = Rerun(chosen, edit solver)
  @race = Race { rerun: begun }
  begun.progress
}

pub fn leave() { @race = none }

pub fn apply(deed: Deed, edit solver: Solver) -> Progress {
  edit current = @race else panic("a recurring dream is being played")
  current.rerun.apply(deed, edit solver)
  current.earned = lesson.of(current.rerun, edit solver)
  current.rerun.progress
}

// Saves the result of the race, as its last move is made. It's only practice if another tab has
// resumed its night meanwhile.
pub fn finish(is_won: Bool) {
  ended = @race else panic("a recurring dream is being played")
  _ = saving.catch_up()
  counts = surveys.can_dream(ended.rerun.of) and results.count(ended.rerun.of, is_won)
  @race = Race { ..ended, has_counted: counts }
}
