// Every night's recurring dreams, kept up to date with the diary.
import ./game { Survey }
import ./results
import ./rules/nights { Night }
import ./rules/recurring { Recurring }

// The list is rebuilt after each batch of nights, so a long diary has larger ones, and not more.
const most_batches = 20

var surveys = Map<Night, Survey>()

// The night that's on show needs no replaying.
live on_show: Night? = if game.recurring_dream is none { game.night } else { none }

live candidates = game.history.nights_with_guesses()

live out_of_date = @candidates.filter(
  night => night != @on_show and @surveys.get(night)?.deeds != game.history.entry(night).deeds
)

// Whether some night's dreams are still missing from the list.
pub live is_looking = @candidates.any(night => not @surveys.has(night))

pub live all: List<Recurring> = @candidates.flat_map(night => @surveys.get(night)?.dreams else [])
pub live due = @all.filter(dream => results.is_due(dream))

task survey_open_night {
  run while game.recurring_dream is none
  restart on game.night, game.progress.deeds

  (night, progress) = (game.night, game.progress)
  dreams = recurring.of_night(night, progress)
  @surveys[night] = Survey { night, deeds: progress.deeds, dreams }
}

task survey_other_nights {
  run while not @out_of_date.is_empty()

  // The open night is drawn before a worker is started.
  await sleep(20ms)
  while not @out_of_date.is_empty() {
    pending = @out_of_date
    for batch in pending.chunks(pending.size.ceil_div(most_batches)) {
      for survey in await game.survey(batch) {
        if survey.night != @on_show { @surveys[survey.night] = survey }
      }
    }
  }
}
