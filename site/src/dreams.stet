// Every night's recurring dreams, kept up to date with the diary.
import ./results
import ./rules/nights { Night }
import ./rules/recurring { Recurring }
import ./saving
import ./showing
import ./surveys { Survey }

// The list is rebuilt after each batch of nights, so a long diary has larger ones, and not more.
const most_batches = 20

var surveyed = Map<Night, Survey>()

// The night that's on show needs no replaying.
live on_show: Night? = if showing.is_night { saving.night } else { none }

live candidates = saving.history.nights_with_guesses()

live out_of_date = @candidates.filter(
  night => night != @on_show and @surveyed.get(night)?.deeds != saving.history.entry(night).deeds
)

// Whether some night's dreams are still missing from the list.
pub live is_looking = @candidates.any(night => not @surveyed.has(night))

pub live all: List<Recurring> = @candidates.flat_map(night => @surveyed.get(night)?.dreams else [])
pub live due = @all.filter(dream => results.is_due(dream))

task survey_open_night {
  run while showing.is_night
  restart on saving.night, showing.progress.deeds

  (night, progress) = (saving.night, showing.progress)
  dreams = recurring.of_night(night, progress)
  @surveyed[night] = Survey { night, deeds: progress.deeds, dreams }
}

task survey_other_nights {
  run while not @out_of_date.is_empty()

  // The open night is drawn before a worker is started.
  await sleep(20ms)
  while not @out_of_date.is_empty() {
    pending = @out_of_date
    for batch in pending.chunks(pending.size.ceil_div(most_batches)) {
      for survey in await surveys.of_nights(batch) {
        if survey.night != @on_show { @surveyed[survey.night] = survey }
      }
    }
  }
}
