// Finds a night's recurring dreams by replaying its saved deeds.
import worker
import ./rules/diary
import ./rules/nights { Night }
import ./rules/progress { Deed }
import ./rules/recurring { Recurring }
import ./saving

// A night's recurring dreams, as they are after these deeds.
pub data Survey { night: Night, deeds: List<Deed>, dreams: List<Recurring> }

// Replaying a night means solving it, so this is done in a worker if one can be had.
pub fn of_nights(chosen: [Night]) -> List<Survey> {
  written = chosen.map(it => (it, saving.history.entry(it).deeds))
  if await worker.run(() => written.map(it => survey(it.0, it.1))) is some(done) { return done }

  var done = List<Survey>()
  for (night, deeds) in written {
    done.push(survey(night, deeds))
    await sleep(20ms)
  }

  done
}

// This asks the newest diary, since the list of dreams may be behind another tab.
pub fn can_dream(chosen: Recurring) -> Bool {
  dreams = survey(chosen.night, saving.newest_deeds(chosen.night)).dreams
  dreams.any(it => it.id() == chosen.id() and not it.is_on_hold)
}

fn survey(night: Night, deeds: [Deed]) -> Survey {
  Survey { night, deeds, dreams: recurring.of_night(night, diary.replay(night, deeds)) }
}
