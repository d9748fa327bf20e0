// How each recurring dream stands today.
import time { Date }
import ./rules/recurring { Recurring }
import ./rules/schedule { Race, Standing }
import ./saving

var today = device_date()

// This looks again and again, since the device may sleep, or have its clock or its zone changed.
task watch_the_date {
  loop {
    await sleep(20s)
    @today = device_date()
  }
}

fn device_date() -> Date { time.date(Clock.now() + 1m * Window.utc_offset_minutes()) }

pub fn wins(dream: Recurring) -> Int { saving.records.record(dream.id()).wins() }

pub fn standing(dream: Recurring) -> Standing { saving.records.record(dream.id()).standing(@today) }

pub fn is_due(dream: Recurring) -> Bool { not dream.is_on_hold and standing(dream) == :due }

// Saves the result of a race that has just ended. Returns false if it was only practice.
pub fn count(dream: Recurring, is_won: Bool) -> Bool {
  @today = device_date()
  saving.count(dream.id(), Race { day: @today, is_won })
}
