// How each recurring dream stands today, and the saving of its results.
import storage
import time { Date }
import ./erasing
import ./rules/ledger { Ledger }
import ./rules/recurring { Recurring }
import ./rules/schedule { Race, Standing }
import ./saving/damage { Shelf }
import ./saving/keys
import ./saving/store

live saved = storage.slot(keys.results, Ledger(), from_text: read, to_text: ledger.write)
live other_tabs = storage.watch(keys.results, on.outside_change: catch_up())
live kept = store.kept_in(keys.results, @saved, text => not ledger.is_damaged(text))
pub live has_failed = @kept.has_failed

// The ledger as this tab last saved it, or tried to.
var written = Ledger()

var today = device_date()

// This looks again and again, since the device may sleep, or have its clock or its zone changed.
task watch_the_date {
  loop {
    await sleep(20s)
    @today = device_date()
  }
}

fn device_date() -> Date { time.date(Clock.now() + 1m * Window.utc_offset_minutes()) }

pub fn wins(dream: Recurring) -> Int { @kept.held.record(dream.id()).wins() }

pub fn standing(dream: Recurring) -> Standing { @kept.held.record(dream.id()).standing(@today) }

pub fn is_due(dream: Recurring) -> Bool { not dream.is_on_hold and standing(dream) == :due }

// Saves the result of a race that has just ended. Returns false if it was only practice.
pub fn count(dream: Recurring, is_won: Bool) -> Bool {
  @today = device_date()
  var next = newest()
  if not next.count(dream.id(), Race { day: @today, is_won }) { return false }
  save(next)
  true
}

// Saves any results that couldn't be saved before, and mends any damage. If they've been erased
// meanwhile, this just ends the notice.
pub fn save_pending() {
  if @kept.has_notice or @kept.is_damaged { save(newest()) }
}

fn save(next: Ledger) {
  shelf: Shelf? = if @kept.is_damaged { :replaced } else { none }
  @kept.save(next, shelf, damaged => ledger.write(ledger.read(damaged)))
  @written = next
  erasing.stamp()
}

// What's saved by now, even if this tab hasn't heard of it, with what this tab couldn't save.
fn newest() -> Ledger {
  erasing.check()
  @kept.check_text()
  var found = ledger.read(saved_text() else "")
  if @has_failed { found.take_in(@written) }
  @kept.hold(found)
  found
}

pub fn forget_erased() {
  @kept.hold(ledger.read(saved_text() else ""))
  @written = Ledger()
  @kept.stop_waiting()
}

// Another tab's save may lack this one's results, if they couldn't be saved or it wrote over them.
// But a record that's been damaged or erased isn't put back.
fn catch_up() {
  var joined = newest()
  if saved_text() is none or @kept.is_damaged {
    if not @has_failed { @written = Ledger() }
    return
  }

  joined.take_in(@written)
  if @has_failed or joined != @kept.held { save(joined) }
}

pub fn saved_text() -> Text? { @kept.text() }

fn read(text: Str) -> Ledger? { ledger.read(text) }
