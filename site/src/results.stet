// How each recurring dream stands today, and the saving of its results.
import storage
import time { Date }
import ./damage
import ./erasing
import ./rules/ledger { Ledger }
import ./rules/recurring { Recurring }
import ./rules/schedule { Race, Standing }

const ledger_key = "recurring"

live saved = storage.slot(ledger_key, Ledger(), from_text: read, to_text: ledger.write)
live other_tabs = storage.watch(ledger_key, on.outside_change: catch_up())
live replaced = damage.shelf("{ledger_key}.replaced")

// What's saved, with what this tab couldn't save. The slot's value won't do, since a slot that has
// failed holds on to it even after an erasing.
var held = @saved.value

// Whether a save has failed, and some of it is still waiting.
pub var has_failed = false

// The ledger as this tab last saved it, or tried to.
var written = Ledger()

// The saved text while it's damaged, so that it's told of just once.
var damaged_text: Text? = none

var today = device_date()

task check_at_start { check_text() }

// This looks again and again, since the device may sleep, or have its clock or its zone changed.
task watch_the_date {
  loop {
    await sleep(20s)
    @today = device_date()
  }
}

fn device_date() -> Date { time.date(Clock.now() + 1m * Window.utc_offset_minutes()) }

pub fn wins(dream: Recurring) -> Int { @held.record(dream.id()).wins() }

pub fn standing(dream: Recurring) -> Standing { @held.record(dream.id()).standing(@today) }

pub fn is_due(dream: Recurring) -> Bool { not dream.is_on_hold and standing(dream) == :due }

// Saves the result of a race that has just ended. Returns false if it was only practice.
pub fn count(dream: Recurring, is_won: Bool) -> Bool {
  @today = device_date()
  var next = newest()
  if not next.count(dream.id(), Race { day: @today, is_won }) { return false }
  save(next)
  true
}

// Saves any results that couldn't be saved before, and mends any damage. If they've been erased
// meanwhile, this just ends the notice.
pub fn save_pending() {
  if @saved.has_failed or @replaced.has_failed or @damaged_text is not none { save(newest()) }
}

fn save(next: Ledger) {
  may_write = @replaced.put(@damaged_text)
  if may_write {
    if @damaged_text is some(text) { write_over(text) }
    @saved.set(next)
  }

  @held = next
  @written = next
  @has_failed = not may_write or @saved.has_failed
  check_text()
  erasing.stamp()
}

// The slot writes nothing while its value stays the same, so it would leave the damage there.
fn write_over(text: Str) {
  _ = Storage.set(:local, ledger_key, ledger.write(ledger.read(text)))
}

// What's saved by now, even if this tab hasn't heard of it, with what this tab couldn't save.
fn newest() -> Ledger {
  erasing.check()
  check_text()
  @held = ledger.read(saved_text() else "")
  if @has_failed { @held.take_in(@written) }
  @held
}

pub fn forget_erased() {
  @held = ledger.read(saved_text() else "")
  @written = Ledger()
  @has_failed = false
}

// Another tab's save may lack this one's results, if they couldn't be saved or it wrote over them.
// But a record that's been damaged or erased isn't put back.
fn catch_up() {
  var joined = newest()
  if saved_text() is none or @damaged_text is not none {
    if not @has_failed { @written = Ledger() }
    return
  }

  joined.take_in(@written)
  if @has_failed or joined != @held { save(joined) }
}

fn check_text() {
  text = saved_text()
  if text == @damaged_text { return }
  @damaged_text = if text is some(found) and ledger.is_damaged(found) { text } else { none }
  if @damaged_text is not none { damage.tell() }
}

pub fn saved_text() -> Text? { Storage.get(:local, ledger_key) }

fn read(text: Str) -> Ledger? { ledger.read(text) }
