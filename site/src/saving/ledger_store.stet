// The saved results. Unlike the diary, their text always reads as some ledger, and what's unsaved
// of them is tried again as soon as another tab saves any.
import storage
import ../rules/ledger { Ledger }
import ../rules/schedule { Race }
import ./damage { Shelf }
import ./keys
import ./store

live slot = storage.slot(keys.results, Ledger(), from_text: read, to_text: ledger.write)
live kept = store.kept_in(keys.results, @slot, text => not ledger.is_damaged(text))

// The ledger as this tab last saved it, or tried to.
var written = Ledger()

// The ledger that this tab goes by, with what it couldn't save.
pub live records = @kept.held
pub live has_failed = @kept.has_failed

fn read(text: Str) -> Ledger? { ledger.read(text) }

// Returns false, and saves nothing, if the race was only practice.
pub fn count(id: Str, race: Race) -> Bool {
  var next = newest()
  if not next.count(id, race) { return false }
  save(next)
  true
}

// Saves any results that couldn't be saved before, and mends any damage. If they've been erased
// meanwhile, this just ends the notice.
pub fn save_pending() {
  if @kept.has_notice or @kept.is_damaged { save(newest()) }
}

// Damaged text is replaced by just its sound records, which may fit even if the new ledger doesn't.
fn save(next: Ledger) {
  shelf: Shelf? = if @kept.is_damaged { :replaced } else { none }
  @kept.save(next, shelf, damaged => ledger.write(ledger.read(damaged)))
  @written = next
}

// Another tab's save may lack this one's results, if they couldn't be saved or it wrote over them.
// But a record that's been damaged or erased isn't put back.
pub fn catch_up() {
  var joined = newest()
  if @kept.text() is none or @kept.is_damaged {
    if not @has_failed { @written = Ledger() }
    return
  }

  joined.take_in(@written)
  if @has_failed or joined != @records { save(joined) }
}

pub fn forget_erased() {
  @kept.stop_waiting()
  @kept.hold(read_saved())
  @written = Ledger()
}

// Follows what's saved, adds what this tab couldn't save, and gives the two together.
fn newest() -> Ledger {
  @kept.check_text()
  var found = read_saved()
  if @has_failed { found.take_in(@written) }
  @kept.hold(found)
  found
}

// What's saved by now, even if this tab hasn't heard of it.
fn read_saved() -> Ledger { ledger.read(@kept.text() else "") }
