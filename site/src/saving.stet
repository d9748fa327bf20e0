// The way in to all that's saved. It keeps the diary, the results and the open night in step, by
// two rules: whatever has been erased is forgotten before anything is saved or followed, and a save
// of either kind takes what's pending of the other.
import storage
import ./rules/diary { Entry }
import ./rules/nights { Night }
import ./rules/progress { Deed, Progress }
import ./rules/schedule { Race }
import ./saving/diary_store
import ./saving/erasing
import ./saving/keys
import ./saving/ledger_store
import ./saving/tonight

pub live history = diary_store.history
pub live records = ledger_store.records
pub live night = tonight.night
pub live night_progress = tonight.progress
pub live is_unsaved = diary_store.has_failed or ledger_store.has_failed

live results_watch = storage.watch(keys.results, on.outside_change: catch_up_with_results())
live erasing_watch = storage.watch("", on.outside_change: forget_erased())

// The game catches up with the diary itself, since that may change what's on show.
pub helper diary_watch(on.change) {
  live watch = storage.watch(keys.diary, on.outside_change: on.change())
}

// Saves the open night after one more deed. If another tab got there first, this loads that tab's
// deeds instead, and returns false.
pub fn record(next: Progress) -> Bool {
  is_accepted = write(Entry.of(next))
  if is_accepted { tonight.advance_to(next) } else { tonight.load(@night) }
  is_accepted
}

fn write(entry: Entry) -> Bool {
  forget_erased()
  is_accepted = diary_store.write(@night, entry)
  ledger_store.save_pending()
  is_accepted
}

pub fn open_night(chosen: Night) {
  // Loading comes first, so that the save mends any damage, and sets the text aside as it was.
  tonight.load(chosen)
  forget_erased()
  diary_store.choose(chosen)
  ledger_store.save_pending()

  // The save may have brought in another tab's moves.
  if not tonight.matches_diary { tonight.load(chosen) }
}

// Saves the result of a recurring dream's race. Returns false if it was only practice.
pub fn count(id: Str, race: Race) -> Bool {
  forget_erased()
  if not ledger_store.count(id, race) { return false }
  if diary_store.has_failed {
    diary_store.save_pending()
    ledger_store.save_pending()
    _ = catch_up()
  }

  true
}

// Follows another tab's diary. Returns true if the open night had to be loaded again.
pub fn catch_up() -> Bool {
  forget_erased()
  if not diary_store.catch_up(tonight.is_erased) { return false }
  if tonight.matches_diary {
    tonight.set_erased(false)
    return false
  }

  // A save that another tab made at the same moment may have written over this one's.
  is_written_over = not tonight.is_erased and @history.is_covered_by(@night, tonight.entry.deeds)
  if is_written_over and write(tonight.entry) { return false }
  tonight.load(@night)
  true
}

fn catch_up_with_results() {
  forget_erased()
  ledger_store.catch_up()
}

pub fn newest_deeds(chosen: Night) -> List<Deed> { diary_store.newest_deeds(chosen) }

// Drops what's been erased, apart from the open night.
fn forget_erased() {
  match erasing.look() {
    :nothing => {}
    :results => ledger_store.forget_erased()
    :everything => {
      has_moves = not tonight.entry.deeds.is_empty()
      tonight.set_erased(has_moves)
      diary_store.forget_erased(has_moves)
      ledger_store.forget_erased()
    }
  }
}
