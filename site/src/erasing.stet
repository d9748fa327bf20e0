// Notices that what's saved has been erased, as when the site's data is cleared.
import page
import storage
import ./game
import ./results
import ./saving/keys

// A tab may hear nothing until another has saved afresh, and that looks like a save that wrote over
// its own. But an erasing also takes the stamp, which is a random text that no save changes.
data Sighting { stamp: Text? = none, has_diary: Bool = false, has_results: Bool = false }

var last_seen = Sighting {}

live other_tabs = storage.watch("", on.outside_change: check())

task stamp_at_start { stamp() }

// Has the tab forget whatever has been erased since it last looked. This comes before every save.
pub fn check() {
  now = Sighting {
    stamp: Storage.get(:local, keys.stamp),
    has_diary: game.saved_text() is not none,
    has_results: results.saved_text() is not none,
  }

  was = replace(edit @last_seen, now)
  is_all_gone =
    (was.stamp is not none and now.stamp != was.stamp) or (was.has_diary and not now.has_diary)

  if is_all_gone { game.forget_erased() }
  if is_all_gone or (was.has_results and not now.has_results) { results.forget_erased() }
}

// Leaves a stamp if there's none, and notes what's there now. This comes after every save.
pub fn stamp() {
  if Storage.get(:local, keys.stamp) is none { _ = Storage.set(:local, keys.stamp, page.uuid()) }
  check()
}
