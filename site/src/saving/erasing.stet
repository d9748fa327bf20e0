// Notices that what's saved has been erased, as when the site's data is cleared.
import page
import ./keys

pub type Loss = nothing | results | everything

// A tab may hear nothing until another has saved afresh, and that looks like a save that wrote over
// its own. But an erasing also takes the stamp, which is a random text that no save changes.
data Sighting { stamp: Text? = none, has_diary: Bool = false, has_results: Bool = false }

var last_seen = Sighting {}

task stamp_at_start { stamp() }

// What has been erased since the last look or stamp. Each loss is reported just once.
pub fn look() -> Loss {
  now = sighting()
  was = replace(edit @last_seen, now)
  if was.stamp is not none and now.stamp != was.stamp { return :everything }
  if was.has_diary and not now.has_diary { return :everything }
  if was.has_results and not now.has_results { :results } else { :nothing }
}

// Leaves a stamp if there's none, and notes what's there now. This comes after every save.
pub fn stamp() {
  if Storage.get(:local, keys.stamp) is none { _ = Storage.set(:local, keys.stamp, page.uuid()) }
  @last_seen = sighting()
}

fn sighting() -> Sighting {
  Sighting {
    stamp: Storage.get(:local, keys.stamp),
    has_diary: Storage.get(:local, keys.diary) is not none,
    has_results: Storage.get(:local, keys.results) is not none,
  }
}
