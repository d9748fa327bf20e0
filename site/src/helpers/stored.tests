// Reads, fills and erases the browser's storage.
import test_tabs { BrowserTab }
import ../rules/diary { Diary }
import ../rules/diary_text
import ../rules/ledger { Ledger }
import ./playing { open_game }

pub fn saved_diary(tab: BrowserTab) -> Diary {
  diary_text.read(tab.stored(:local, "diary") else "") else Diary()
}

pub fn saved_ledger(tab: BrowserTab) -> Ledger {
  ledger.read(tab.stored(:local, "recurring") else "")
}

// How many races of the dream of night 1's third move are saved.
pub fn saved_races(tab: BrowserTab) -> Int { saved_ledger(tab).record("1:44").races.size }

// How many characters Chromium keeps for a site, in its keys and their texts.
const quota = 5 * 1024 * 1024
const filler = "filler"

// Opens the page with these keys and texts stored, and room for just so many more characters.
// Unlike `set_storage_full`, that lets a shorter text replace a longer one. The filling has to come
// first, since a page that has saved also has keys that a test can't see.
pub fn open_with_room(room: Int, stored: [(Str, Str)]) -> BrowserTab {
  used = stored.sum(((key, text)) => key.size + text.size) + filler.size
  filling = "x".repeat(quota - used - room)
  open_game(browser: "full", other_keys: stored + [(filler, filling[..])])
}

pub fn make_room(tab: BrowserTab) { tab.store(:local, filler, none) }

// Clears the site's data. A tab that's frozen doesn't hear of that.
pub fn erase(tab: BrowserTab, is_heard: Bool = true) {
  for key in tab.stored_keys(:local) { tab.store(:local, key, none, is_heard: is_heard) }
}
