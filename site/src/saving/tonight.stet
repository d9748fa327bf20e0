// The open night, as this tab has played it. It outlasts an erasing, and a save that writes over
// it.
import ../rules/diary { Entry }
import ../rules/nights { Night }
import ../rules/progress { Progress }
import ./diary_store

pub var night: Night = diary_store.history.latest
pub var progress = replay(@night)
pub live entry = Entry.of(@progress)

// Whether its deeds have been erased. They're still shown, but only another deed saves them.
pub var is_erased = false

// Whether the diary has just these deeds for it.
pub live matches_diary = diary_store.history.entry(@night).deeds == @entry.deeds

task check_at_start { check_replay() }

pub fn load(chosen: Night) {
  @night = chosen
  advance_to(replay(chosen))
  check_replay()
}

pub fn advance_to(take next: Progress) {
  @progress = next
  @is_erased = false
}

pub fn set_erased(is_erased: Bool) { @is_erased = is_erased }

fn replay(chosen: Night) -> Progress {
  diary.replay(chosen, diary_store.history.entry(chosen).deeds)
}

// A replay stops short only at a deed that isn't allowed.
fn check_replay() {
  if not @matches_diary { diary_store.note_forbidden_deed(@night) }
}
