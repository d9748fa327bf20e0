// The saved diary. Unlike the results, it can have damage that only a replay finds, it can be
// wholly unreadable, and what's unsaved of it waits for this tab's next save.
import json
import storage
import ../rules/diary { Diary, Entry }
import ../rules/diary_text
import ../rules/nights { Night }
import ../rules/progress { Deed }
import ./damage { Shelf }
import ./keys
import ./store

live slot = storage.slot(keys.diary, Diary(), from_text: diary_text.read)
live kept = store.kept_in(keys.diary, @slot, text => is_sound(text))

// The nights that have turned out to hold a deed that isn't allowed, until a save mends them.
var damaged_nights = Set<Night>()

// The diary that this tab goes by, with what it couldn't save.
pub live history = diary.cut_at_forbidden_deeds(@kept.held, @damaged_nights)
pub live has_failed = @kept.has_failed

// Text that's just as the page would write it is sound, and a long diary is slow to read again.
fn is_sound(text: Str) -> Bool {
  text == json.encode(@slot.value) or not diary_text.is_damaged(text)
}

pub fn note_forbidden_deed(night: Night) {
  @damaged_nights.add(night)
  damage.tell()
}

// Returns false if another tab has played on in that night. The rest is saved all the same.
pub fn write(night: Night, entry: Entry) -> Bool {
  var draft = begin_draft()
  is_accepted = draft.next.write(night, entry)
  save(draft)
  is_accepted
}

pub fn choose(night: Night) {
  var draft = begin_draft()
  draft.next.latest = night
  save(draft)
}

pub fn save_pending() { save(begin_draft()) }

// The diary that's about to be saved, and where the text that it replaces must go if that's
// damaged.
data Draft { next: Diary, shelf: Shelf? }

// Begins from what's saved, and adds what this tab couldn't save.
fn begin_draft() -> Draft {
  found = read_saved()
  stored = found else @kept.held

  // A damaged night can't be written on to until it's cut.
  var next = diary.cut_at_forbidden_deeds(stored, @damaged_nights)

  // Text is damaged if some of it can't be read, or if it reads well but has a forbidden deed.
  is_damaged = @kept.is_damaged or next != stored
  shelf: Shelf = if found is none { :unread } else { :replaced }
  if @has_failed { next.take_in(@history) }
  Draft { next, shelf: if is_damaged { shelf } else { none } }
}

// Damaged text is replaced by the whole draft.
fn save(draft: Draft) {
  @kept.save(draft.next, draft.shelf, _ => json.encode(draft.next))
  if not @has_failed { @damaged_nights.clear() }
}

// Follows what's saved, and returns false if there's no diary to follow. Unsaved moves go on
// waiting instead, unless they've been erased or another tab has saved them.
pub fn catch_up(are_unsaved_erased: Bool) -> Bool {
  found = read_saved() else return false
  if not @has_failed or are_unsaved_erased or found.has_all_of(@history) {
    @kept.stop_waiting()
    @kept.hold(found)
  }

  true
}

// A save that has failed still counts if the open night goes on showing moves.
pub fn forget_erased(shows_moves: Bool) {
  if not shows_moves { @kept.stop_waiting() }
  @damaged_nights.clear()
  @kept.hold(read_saved() else Diary())
}

// A night's deeds, whether they're saved or only held, even while this tab is waiting to save.
pub fn newest_deeds(night: Night) -> List<Deed> {
  var newest = read_saved() else Diary()
  newest.take_in(@history)
  newest.entry(night).deeds
}

// What's saved by now, even if this tab hasn't heard of it.
fn read_saved() -> Diary? {
  @slot.read_again()
  @kept.check_text()

  // The slot keeps its old value if it couldn't save, or can't read any of the text.
  if @slot.has_failed or @slot.is_unreadable {
    diary_text.read(try @kept.text())
  } else {
    @slot.found
  }
}
