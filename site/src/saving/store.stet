// What's alike in saving the diary and the results: a value is held whether or not it could be
// saved, damage is told of once, and damaged text is set aside before it's written over.
import json
import storage
import ./damage { Shelf }
import ./erasing

// The slot is the caller's, since Stet checks the saved type only of a slot whose key is a
// constant.
pub helper kept_in<T: Copy + Owned + json.Json>(
  key: Str,
  slot: storage.slot<T>,
  is_sound: fn(Str) -> Bool,
) {
  live shelves = damage.shelves(key)

  // What's saved, with what this tab couldn't save. The slot's value won't do, since a slot that
  // has failed holds on to it even after an erasing.
  pub var held = slot.value

  // Whether a save has failed, and some of it is still waiting.
  pub var has_failed = false

  // The notice of a failed save lasts until a save works, even if nothing is waiting any more.
  pub live has_notice = slot.has_failed or @shelves.has_failed

  // The saved text as it was last seen, and whether any of that couldn't be read.
  var seen: Text? = none
  pub var is_damaged = false

  task check_at_start { check_text() }

  // What's saved by now, even if this tab hasn't heard of it.
  pub fn text() -> Text? { Storage.get(:local, key) }

  // Tells of any damage in text that hasn't been seen before.
  pub fn check_text() {
    now = text()
    if now == @seen { return }
    @seen = now
    @is_damaged = now is some(unseen) and not is_sound(unseen)
    if @is_damaged { damage.tell() }
  }

  pub fn hold(value: T) { @held = value }

  pub fn stop_waiting() { @has_failed = false }

  // Saves a value. If there's a shelf, the text that was last seen is set aside there first, and
  // `mend` gives what replaces it. If that text doesn't fit, nothing is written.
  pub fn save(next: T, shelf: Shelf?, mend: fn(Str) -> Text) {
    var may_write = true
    if shelf is some(chosen) and @seen is some(damaged) {
      may_write = @shelves.set_aside(damaged, chosen)

      // The slot writes nothing while its value stays the same, so it could leave the damage there.
      if may_write { _ = Storage.set(:local, key, mend(damaged)) }
    } else {
      @shelves.end_notice()
    }

    if may_write { slot.set(next) }
    @held = next
    @has_failed = not may_write or slot.has_failed

    // What this tab has just written needs no checking.
    now = text()
    if now != @seen { @is_damaged = false }
    @seen = now
    erasing.stamp()
  }
}
