// The notice that something saved can't be read, and the setting aside of its text.
import storage
import widgets/toasts

// This runs for as long as its notice shows, so that there's never a second one beside it.
pub action tell() {
  skip if running

  _ = await toasts.show_with_button(
    "Part of your diary couldn't be read, so some moves may be missing.",
    "OK",
    kind: :warning,
    duration: 0s,
  )
}

// A key that damaged text is set aside under. It's a slot so that a lack of room gets the same
// notice as any failed save.
pub helper shelf(key: Str) {
  live slot = storage.slot(key, Text(""), from_text: read_as_is, to_text: write_as_is)
  pub live has_failed = @slot.has_failed

  // Sets the text aside, if there is one. Returns false if there's no room for it.
  pub fn put(damaged: Str?) -> Bool {
    if damaged is some(text) {
      @slot.set(text)
      return not @slot.has_failed
    }

    // The text that didn't fit has gone, but only a save ends the slot's notice.
    if @slot.has_failed {
      earlier = Storage.get(:local, key)
      @slot.set(earlier else "")
      if earlier is none { _ = Storage.set(:local, key, none) }
    }

    true
  }
}

fn read_as_is(text: Str) -> Text? { text }

fn write_as_is(text: Text) -> Text { text }
