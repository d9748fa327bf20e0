// The notice that something saved can't be read, and the setting aside of its text.
import storage
import widgets/toasts

// This runs for as long as its notice shows, so that there's never a second one beside it.
pub action tell() {
  skip if running

  _ = await toasts.show_with_button(
    "Part of your diary couldn't be read, so some moves may be missing.",
    "OK",
    kind: :warning,
    duration: 0s,
  )
}

// Text is `unread` if none of it could be read.
pub type Shelf = replaced | unread

// Where a key's damaged text is set aside. Its slot would do that by itself, but goes on to save
// even if there was no room, and can't know that a deed isn't allowed.
pub helper shelves(key: Str) {
  live replaced = shelf("{key}.replaced")
  live unread = shelf("{key}.unread")
  pub live has_failed = @replaced.has_failed or @unread.has_failed

  // Returns false if there's no room for the text.
  pub fn set_aside(text: Str, chosen: Shelf) -> Bool {
    match chosen {
      :replaced => {
        @unread.end_notice()
        @replaced.put(text)
      }
      :unread => {
        @replaced.end_notice()
        @unread.put(text)
      }
    }
  }

  // For when text that didn't fit has gone, and there's nothing to set aside.
  pub fn end_notice() {
    @replaced.end_notice()
    @unread.end_notice()
  }
}

// A shelf is a slot so that a lack of room gets the same notice as any failed save.
helper shelf(key: Str) {
  live slot = storage.slot(key, Text(""), from_text: read_as_is, to_text: write_as_is)
  pub live has_failed = @slot.has_failed

  pub fn put(text: Str) -> Bool {
    @slot.set(text)
    not @slot.has_failed
  }

  // Only a save ends a slot's notice, so this saves what's there already.
  pub fn end_notice() {
    if not @slot.has_failed { return }
    earlier = Storage.get(:local, key)
    @slot.set(earlier else "")
    if earlier is none { _ = Storage.set(:local, key, none) }
  }
}

fn read_as_is(text: Str) -> Text? { text }

fn write_as_is(text: Text) -> Text { text }
