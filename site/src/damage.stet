// The notice that something saved can't be read.
import widgets/toasts

// This runs for as long as its notice shows, so that there's never a second one beside it.
pub action tell() {
  skip if running

  _ = await toasts.show_with_button(
    "Part of your diary couldn't be read, so some moves may be missing.",
    "OK",
    kind: :warning,
    duration: 0s,
  )
}
