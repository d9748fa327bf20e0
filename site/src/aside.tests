// Damaged text is never written over until it has been set aside.
import test_tabs
import ./helpers {
  diary_after, go_to_night, has_failure_notice, jolted_win, listed_dreams, make_room, map_moves,
  open_with_room, play, says_not_saved, win_the_dream,
}

with test_tabs

// Night 1 was won, and then its second deed turned into this.
fn win_with(deed: Str) -> Text {
  diary_after([(1, ["4 4 2 3 1 1"])]).replace(`{"play":4},{"play":2}`, deed + `,{"play":2}`)
}

test "a damaged diary stays until there's room to set it aside, and the moves wait with it" {
  set_time_limit(120s)
  damaged = win_with(each(`{"play":7}`, `{"plax":4}`))
  tab = open_with_room(0, [("diary", damaged)])
  play(tab, [4])
  expect map_moves(tab) == "4? 4?" and tab.stored(:local, "diary") == damaged
  expect says_not_saved(tab) and has_failure_notice(tab)
  make_room(tab)
  play(tab, [2])
  expect tab.stored(:local, "diary.replaced") == damaged
  expect not says_not_saved(tab) and not has_failure_notice(tab)
  tab.reload()
  expect map_moves(tab) == "4? 4? 2?"
}

test "damaged results stay until there's room to set them aside" {
  set_time_limit(120s)
  first = jolted_win()
  go_to_night(first, 2)
  win_the_dream(first)
  diary = first.stored(:local, "diary") else panic("it's saved")
  damaged = (first.stored(:local, "recurring") else panic("it's saved")).replace("true", "trxe")

  tab = open_with_room(0, [("diary", diary), ("recurring", damaged)])
  play(tab, [4])
  expect tab.stored(:local, "recurring") == damaged
  make_room(tab)
  play(tab, [3])
  expect tab.stored(:local, "recurring.replaced") == damaged
  expect listed_dreams(tab) == ["Night 1, move 3 0 of 3 · Due"]
}
