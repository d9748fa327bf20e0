// Damaged text is never written over until it has been set aside.
import test_tabs
import ../helpers/diaries { diary_after, win_with }
import ../helpers/playing { go_to_night, jolted_win_and_dream, open_game, play }
import ../helpers/reading { has_failure_notice, listed_dreams, map_moves, says_not_saved }
import ../helpers/stored { erase, make_room, open_with_room, saved_diary }
import ../rules/helpers { plays }

with test_tabs

test "a damaged diary stays until there's room to set it aside, and the moves wait with it" {
  set_time_limit(120s)
  damaged = win_with(each(`{"play":7}`, `{"plax":4}`))
  tab = open_with_room(0, [("diary", damaged)])
  play(tab, [4])
  expect map_moves(tab) == "4? 4?" and tab.stored(:local, "diary") == damaged
  expect says_not_saved(tab) and has_failure_notice(tab)
  make_room(tab)
  play(tab, [2])
  expect tab.stored(:local, "diary.replaced") == damaged
  expect not says_not_saved(tab) and not has_failure_notice(tab)
  tab.reload()
  expect map_moves(tab) == "4? 4? 2?"
}

test "damaged results stay until there's room to set them aside" {
  set_time_limit(120s)
  first = jolted_win_and_dream()
  diary = first.stored(:local, "diary") else panic("it's saved")
  damaged = (first.stored(:local, "recurring") else panic("it's saved")).replace("true", "trxe")

  tab = open_with_room(0, [("diary", diary), ("recurring", damaged)])
  play(tab, [4])
  expect tab.stored(:local, "recurring") == damaged
  make_room(tab)
  play(tab, [3])
  expect tab.stored(:local, "recurring.replaced") == damaged
  expect listed_dreams(tab) == ["Night 1, move 3 0 of 3 · Due"]
}

// Each kind of damage, with its key and the key that it's set aside under.
fn each_damage() -> (Text, Text, Text) {
  whole = win_with(`{"play":4}`)
  each(
    ("diary", win_with(`{"guess":1}`), "diary.replaced"),
    ("diary", whole.cut_last('{').0, "diary.replaced"),
    ("diary", whole.replace("deeds", "dexds"), "diary.replaced"),
    ("diary", whole.replace("]]}", `],[1,{"deeds":[]}]]}`), "diary.replaced"),
    ("diary", "not a diary".repeat(20), "diary.unread"),
    ("recurring", "not a ledger".repeat(20), "recurring.replaced"),
  )
}

test "whatever is damaged, a save fails if there's room for it but not to set the text aside" {
  set_time_limit(300s)
  (key, damaged, aside) = each_damage()
  tab = open_with_room(aside.size + damaged.size - 1, [(key, damaged)])
  go_to_night(tab, 2)
  expect tab.stored(:local, key) == damaged and says_not_saved(tab) and has_failure_notice(tab)
  tab.click("Dismiss")
  play(tab, [4])
  expect tab.stored(:local, key) == damaged and says_not_saved(tab) and not has_failure_notice(tab)
  make_room(tab)
  go_to_night(tab, 3)
  expect tab.stored(:local, aside) == damaged and tab.stored(:local, key) != damaged
  expect saved_diary(tab).entry(2).deeds == plays("4") and not says_not_saved(tab)
}

test "text that's no diary costs an open tab no night, unless that was erased first" {
  set_time_limit(120s)
  is_erased = each(true, false)
  tab = open_game(diary: diary_after([(1, ["4"]), (2, ["4"])]))
  if is_erased { erase(tab, is_heard: false) }
  tab.store(:local, "diary", "not a diary")
  play(tab, [3])
  expect saved_diary(tab).entry(1).deeds == plays(if is_erased { "" } else { "4" })
  expect tab.stored(:local, "diary.unread") == "not a diary"
  expect tab.stored(:local, "diary.replaced") is none
}

test "a save that changes nothing still sets damaged text aside, and mends it" {
  set_time_limit(120s)
  (key, damaged, aside) = each_damage()
  tab = open_with_room(5000, [(key, damaged)])
  go_to_night(tab, 1)
  expect tab.stored(:local, aside) == damaged and tab.stored(:local, key) != damaged
}

test "damaged text that's erased while it waits isn't set aside afterward" {
  set_time_limit(300s)
  (key, damaged, aside) = each_damage()
  tab = open_with_room(0, [(key, damaged)])
  go_to_night(tab, 2)
  play(tab, [4])
  erase(tab)
  play(tab, [3])
  expect tab.stored(:local, aside) is none and tab.stored(:local, key) != damaged
  expect saved_diary(tab).entry(1).deeds.is_empty()
  expect saved_diary(tab).entry(2).deeds == plays("4 3")
  expect not says_not_saved(tab) and not has_failure_notice(tab)
}

test "text that's no diary at all is set aside too, and the open night is saved afresh" {
  tab = open_game()
  play(tab, [4])
  tab.store(:local, "diary", "not a diary")
  play(tab, [4])
  tab.reload()
  expect map_moves(tab) == "4? 4?" and tab.stored(:local, "diary.unread") == "not a diary"
}
