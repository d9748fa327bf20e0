import test_tabs { wait }
import ./helpers/playing { go_to_night, lose, open_game, play, settle }
import ./helpers/reading { before_the_slip, headline, map_moves, stair }
import ./rules/helpers { first_release_diary }

with test_tabs

test "a reload keeps the guesses, the branches and the place" {
  tab = lose()
  playing.guess(tab, 4)
  tab.reload()
  expect headline(tab) == "Which step woke you?" and map_moves(tab) == "4? 4? 3? 2- 2-"
  playing.guess(tab, 3)
  tab.click("Resume the dream here")
  tab.reload()
  expect stair(tab) == before_the_slip and map_moves(tab) == "4+ 4+ 3! 2- 2-"
}

// Like rules/saves.tests, this pins what people have saved, so its answers must never change.
test "a diary from the first release opens with the same maps, at the same places" {
  tab = open_game(diary: first_release_diary)
  expect map_moves(tab) == "4! 5- 5- 3- 3- 3- 1- 5- 5- 1- 5?"
  expect stair(tab)
    == "Step 5, stone: 1 sleepwalker. Step 4 is gone. Step 3 is gone. Step 2, mist: 1 shadow. "
      + "Step 1, stone: 1 sleepwalker and 1 shadow. The bed: 1 sleepwalker and 1 shadow."

  go_to_night(tab, 11)
  expect map_moves(tab) == "5+ 4! 2- 1- 6- 4- 6- 6- 1- 4- 6- 3- 2- 6? 5?"
  expect stair(tab)
    == "Step 7, stone: 1 shadow. Step 6, mist: 1 sleepwalker. Step 5, stone: empty. "
      + "Step 4, stone: 1 sleepwalker and 1 shadow. Step 3, mist: 1 sleepwalker. "
      + "Step 2, stone: empty. Step 1, mist: 1 shadow. The bed: empty."

  go_to_night(tab, 13)
  expect map_moves(tab) == "4+ 5! 1- 4- 2- 1+ 5+ 3+ 4+ 2+ 5! 4- 4- 4- 1-"
  expect stair(tab)
    == "Step 6, stone: empty. Step 5, mist: 1 sleepwalker and 1 shadow. "
      + "Step 4, mist: 1 sleepwalker. Step 3, mist: empty. Step 2, stone: 2 shadows. "
      + "Step 1 is gone. The bed: 1 sleepwalker."
}

test "a reload in the middle of a move doesn't take it back" {
  tab = open_game()
  tab.press("3")
  wait(100ms)
  tab.reload()
  expect map_moves(tab) == "3?"
}

test "two tabs share one dream, even when both move at once" {
  first = open_game()
  second = open_game()
  first.press("4")
  second.press("4")
  settle()
  expect map_moves(first) == "4? 4?" and map_moves(second) == "4? 4?"
  expect stair(first) == before_the_slip and stair(second) == before_the_slip
}

test "a move is saved again if another tab's save, made at the same moment, wrote over it" {
  tab = open_game()
  play(tab, [4])
  tab.store(:local, "diary", `{"latest":2,"entries":[[2,{"deeds":[{"play":4}]}]]}`)
  for night in [2, 1] {
    go_to_night(tab, night)
    expect map_moves(tab) == "4?"
  }
}

test "an open tab doesn't put back a diary that's been erased" {
  tab = open_game()
  play(tab, [4])
  tab.store(:local, "diary", none)
  settle()
  expect tab.stored(:local, "diary") is none
}

test "a tab that missed another's moves catches up, and doesn't erase them" {
  tab = open_game()
  theirs = `{"entries":[[1,{"deeds":[{"play":4},{"play":4}]}]]}`
  tab.store(:local, "diary", theirs, is_heard: false)
  play(tab, [3])
  expect map_moves(tab) == "4? 4?" and stair(tab) == before_the_slip
}

test "the game goes on when nothing can be saved, or what's saved is damaged" {
  tab = open_game()
  tab.store(:local, "diary", "not a diary")
  tab.reload()
  tab.set_storage_full(true)
  play(tab, [4, 4])
  expect stair(tab) == before_the_slip

  // What couldn't be saved still lasts for the visit.
  for number in [2, 1] { go_to_night(tab, number) }
  expect stair(tab) == before_the_slip
}

test "a tab saves again once there's room, though another has saved meanwhile" {
  tab = open_game()
  tab.set_storage_full(true)
  play(tab, [4])
  tab.set_storage_full(false)
  other = open_game()
  go_to_night(other, 2)
  play(other, [4])
  play(tab, [4])
  tab.reload()
  go_to_night(tab, 1)
  expect map_moves(tab) == "4? 4?"
  go_to_night(tab, 2)
  expect map_moves(tab) == "4?"
}

test "moves that couldn't be saved give way to another tab's saved ones on the same night" {
  tab = open_game()
  tab.set_storage_full(true)
  play(tab, [3])
  tab.set_storage_full(false)
  play(open_game(), [4])
  play(tab, [4])
  expect map_moves(tab) == "4?"
  play(tab, [4])
  tab.reload()
  expect map_moves(tab) == "4? 4?"
}

test "damage to one night costs no other, and the damaged text is set aside" {
  damaged = `{"latest":1,"entries":[[1,{"deeds":[{"play":4}]}],[2,{"deeds":[{"hop":4}]}]]}`
  tab = open_game(diary: damaged)
  expect map_moves(tab) == "4?"
  play(tab, [4, 3])
  tab.reload()
  expect map_moves(tab) == "4? 4? 3?" and tab.stored(:local, "diary.replaced") == damaged
}

test "a diary that's cut short keeps its whole nights, and the last one's deeds up to the cut" {
  cut_short = `{"latest":2,"entries":[[1,{"deeds":[{"play":3}]}],[2,{"deeds":[{"play":4},{"pl`
  tab = open_game(diary: cut_short)
  expect map_moves(tab) == "4?"
  go_to_night(tab, 1)
  expect map_moves(tab) == "3?" and tab.stored(:local, "diary.replaced") == cut_short
}

test "text that's no diary at all is set aside too, and the open night is saved afresh" {
  tab = open_game()
  play(tab, [4])
  tab.store(:local, "diary", "not a diary")
  play(tab, [4])
  tab.reload()
  expect map_moves(tab) == "4? 4?" and tab.stored(:local, "diary.unread") == "not a diary"
}

test "a night's number that's out of range costs no map" {
  tab = open_game()
  for latest in ["0", "9223372036854775807"] {
    tab.store(:local, "diary", `{"latest":` + latest + `,"entries":[[1,{"deeds":[{"play":4}]}]]}`)
    tab.reload()
    go_to_night(tab, 1)
    expect map_moves(tab) == "4?"
  }
}
