// What's been played is there on the next visit. The tests in saving/ are of what can go wrong.
import test_tabs { wait }
import ./helpers/playing { go_to_night, guess, lose, open_game }
import ./helpers/reading { before_the_slip, headline, map_moves, stair }
import ./rules/helpers { first_release_diary }

with test_tabs

test "a reload keeps the guesses, the branches and the place" {
  tab = lose()
  guess(tab, 4)
  tab.reload()
  expect headline(tab) == "Which step woke you?" and map_moves(tab) == "4? 4? 3? 2- 2-"
  guess(tab, 3)
  tab.click("Resume the dream here")
  tab.reload()
  expect stair(tab) == before_the_slip and map_moves(tab) == "4+ 4+ 3! 2- 2-"
}

// Like rules/saves.tests, this pins what people have saved, so its answers must never change.
test "a diary from the first release opens with the same maps, at the same places" {
  tab = open_game(diary: first_release_diary)
  expect map_moves(tab) == "4! 5- 5- 3- 3- 3- 1- 5- 5- 1- 5?"
  expect stair(tab)
    == "Step 5, stone: 1 sleepwalker. Step 4 is gone. Step 3 is gone. Step 2, mist: 1 shadow. "
      + "Step 1, stone: 1 sleepwalker and 1 shadow. The bed: 1 sleepwalker and 1 shadow."

  go_to_night(tab, 11)
  expect map_moves(tab) == "5+ 4! 2- 1- 6- 4- 6- 6- 1- 4- 6- 3- 2- 6? 5?"
  expect stair(tab)
    == "Step 7, stone: 1 shadow. Step 6, mist: 1 sleepwalker. Step 5, stone: empty. "
      + "Step 4, stone: 1 sleepwalker and 1 shadow. Step 3, mist: 1 sleepwalker. "
      + "Step 2, stone: empty. Step 1, mist: 1 shadow. The bed: empty."

  go_to_night(tab, 13)
  expect map_moves(tab) == "4+ 5! 1- 4- 2- 1+ 5+ 3+ 4+ 2+ 5! 4- 4- 4- 1-"
  expect stair(tab)
    == "Step 6, stone: empty. Step 5, mist: 1 sleepwalker and 1 shadow. "
      + "Step 4, mist: 1 sleepwalker. Step 3, mist: empty. Step 2, stone: 2 shadows. "
      + "Step 1 is gone. The bed: 1 sleepwalker."
}

test "a reload in the middle of a move doesn't take it back" {
  tab = open_game()
  tab.press("3")
  wait(100ms)
  tab.reload()
  expect map_moves(tab) == "3?"
}
