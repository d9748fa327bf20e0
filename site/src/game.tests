import test_tabs { css, wait }
import ./helpers { before_the_slip, headline, lose, map_moves, open_game, play, settle, stair }

with test_tabs

test "a reload keeps the guesses, the branches and the place" {
  tab = lose()
  helpers.guess(tab, 4)
  tab.reload()
  expect headline(tab) == "Which step woke you?" and map_moves(tab) == "4? 4? 3? 2- 2-"
  helpers.guess(tab, 3)
  tab.click("Resume the dream here")
  tab.reload()
  expect stair(tab) == before_the_slip and map_moves(tab) == "4+ 4+ 3! 2- 2-"
}

test "a reload in the middle of a move doesn't take it back" {
  tab = open_game()
  tab.press("3")
  wait(100ms)
  tab.reload()
  expect map_moves(tab) == "3?"
}

test "two tabs share one dream, even when both move at once" {
  first = open_game()
  second = open_game()
  first.press("4")
  second.press("4")
  settle()
  expect map_moves(first) == "4? 4?" and map_moves(second) == "4? 4?"
  expect stair(first) == before_the_slip and stair(second) == before_the_slip
}

test "a tab that missed another's moves catches up, and doesn't erase them" {
  tab = open_game()
  theirs = `{"entries":[[1,{"deeds":[{"play":4},{"play":4}]}]]}`
  tab.store(:local, "diary", theirs, is_heard: false)
  play(tab, [3])
  expect map_moves(tab) == "4? 4?" and stair(tab) == before_the_slip
}

test "the game goes on when nothing can be saved, or what's saved is damaged" {
  tab = open_game()
  tab.store(:local, "diary", "not a diary")
  tab.reload()
  tab.set_storage_full(true)
  play(tab, [4, 4])
  expect stair(tab) == before_the_slip

  // What couldn't be saved still lasts for the visit.
  for number in [2, 1] {
    tab.click(css(".night"))
    tab.click(css(".nights button:nth-of-type({number})"))
  }

  expect stair(tab) == before_the_slip
}
