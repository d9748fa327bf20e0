import test_tabs { css, wait }
import ./helpers { go_to_night, headline, lose, map_moves, open_game, play, settle, stair }

with test_tabs

test "each night keeps its own map, and the list says how each stands" {
  tab = lose()
  go_to_night(tab, 2)
  play(tab, [4])
  tab.click(css(".night"))
  expect tab.texts(css(".nights small"))[..3]
    == ["1 jolt so far", "Still dreaming", "Not yet dreamed"]

  // Keys that are pressed in the dialog don't reach the stair.
  play(tab, [3])
  tab.press("escape")
  expect map_moves(tab) == "4?"
  go_to_night(tab, 1)
  expect headline(tab) == "Which step woke you?" and map_moves(tab) == "4? 4? 3? 2? 2?"
}

test "leaving in the middle of a move doesn't carry it into the next night" {
  tab = open_game()
  tab.press("4")
  wait(100ms)
  go_to_night(tab, 13)
  fresh = stair(tab)
  settle()
  expect stair(tab) == fresh and map_moves(tab) == ""
  tab.reload()
  expect tab.is_visible("Night 13 · A Stray Dream") and stair(tab) == fresh
  go_to_night(tab, 1)
  expect map_moves(tab) == "4?"
}

expect standing(Entry { deeds: [:play(4)], jolts: 2, is_won: true }) == "Won, with 2 jolts"
