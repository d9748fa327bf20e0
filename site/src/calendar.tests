import test_tabs { BrowserTab, css, wait }
import ./helpers/playing { go_to_night, lose, open_game, play, resume_at_the_start, settle }
import ./helpers/reading { headline, listed, map_moves, stair }

with test_tabs

test "each night keeps its own map, and the list says how each stands" {
  tab = lose()
  go_to_night(tab, 2)
  play(tab, [4])
  tab.click(css(".night"))
  expect tab.texts(css(".nights small"))[..3]
    == ["1 jolt so far", "Still dreaming", "Not yet dreamed"]

  // Keys that are pressed in the dialog don't reach the stair.
  play(tab, [3])
  tab.press("escape")
  expect map_moves(tab) == "4?"
  go_to_night(tab, 1)
  expect headline(tab) == "Which step woke you?" and map_moves(tab) == "4? 4? 3? 2? 2?"
}

test "leaving in the middle of a move doesn't carry it into the next night" {
  tab = open_game()
  tab.press("4")
  wait(100ms)
  go_to_night(tab, 13)
  fresh = stair(tab)
  settle()
  expect stair(tab) == fresh and map_moves(tab) == ""
  tab.reload()
  expect tab.is_visible("Night 13 · A Stray Dream") and stair(tab) == fresh
  go_to_night(tab, 1)
  expect map_moves(tab) == "4?"
}

test "a night that's been won stays won in the list, and keeps its jolts, whatever is done next" {
  set_time_limit(120s)
  tab = open_game()
  play(tab, [4, 4, 2, 3, 1, 1])
  resume_at_the_start(tab)
  expect_listed(tab, "Won without a jolt")
  play(tab, [4, 4, 3])
  expect_listed(tab, "Won without a jolt")
  play(tab, [2, 2])
  expect_listed(tab, "Won, with 1 jolt")
  tab.click("Just show me")
  expect_listed(tab, "Won, with 1 jolt")
  resume_at_the_start(tab)
  expect_listed(tab, "Won, with 1 jolt")
  play(tab, [3, 4, 2, 4])
  go_to_night(tab, 2)
  expect_listed(tab, "Won, with 2 jolts")
}

// The first night is listed as won, in these words, before a reload and after it.
fn expect_listed(tab: BrowserTab, words: Str) {
  expect listed(tab, 1) == words
  tab.reload()
  tab.click(css(".night"))
  expect tab.texts(css(".nights .won small")) == [words]
  tab.press("escape")
}

expect standing(Entry { deeds: [:play(4)], jolts: 2, is_won: true }) == "Won, with 2 jolts"
