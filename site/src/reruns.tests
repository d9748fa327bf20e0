// Playing a recurring dream.
import test_tabs { css, wait }
import ./helpers/diaries { diary_after, first_night }
import ./helpers/playing { dream_move_3, go_to_night, open_dream, open_game, play, settle }
import ./helpers/reading {
  before_the_slip, eyebrow, headline, listed, listed_dreams, map_moves, stair,
}

with test_tabs

test "a dream starts before its missed step, counts on from there, and changes no night" {
  set_time_limit(120s)
  tab = dream_move_3()
  diary = tab.stored(:local, "diary")
  expect stair(tab) == before_the_slip
  for index, from in [2, 3, 1, 1] {
    expect eyebrow(tab) == "Recurring dream · night 1, move {3 + index}"
    expect tab.count(css(".map")) == 0 and not tab.has_text(css(".story"), "been here before")
    play(tab, [from])
  }

  expect headline(tab) == "This time you sleep till morning."
  tab.click("Back to night 2")
  expect eyebrow(tab) == "Dreaming · move 2" and map_moves(tab) == "3?"
  expect listed(tab, 1) == "Won, with 2 jolts" and tab.stored(:local, "diary") == diary
}

test "the old slip has to be guessed again, and is refuted as usual, with no resuming" {
  set_time_limit(120s)
  tab = dream_move_3()
  play(tab, [3, 2, 2])
  expect headline(tab) == "Which step woke you?" and tab.count(css("[data-verdict]")) == 0
  expect tab.texts(css(".moves b")) == ["3", "4", "5"]
  tab.click("Move 5, from step 2 to step 1")
  tab.click("It was move 5")
  expect tab.has_text(css(".reading"), "look earlier")
  for (control, expected) in [
    ("Just show me", "Move 3 is the step that woke you."),
    ("See the refutation", "Now every try loses."),
    ("Play it out", "The shadows are home first."),
  ] {
    tab.click(control)
    settle()
    expect headline(tab) == expected and not tab.has_text(css(".story"), "Resume")
    expect tab.is_visible("Back to night 2") and tab.count(css(".map")) == 0
  }

  expect eyebrow(tab) == "The refutation of move 3"
}

test "a new slip is guessed among this race's moves, and makes no dream" {
  set_time_limit(120s)
  tab = dream_move_3()
  play(tab, [2, 1, 3, 2])
  expect tab.texts(css(".moves b")) == ["3", "4", "5", "6"]
  tab.click("It was move 3")
  expect tab.has_text(css(".reading"), "look later")
  tab.press("right")
  tab.click("It was move 4")
  expect headline(tab) == "Move 4 is the step that woke you."
  tab.press("left")
  expect headline(tab) == "Move 3 held." and not tab.has_text(css(".story"), "Resume")
  expect listed_dreams(tab).size == 2
}

test "a dream has a sky of its own, which a slip doesn't change" {
  tab = dream_move_3()
  wait(1s)
  sky = tab.color_at(css(".sky"), 20.0, 780.0)
  play(tab, [3])
  expect sky.g > sky.r + 40 and tab.color_at(css(".sky"), 20.0, 780.0) == sky
  go_to_night(tab, 2)
  wait(1s)
  night_sky = tab.color_at(css(".sky"), 20.0, 780.0)
  expect night_sky.g < night_sky.r and eyebrow(tab) == "Dreaming · move 2"
}

test "a move that's playing out stays in its own race" {
  tab = open_game(diary: diary_after([(1, first_night), (2, [])]))
  tab.press("3")
  open_dream(tab, 2)
  settle()
  expect stair(tab) == before_the_slip
  tab.press("2")
  tab.click("Back to night 2")
  settle()
  expect eyebrow(tab) == "Dreaming · move 2" and map_moves(tab) == "3?"
}

test "another tab's move on the open night doesn't disturb a dream, and is there afterward" {
  set_time_limit(120s)
  tab = dream_move_3()
  other = open_game()
  tab.press("2")
  play(other, [4])
  expect eyebrow(tab) == "Recurring dream · night 1, move 4"
  tab.click("Back to night 2")
  expect map_moves(tab) == "3? 4?" and stair(tab) == stair(other)
}

test "nothing that's pressed at random breaks the page, from a lost dream onward" {
  set_time_limit(120s)
  tab = dream_move_3()
  play(tab, [3, 2, 2])
  tab.run_random_steps(60)
}
