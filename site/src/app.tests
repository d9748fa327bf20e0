import test_tabs { becomes_true, css, wait }
import ./helpers/playing { lose, open_game, play, settle }
import ./helpers/reading { before_the_slip, headline, listed_nights, map_moves, stair }
import ./rules/nights { Night }

with test_tabs

const after_one_move = "Step 4, stone: 1 sleepwalker and 1 shadow. Step 3, mist: 1 sleepwalker. "
  + "Step 2, stone: 1 shadow. Step 1, mist: 1 shadow. The bed: 1 sleepwalker."

test "the page opens on the first night's stair" {
  tab = open_game()
  expect tab.is_visible("Night 1 · The Short Way Down")
  expect stair(tab)
    == "Step 4, stone: 2 sleepwalkers and 2 shadows. Step 3, mist: 1 sleepwalker. "
      + "Step 2, stone: 1 shadow. Step 1, mist: empty. The bed: empty."
  expect tab.count(css(".landing")) == 2
}

test "the example in README.md runs as shown" {
  tab = open_game()
  play(tab, [4, 4, 3, 2, 2])
  expect headline(tab) == "Which step woke you?"
  for _ in 0..2 { tab.press("right") }
  for (control, expected) in [
    ("It was move 3", "Move 3 is the step that woke you."),
    ("See the refutation", "Now every try loses."),
    ("Play it out", "The shadows are home first."),
  ] {
    tab.click(control)
    settle()
    expect headline(tab) == expected
  }

  tab.click("Resume the dream")
  expect stair(tab) == before_the_slip
  play(tab, [2, 3, 1, 1])
  expect headline(tab) == "You sleep till morning."
}

test "a click on a step moves from it, and the shadows answer" {
  tab = open_game(is_calm: false)
  tab.click("Move from step 4 to the bed")
  settle()
  expect stair(tab) == after_one_move
  expect tab.is_visible("You go from step 4 to the bed. A shadow goes from step 4 to step 1.")
}

test "keys do nothing during a move, or for a step with no sleepwalker" {
  tab = open_game()
  play(tab, [2, 0, 9])
  tab.press("4")
  tab.press("3")
  wait(1s)
  tab.press("4")
  settle()
  expect stair(tab) == after_one_move
}

test "a key does nothing with Ctrl, Alt or Meta, and moves just once when it's held down" {
  tab = open_game()
  for modifier in ["ctrl", "alt", "meta"] {
    tab.press("{modifier}+4")
    settle()
    expect map_moves(tab) == ""
  }

  tab.key_down("4")
  for _ in 0..20 {
    wait(250ms)
    tab.key_repeat("4")
  }

  tab.key_up("4")
  settle()
  expect map_moves(tab) == "4?"
}

test "the top step of the tallest stair has a key too" {
  tab = open_game(diary: `{"latest":12}`)
  play(tab, [7])
  expect tab.has_text(css(".reading"), "You go from step 7 to step 5.")
}

test "the winning line ends in the morning" {
  tab = open_game()
  play(tab, [4, 4, 2, 3, 1, 1])
  expect headline(tab) == "You sleep till morning."
  expect tab.count(css(".landing")) == 0
  expect tab.has_text(
    css(".story"),
    "after 6 moves, and the sun finds 2 shadows still on the stair",
  )

  // Four of the six moves are a choice of two, of which one wins.
  expect tab.texts(css(".tally dd")) == ["0", "1 in 16"]
  tab.click("On to night 2")
  expect tab.is_visible("Night 2 · Company on the Stairs") and tab.count(css(".chart button")) == 0
  expect listed_nights(tab)[..2] == ["Won without a jolt", "Not yet dreamed"]
}

test "the last night that can be numbered has a morning too, and no night after it" {
  last = Night(Int.max_value())
  tab = open_game(diary: "\{\"latest\":{last}}")
  var solver = Solver()
  var position = nights.dream_for(last, edit solver).position(dream.start)
  while not position.is_over() {
    from = solver.best_move(position)
    if position.turn == :sleepers { play(tab, [from]) }
    position = position.after(from)
  }

  expect headline(tab) == "You sleep till morning." and tab.count(css(".story button")) == 0
}

test "a loss ends with a jolt, and the sky gives way to the bedroom wall" {
  tab = open_game()
  play(tab, [4, 4, 3, 2])
  tab.set_reduced_motion(false)
  dream_sky = tab.color_at(css(".sky"), 20.0, 780.0)
  expect dream_sky.r > dream_sky.g
  tab.press("2")
  expect becomes_true(20s, () => tab.count(css(".jolted")) == 1)
  expect headline(tab) == "Which step woke you?"
  settle()
  wall = tab.color_at(css(".sky"), 20.0, 780.0)
  expect wall.r < wall.g and tab.count(css(".jolted")) == 0
}

test "the sound stays off once it's turned off" {
  tab = open_game()
  expect tab.attribute("Sound", "aria-pressed") == "true"
  tab.click("Sound")
  tab.reload()
  expect tab.attribute("Sound", "aria-pressed") == "false"
}

test "nothing that's pressed at random breaks the page, from a loss onward" {
  set_time_limit(120s)
  tab = lose()
  tab.run_random_steps(60)
}
