import test_tabs { BrowserTab, css, role }
import ./helpers/playing { guess, lose, lose_twice, open_game, play, settle }
import ./helpers/reading { before_the_slip, eyebrow, headline, map_moves, stair }

with test_tabs

// The page's words and marks, apart from those that say which moves were made.
fn hints(tab: BrowserTab) -> List<Text> {
  tab.texts(css(".story > :not(.reading), .map header, .legend, [data-verdict]"))
}

test "a slip looks just like a sound move" {
  slipped = open_game()
  play(slipped, [4, 4, 3])
  sound = open_game(browser: "another")
  play(sound, [4, 4, 2])
  expect hints(slipped) == hints(sound)
  expect map_moves(slipped) == "4? 4? 3?" and map_moves(sound) == "4? 4? 2?"

  slipped.click("Move 3, from step 3 to step 2")
  expect headline(slipped) == "Move 3 is still a mystery."
  expect slipped.texts(css(".story button")) == ["Back to the race"]
  slipped.click("Back to the race")
  expect eyebrow(slipped) == "Dreaming · move 4"
}

test "each resumed dream adds a branch, and the earlier ones stay" {
  tab = lose()
  guess(tab, 3)
  tab.click("Resume the dream here")
  play(tab, [2, 1, 3, 2])
  expect map_moves(tab) == "4+ 4+ 3! 2- 2- 2? 1? 3? 2?"
  expect tab.is_disabled("Move 3, from step 3 to step 2: the missed step")
  guess(tab, 4)
  tab.click("Resume the dream here")
  play(tab, [3, 1, 1])
  expect map_moves(tab) == "4+ 4+ 3! 2- 2- 2+ 1! 3- 2- 3+ 1+ 1+"
  expect tab.is_visible("2 jolts")
  expect tab.count(role(:img, "Jolted awake")) == 2
    and tab.count(role(:img, "Slept till morning")) == 1

  expect tab.count(css(".chart path.walked")) == 6 and tab.count(css(".chart > svg path")) == 12
  boxes = tab.bounding_boxes(css(".chart button"))
  expect boxes[2].x == boxes[5].x and boxes[6].x == boxes[9].x
  expect boxes[0].y == boxes[4].y < boxes[5].y < boxes[9].y
}

test "the map resumes at an earlier move that held, and never after the missed step" {
  tab = lose()
  guess(tab, 3)
  tab.click("Move 4, from step 2 to the bed: already lost")
  expect tab.texts(css(".story button")) == ["Back to the missed step"]
  tab.click("Back to the missed step")
  expect stair(tab) == before_the_slip

  tab.click("Move 2, from step 4 to step 2: still winnable")
  remembered = stair(tab)
  tab.click("Resume the dream here")
  expect stair(tab) == remembered and eyebrow(tab) == "Dreaming · move 2"
  play(tab, [3])
  expect map_moves(tab) == "4+ 4+ 3! 2- 2- 3?"
}

test "a move on a later branch has its own number, and resumes where that branch began" {
  tab = lose()
  guess(tab, 3)
  tab.click("Resume the dream here")
  play(tab, [2, 3, 1, 1])
  tab.click("Move 4, from step 2 to the bed: already lost")
  expect headline(tab) == "Move 4 came too late."
  tab.click("Move 3, from step 2 to step 1: still winnable")
  expect headline(tab) == "Move 3 held." and tab.is_visible("The race was still yours after it.")
  tab.click("Resume the dream here")
  expect stair(tab) == before_the_slip

  // A third branch leaves from the start, and its line drops past the other two.
  tab.click("Move 1, from step 4 to the bed: still winnable")
  tab.click("Resume the dream here")
  play(tab, [3])
  moon = tab.bounding_box(css(".chart .sign:first-of-type"))
  mark = tab.bounding_box("Move 1, from step 3 to step 2")
  line = tab.bounding_box(css(".chart path.walked"))
  expect line.overlaps(moon) and line.overlaps(mark) and mark.y > moon.y + 2.0 * moon.height
}

test "a click on the map doesn't cut a move short" {
  tab = open_game()
  play(tab, [4])
  tab.press("4")
  tab.click("Move 1, from step 4 to the bed")
  settle()
  expect map_moves(tab) == "4? 4?" and tab.count(css(".landing")) == 2
}

test "the arrow keys don't follow an older attempt" {
  set_time_limit(120s)
  tab = lose_twice()
  play(tab, [4, 4, 2, 3, 1, 1])
  tab.click("Move 3, from step 3 to step 2: the missed step")
  for key in ["left", "right"] {
    tab.press(key)
    expect headline(tab) == "Move 3 is the step that woke you."
  }
}
