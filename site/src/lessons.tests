// What else could have been played, as a won night's map shows it.
import test_tabs { BrowserTab, css, wait }
import ./helpers/arrows { arrow, covered_numbers }
import ./helpers/boxes { chosen_mark, is_on_screen, shows_mark }
import ./helpers/diaries { diary_after, first_night, second_night }
import ./helpers/playing { guess, lose, open_dream, open_game, play, resume_at_the_start, settle }
import ./helpers/reading {
  before_the_slip, dreams_button, headline, lines, listed_dreams, map_moves, stair,
}

with test_tabs

const win = "4 4 2 3 1 1"

fn open_after(attempts: List<Str>) -> BrowserTab { open_game(diary: diary_after([(1, attempts)])) }

// Clicks a mark on the map, by its place in the order that `map_moves` has.
fn look_at(tab: BrowserTab, place: Int) {
  tab.click(css(".chart button:nth-of-type({place})"))
  wait(1s)
}

fn buttons(tab: BrowserTab) -> List<Text> { tab.texts(css(".story .row button")) }

// The arrows of night 1 that begin on step 4, and on step 3 if it has the lowest sleepwalker.
fn arrow_from_4(tab: BrowserTab, tip: (F64, F64)) -> Text {
  arrow(tab, (193.0, 146.0), (141.0, 159.0), (177.0, 242.0), tip)
}

fn arrow_from_3(tab: BrowserTab) -> Text {
  arrow(tab, (248.0, 274.0), (238.0, 287.0), (270.0, 370.0), (270.0, 370.0))
}

// Whether there's a single arrow from step 3 to an empty step 2, by the ghost at its end.
fn has_ghost(tab: BrowserTab) -> Bool {
  zoom = tab.bounding_box(css("#stair")).width / 640.0
  100 < tab.color_at(css("#stair"), 311.0 * zoom, 351.0 * zoom).a < 255
}

test "a night that's never been won has no lists" {
  tab = lose()
  tab.click("Just show me")
  expect headline(tab) == "Move 3 is the step that woke you." and lines(tab).is_empty()
  expect tab.is_visible("You go from step 3 to step 2, and step 3 vanishes.")
  tab.press("left")
  expect headline(tab) == "Move 2 held." and lines(tab).is_empty()
}

test "once it's won, a move that held or was missed lists every move, however it's reached" {
  set_time_limit(120s)
  tab = open_after(["4 4 3 2 2", "3 4 4 2", ""])
  look_at(tab, 6)
  expect headline(tab) == "Move 1 is the step that woke you."
  expect lines(tab).is_empty() and has_ghost(tab)
  tab.click("Resume the dream here")
  play(tab, [4, 4, 2, 3, 1, 1])
  expect map_moves(tab) == "4+ 4+ 3! 2- 2- 2+ 3+ 1+ 1+ 3! 4- 4- 2-"
  look_at(tab, 10)
  expect lines(tab).size == 2 and not has_ghost(tab)

  look_at(tab, 3)
  expect headline(tab) == "Move 3 is the step that woke you." and stair(tab) == before_the_slip
  expect lines(tab) == ["3 → 2: shadows home in 3 moves your move", "2 → 1: you're home in 4 moves"]
  expect tab.texts(css(".note")) == ["It took step 3 out of a shadow's way."]
  expect buttons(tab) == ["See the refutation", "Resume the dream here", "Back to the morning"]

  look_at(tab, 6)
  expect headline(tab) == "Move 3 held." and stair(tab) == before_the_slip
  expect lines(tab) == ["3 → 2: shadows home in 3 moves", "2 → 1: you're home in 4 moves your move"]
  expect buttons(tab) == ["Resume the dream here", "Back to the morning"]
  tab.press("right")
  expect lines(tab)
    == ["3 → 1: you're home in 3 moves your move", "1 → bed: shadows home in 3 moves"]
  tab.press("right")
  expect lines(tab) == ["1 → bed: you're home in 2 moves your move"]

  look_at(tab, 4)
  expect headline(tab) == "Move 4 came too late." and lines(tab).is_empty()
}

test "after a reload, the stair draws every move, clear of its numbers" {
  set_time_limit(120s)
  tab = open_after(first_night)
  tab.reload()
  look_at(tab, 1)
  expect lines(tab)
    == ["4 → bed: you're home in 6 moves your move", "3 → 2: shadows home in 4 moves"]
  expect arrow_from_4(tab, (306.0, 664.0)) == "solid green tick, ringed"
  expect arrow_from_3(tab) == "dashed red cross" and covered_numbers(tab).is_empty()
}

fn storage(tab: BrowserTab) -> List<(Text, Text?)> {
  tab.stored_keys(:local).map(key => (key, tab.stored(:local, key)))
}

test "a list solves no mystery, makes no recurring dream, and saves nothing" {
  tab = open_after(["4 3", win])
  saved = storage(tab)
  look_at(tab, 3)
  expect lines(tab) == ["4 → 2: you're home in 5 moves your move", "3 → 2: shadows home in 4 moves"]
  look_at(tab, 2)
  expect headline(tab) == "Move 2 is still a mystery." and lines(tab).is_empty()
  expect map_moves(tab) == "4+ 3? 4+ 2+ 3+ 1+ 1+" and storage(tab) == saved
  expect dreams_button(tab) == "Recurring dreams" and listed_dreams(tab).is_empty()
}

test "a later loss lists its missed step once that's found, and its refutation has no list" {
  set_time_limit(120s)
  tab = open_after([win])
  resume_at_the_start(tab)
  play(tab, [4, 3, 4, 2, 2])
  expect headline(tab) == "Which step woke you?" and lines(tab).is_empty()
  tab.click(each("Just show me", "It was move 2"))
  wait(1s)
  taught: List<Text> = ["4 → 2: you're home in 5 moves", "3 → 2: shadows home in 4 moves your move"]
  expect headline(tab) == "Move 2 is the step that woke you." and lines(tab) == taught
  expect arrow_from_4(tab, (226.0, 370.0)) == "solid green tick"
  expect arrow_from_3(tab) == "dashed red cross, ringed"

  // The list never outlasts its position.
  before = stair(tab)
  always(
    () => lines(tab).is_empty() or stair(tab) == before,
    () => {
      tab.click("See the refutation")
      settle()
    },
  )

  expect headline(tab) == "Now every try loses." and stair(tab) != before
  expect arrow_from_4(tab, (226.0, 370.0)).contains("other")
  tab.click("Back to the missed step")
  expect lines(tab) == taught
}

const waiting = "This race has moved on from here, so your other moves stay hidden until it's over."

test "in a later race, only a list that would judge one of its moves waits, and says so" {
  set_time_limit(120s)
  tab = open_after([win, "4"])
  look_at(tab, 2)
  expect lines(tab).size == 2 and not tab.is_visible(waiting)
  tab.click("Back to the race")
  play(tab, [3])
  look_at(tab, 2)
  expect headline(tab) == "Move 2 held." and lines(tab).is_empty() and tab.is_visible(waiting)
  expect arrow_from_3(tab).contains("other")
  for place in [1, 3] {
    look_at(tab, place)
    expect lines(tab).size == 2 and not tab.is_visible(waiting)
  }

  look_at(tab, 7)
  expect headline(tab) == "Move 2 is still a mystery." and not tab.is_visible(waiting)
  resume_at_the_start(tab)
  look_at(tab, 2)
  expect lines(tab).size == 2
}

test "a missed step's list waits for a sound move, just as for a slip" {
  tab = open_game(diary: diary_after([(2, ["4 3 3 3 1 1", "3 4 1 3 2 2", "3 4 2"])]))
  tab.click("Move 3, from step 1 to the bed: the missed step")
  expect lines(tab).is_empty() and tab.is_visible(waiting)
}

test "while a guess is owed, only the moves that are known to have held have lists" {
  set_time_limit(120s)
  tab = open_after([win, "4 4 3"])
  play(tab, [2, 2])
  expect lines(tab).is_empty()
  tab.press("left")
  expect headline(tab) == "Which step woke you?" and tab.has_text(css(".reading"), "look later")
  expect lines(tab) == ["4 → 2: you're home in 5 moves your move", "3 → 2: shadows home in 4 moves"]
  expect buttons(tab) == ["It was move 2", "Just show me"]
  guess(tab, 4)
  expect lines(tab).is_empty()
  guess(tab, 3)
  expect lines(tab) == ["3 → 2: shadows home in 3 moves your move", "2 → 1: you're home in 4 moves"]
}

// Moves of the second night that have three lines. The last has two notes as well.
const long_lists: List<(Text, List<Text>)> = [
  (
    "Move 3, from step 2 to the bed: still winnable",
    [
      "3 → 1: you're home in 4 moves",
      "2 → bed: you're home in 4 moves your move",
      "1 → bed: shadows home in 4 moves",
    ],
  ),
  (
    "Move 2, from step 1 to the bed: the missed step",
    [
      "4 → 2: you're home in 5 moves",
      "3 → 2: shadows home in 4 moves",
      "1 → bed: shadows home in 5 moves your move",
    ],
  ),
  (
    "Move 2, from step 3 to step 2: the missed step",
    [
      "4 → 2: you're home in 5 moves",
      "3 → 2: shadows home in 4 moves your move",
      "1 → bed: shadows home in 5 moves",
    ],
  ),
]

fn expect_within_reach(tab: BrowserTab, width: Int) {
  wait(1s)
  if width == 1280 {
    expect is_on_screen(tab, css(".story")) and shows_mark(tab, chosen_mark)
  }

  expect not tab.overflows_horizontally(css("html"))
  for target in [1, 2, 3].map(place => css(".lines li:nth-of-type({place})")) + buttons(tab) {
    tab.hover(target)
    expect is_on_screen(tab, target) and not tab.overflows_horizontally(target)
  }
}

test "on any screen, every line and button can be reached, and a wide one shows the mark too" {
  set_time_limit(120s)
  (width, height) = each((1280, 720), (360, 560), (800, 380))
  tab = open_game(diary: diary_after([(2, second_night)]))
  tab.resize(width, height)
  for (mark, expected) in long_lists {
    tab.click(mark)
    expect lines(tab) == expected
    expect_within_reach(tab, width)
  }
}

test "the card for guessing fits too, with a list and two rows of moves" {
  set_time_limit(120s)
  (width, height) = each((1280, 720), (360, 560), (800, 380))
  tab = open_game(diary: diary_after([(2, ["4 3 3 3 1 1", "3 4 2 1 3"])]))
  tab.resize(width, height)
  play(tab, [2])
  guess(tab, 3)
  expect headline(tab) == "Which step woke you?" and lines(tab) == long_lists[0].1
  expect_within_reach(tab, width)
}

test "a recurring dream has no list but its lesson, and leaves its night's lists as they were" {
  set_time_limit(120s)
  tab = open_game(diary: diary_after([(2, second_night)]))
  marks = map_moves(tab)
  open_dream(tab, 1)
  play(tab, [3, 4, 2, 2])
  tab.click("Just show me")
  expect tab.texts(css(".standing")) == ["That race counted. 0 of 3 · Due"]
  tab.click("Back to night 2")
  expect headline(tab) == "You sleep till morning." and lines(tab).is_empty()
  expect map_moves(tab) == marks and tab.is_visible("4 jolts")
  for (mark, expected) in long_lists {
    tab.click(mark)
    expect lines(tab) == expected
  }

  open_dream(tab, 1)
  play(tab, [4, 2, 3, 2, 1])
  tab.press("right")
  expect headline(tab) == "Move 3 held." and lines(tab).is_empty()
}
