import test_tabs { BrowserTab, css }
import ./helpers {
  before_the_slip, diary_after, dream_move_3, eyebrow, first_night, headline, open_dream, open_game,
  play, second_night, settle, stair,
}

with test_tabs

fn lines(tab: BrowserTab) -> List<Text> { tab.texts(css(".lines li")) }

test "a win shows the first position with every move, and offers this dream and the next" {
  set_time_limit(120s)
  tab = dream_move_3()
  for outcome in ["That race counted.", "That was practice."] {
    expect lines(tab).is_empty()
    play(tab, [2, 3, 1, 1])
    expect lines(tab)
      == ["3 → 2: shadows home in 3 moves", "2 → 1: you're home in 4 moves your move"]
    expect stair(tab) == before_the_slip and tab.count(css(".landing")) == 0
    expect tab.texts(css(".standing")) == ["{outcome} 1 of 3 · Due tomorrow"]
    tab.click(if outcome == "That race counted." { "Dream it again" } else { "Next dream" })
  }

  // Once it's lost, this is the only one that's due.
  expect eyebrow(tab) == "Recurring dream · night 1, move 1"
  play(tab, [3, 4, 4, 2])
  tab.click("Just show me")
  expect tab.is_visible("Dream it again") and not tab.is_visible("Next dream")
}

test "a loss shows its lesson once the missed step is found, and after any look back" {
  set_time_limit(120s)
  tab = dream_move_3()
  play(tab, [2])
  before = stair(tab)
  play(tab, [1, 3, 2])
  tab.click("It was move 3")
  tab.press("right")
  expect lines(tab).is_empty()
  tab.click("It was move 4")
  taught: List<Text> = [
    "3 → 1: you're home in 3 moves",
    "1 → bed: shadows home in 3 moves your move",
  ]
  expect lines(tab) == taught and stair(tab) == before
  tab.click("See the refutation")
  settle()
  expect lines(tab).is_empty()
  tab.click("Back to the missed step")
  expect lines(tab) == taught and stair(tab) == before
}

test "a dream can't be dreamed again while another tab has its night under way" {
  set_time_limit(120s)
  tab = dream_move_3()
  play(tab, [2, 3, 1, 1])
  tab.store(:local, "diary", diary_after([(1, first_night + ["4"]), (2, ["3"])]))
  settle()
  expect tab.is_disabled("Dream it again") and not tab.is_visible("Next dream")
  expect tab.has_text(css(".standing"), "Finish night 1 first")
}

test "each of the second night's dreams is won its own way, one after another" {
  set_time_limit(120s)
  tab = open_game(diary: diary_after([(2, second_night)]))
  open_dream(tab, 1)
  play(tab, [4, 2, 3, 2, 1])
  expect lines(tab) == [
    "4 → 2: you're home in 5 moves your move",
    "3 → 2: shadows home in 4 moves",
    "1 → bed: shadows home in 5 moves",
  ]

  for moves in [[3, 2, 1], [3, 1, 1]] {
    tab.click("Next dream")
    play(tab, moves)
    expect headline(tab) == "This time you sleep till morning."
  }

  expect not tab.is_visible("Next dream")
  tab.click("Back to night 2")
  expect eyebrow(tab) == "Night 2 is won"
}
