import test_tabs { css, wait }
import ./helpers/arrows { arrow, covered_numbers }
import ./helpers/boxes { is_on_screen }
import ./helpers/diaries { diary_after, first_night, second_night }
import ./helpers/playing {
  dream_loss, dream_move_3, jolted_win_and_dream, open_dream, open_game, play, settle,
}
import ./helpers/reading { before_the_slip, eyebrow, headline, lines, stair }

with test_tabs

test "a win shows the first position with every move, and offers this dream and the next" {
  set_time_limit(120s)
  tab = dream_move_3()
  for outcome in ["That race counted.", "That was practice."] {
    expect lines(tab).is_empty()
    play(tab, [2, 3, 1, 1])
    expect lines(tab)
      == ["3 → 2: shadows home in 3 moves", "2 → 1: you're home in 4 moves your move"]
    expect stair(tab) == before_the_slip and tab.count(css(".landing")) == 0
    expect tab.texts(css(".standing")) == ["{outcome} 1 of 3 · Due tomorrow"]
    tab.click(if outcome == "That race counted." { "Dream it again" } else { "Next dream" })
  }

  // Once it's lost, this is the only one that's due.
  expect eyebrow(tab) == "Recurring dream · night 1, move 1"
  play(tab, [3, 4, 4, 2])
  tab.click("Just show me")
  expect tab.is_visible("Dream it again") and not tab.is_visible("Next dream")
}

test "a loss shows its lesson once the missed step is found, and after any look back" {
  set_time_limit(120s)
  tab = dream_move_3()
  play(tab, [2])
  before = stair(tab)
  play(tab, [1, 3, 2])
  tab.click("It was move 3")
  tab.press("right")
  expect lines(tab).is_empty()
  tab.click("It was move 4")
  taught: List<Text> = [
    "3 → 1: you're home in 3 moves",
    "1 → bed: shadows home in 3 moves your move",
  ]
  expect lines(tab) == taught and stair(tab) == before
  tab.click("See the refutation")
  settle()
  expect lines(tab).is_empty()
  tab.click("Back to the missed step")
  expect lines(tab) == taught and stair(tab) == before
}

test "a lesson says whether its own race counted, after a look back or a guess" {
  set_time_limit(120s)
  tab = jolted_win_and_dream()
  tab.press("right")
  expect headline(tab) == "Move 4 held."
  expect tab.texts(css(".story button")) == ["Back to the lesson", "Back to night 2"]
  tab.click("Back to the lesson")
  expect tab.texts(css(".standing")) == ["That race counted. 1 of 3 · Due tomorrow"]
  tab.click("Dream it again")
  play(tab, dream_loss)
  tab.click("It was move 3")
  expect eyebrow(tab) == "Found at the first guess"
  expect tab.texts(css(".standing")) == ["That was practice. 1 of 3 · Due tomorrow"]
}

test "a dream can't be dreamed again while another tab has its night under way" {
  set_time_limit(120s)
  tab = dream_move_3()
  play(tab, [2, 3, 1, 1])
  tab.store(:local, "diary", diary_after([(1, first_night + ["4"]), (2, ["3"])]))
  settle()
  expect tab.is_disabled("Dream it again") and not tab.is_visible("Next dream")
  expect tab.has_text(css(".standing"), "Finish night 1 first")
}

test "each of the second night's dreams is won its own way, one after another" {
  set_time_limit(120s)
  tab = open_game(diary: diary_after([(2, second_night)]))
  open_dream(tab, 1)
  play(tab, [4, 2, 3, 2, 1])
  expect lines(tab) == [
    "4 → 2: you're home in 5 moves your move",
    "3 → 2: shadows home in 4 moves",
    "1 → bed: shadows home in 5 moves",
  ]

  for moves in [[3, 2, 1], [3, 1, 1]] {
    tab.click("Next dream")
    play(tab, moves)
    expect headline(tab) == "This time you sleep till morning."
  }

  expect not tab.is_visible("Next dream")
  tab.click("Back to night 2")
  expect eyebrow(tab) == "Night 2 is won"
}

test "on any screen, three arrows can be told apart, and every button can be reached" {
  set_time_limit(120s)
  (width, height) = each((1280, 720), (360, 560), (800, 380))
  tab = open_game(diary: diary_after([(2, second_night)]))
  tab.resize(width, height)
  open_dream(tab, 1)
  play(tab, [4, 2, 3, 2, 1])
  expect arrow(tab, (237.0, 229.0), (136.0, 235.0), (163.0, 305.0), (199.0, 412.0))
    == "solid green tick, ringed"
  expect arrow(tab, (278.0, 336.0), (220.0, 342.0), (243.0, 412.0), (243.0, 412.0))
    == "dashed red cross"
  expect arrow(tab, (345.0, 551.0), (326.0, 570.0), (342.0, 664.0), (342.0, 664.0))
    == "dashed red cross"

  parts: List<Text> = [css("h1"), css(".night"), css(".recurring"), "Sound", css("#stair")]
  for index, part in parts {
    expect is_on_screen(tab, part)
    for other in parts[..index] {
      expect not tab.bounding_box(part).overlaps(tab.bounding_box(other))
    }
  }

  expect not tab.overflows_horizontally(css("html"))
  for button in ["Next dream", "Dream it again", "Back to night 2"] {
    tab.hover(button)
    expect is_on_screen(tab, button)
  }

  open_dream(tab, 3)
  wait(1s)
  expect eyebrow(tab) == "Recurring dream · night 2, move 4" and is_on_screen(tab, css("#stair"))
}

test "the long arrow of night 1, move 1 leaves the steps' numbers clear" {
  set_time_limit(120s)
  tab = open_game(diary: diary_after([(1, first_night)]))
  open_dream(tab, 1)
  play(tab, [4, 4, 2, 3, 1, 1])
  expect covered_numbers(tab).is_empty()
  expect arrow(tab, (193.0, 146.0), (141.0, 159.0), (177.0, 242.0), (306.0, 664.0))
    == "solid green tick, ringed"
}
