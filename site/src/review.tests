import test_tabs { BrowserTab, css, wait }
import ./helpers/playing { guess, lose, play, race_again, settle }
import ./helpers/reading { before_the_slip, eyebrow, headline, stair }

with test_tabs

test "a loss lists its moves, and shows the stair as it was before each" {
  tab = lose()
  expect tab.texts(css(".moves small")) == ["4 → bed", "4 → 2", "3 → 2", "2 → bed", "2 → 1"]
  expect tab.count(css("button[data-verdict]")) == 0
  tab.press("left")
  tab.press("right")
  tab.press("right")
  expect stair(tab) == before_the_slip
  expect tab.texts(css(".reading"))
    == ["You go from step 3 to step 2, and step 3 vanishes. A shadow goes from step 4 to step 2."]

  // A memory can't be played in.
  play(tab, [2])
  expect stair(tab) == before_the_slip
}

test "wrong guesses say which way to look, until the right one" {
  tab = lose()
  guess(tab, 2)
  expect tab.is_visible("Not this one. You could still win after it, so look later.")
  expect tab.is_disabled("It was move 2")
  guess(tab, 4)
  expect tab.is_visible("Not this one. The race was already lost, so look earlier.")
  expect tab.texts(css(".moves button:not([data-verdict]) b")) == ["3"]
  guess(tab, 3)
  expect headline(tab) == "Move 3 is the step that woke you."
  expect eyebrow(tab) == "Found in 3 guesses"
}

test "someone who gives up is shown the missed step" {
  tab = lose()
  guess(tab, 1)
  tab.click("Just show me")
  expect headline(tab) == "Move 3 is the step that woke you." and stair(tab) == before_the_slip
  expect eyebrow(tab) == "Wide awake"
}

test "the refutation answers every try, and resuming forgets them" {
  tab = lose()
  guess(tab, 3)
  expect tab.texts(css(".note")) == ["It took step 3 out of a shadow's way."]
  tab.click("See the refutation")
  settle()
  expect tab.texts(css(".tries button")) == ["Try 2 → bed shadows home in 2 moves"]
  tab.click(css(".tries button"))
  settle()
  expect tab.is_visible("You go from step 2 to the bed. A shadow goes from step 2 to the bed.")
  expect tab.texts(css(".tries button")) == ["Try 2 → 1 shadows home in 1 move"]
  play(tab, [2])
  expect headline(tab) == "The shadows are home first."

  tab.click("Resume the dream")
  expect stair(tab) == before_the_slip
  expect eyebrow(tab) == "Dreaming · move 3"
  expect tab.texts(css(".reading .missed")) == ["3"]
  play(tab, [2, 3, 1, 1])
  expect headline(tab) == "You sleep till morning."
}

test "a refutation plays itself out, and resuming cuts it short" {
  tab = lose()
  guess(tab, 3)
  tab.click("See the refutation")
  settle()
  tab.click("Play it out")
  settle()
  expect headline(tab) == "The shadows are home first."

  tab.click("See it again")
  settle()
  tab.click("Play it out")
  wait(300ms)
  tab.click("Resume the dream")
  settle()
  expect stair(tab) == before_the_slip and tab.count(css(".landing")) == 2
}

test "the same slip again needs no guess" {
  tab = lose()
  guess(tab, 3)
  tab.click("Resume the dream here")
  play(tab, [3, 2, 2])
  expect headline(tab) == "Move 3 is the step that woke you."
}

const old_slip = "Move 3, from step 3 to step 2: the missed step"

test "an old refutation has a way back to the race in hand" {
  tab = race_again([2])
  saved = tab.stored(:local, "diary")
  tab.click(old_slip)
  tab.click("See the refutation")
  settle()
  tab.click("Back to the race")
  expect eyebrow(tab) == "Dreaming · move 4"
  expect stair(tab)
    == "Step 4, stone: empty. Step 3, mist: 1 sleepwalker and 1 shadow. Step 2, stone: empty. "
      + "Step 1, mist: 1 sleepwalker and 1 shadow. The bed: 1 sleepwalker and 1 shadow."
  expect tab.stored(:local, "diary") == saved
}

// All that makes up the player's place: the card, the stair, the map and the diary.
fn place(tab: BrowserTab) -> (Text, Text?) { (tab.screen(), tab.stored(:local, "diary")) }

test "however far one looks back, one button returns to the same place, and saves nothing" {
  set_time_limit(120s)
  (moves, back): (List<Int>, Str) = each(
    ([], "Back to the race"),
    ([3, 1, 1], "Back to the morning"),
    ([1, 3, 2], "Back to the missed step"),
  )

  tab = race_again([2] + moves)
  if tab.is_visible("Just show me") { tab.click("Just show me") }
  before = place(tab)

  // Each way is left twice: while its last click is still playing out, and once that's over.
  refutation: List<Text> = [old_slip, "See the refutation"]
  ways: List<List<Text>> = [
    ["Move 1, from step 4 to the bed: still winnable"],
    ["Move 4, from step 2 to the bed: already lost"],
    [old_slip],
    refutation,
    refutation + [css(".tries button")],
    refutation + ["Play it out"],
    refutation + ["Play it out", "See it again"],
  ]

  for way in ways {
    for pause in [300ms, 6s] {
      for index, control in way {
        tab.click(control)
        if index == way.size - 1 { wait(pause) } else if control != old_slip { settle() }
      }

      tab.click(back)
      expect place(tab) == before
      wait(2s)
      expect place(tab) == before
    }
  }
}
