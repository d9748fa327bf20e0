import test_tabs { css }
import ./helpers { before_the_slip, guess, headline, lose, play, stair }

with test_tabs

test "a loss lists its moves, and shows the stair as it was before each" {
  tab = lose()
  expect tab.texts(css(".moves small")) == ["4 → bed", "4 → 2", "3 → 2", "2 → bed", "2 → 1"]
  expect tab.count(css("[data-verdict]")) == 0
  tab.press("left")
  tab.press("right")
  tab.press("right")
  expect stair(tab) == before_the_slip
  expect tab.texts(css(".reading"))
    == ["You go from step 3 to step 2, and step 3 vanishes. A shadow goes from step 4 to step 2."]

  // A memory can't be played in.
  play(tab, [2])
  expect stair(tab) == before_the_slip
}

test "wrong guesses say which way to look, until the right one" {
  tab = lose()
  guess(tab, 2)
  expect tab.is_visible("Not this one. You could still win after it, so look later.")
  expect tab.is_disabled("It was move 2")
  guess(tab, 4)
  expect tab.is_visible("Not this one. The race was already lost, so look earlier.")
  expect tab.texts(css(".moves button:not([data-verdict]) b")) == ["3"]
  guess(tab, 3)
  expect headline(tab) == "Move 3 is the step that woke you."
  expect tab.texts(css(".story .eyebrow")) == ["Found in 3 guesses"]
}

test "someone who gives up is shown the missed step" {
  tab = lose()
  guess(tab, 1)
  tab.click("Just show me")
  expect headline(tab) == "Move 3 is the step that woke you." and stair(tab) == before_the_slip
  expect tab.texts(css(".story .eyebrow")) == ["Looking back"]
}
