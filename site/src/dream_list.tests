import test_tabs { css }
import ./helpers {
  diary_after, dreams_button, first_night, go_to_night, guess, listed_dreams, open_game, play,
  resume_at_the_start, second_night,
}

with test_tabs

test "missed steps are listed once their night is won, and until then the list says how" {
  set_time_limit(120s)
  tab = open_game()
  losses: List<List<Int>> = [[4, 4, 3, 2, 2], [3, 4, 4, 2]]
  for loss in losses {
    play(tab, loss)
    tab.click("Just show me")
    resume_at_the_start(tab)
  }

  tab.click("Recurring dreams")
  expect tab.count(css(".dreams button")) == 0 and tab.has_text(css("dialog"), "win that night")
  tab.click("Close")
  play(tab, [4, 4, 2, 3, 1, 1])
  expect dreams_button(tab) == "Recurring dreams · 2 due"
  expect listed_dreams(tab) == ["Night 1, move 1 0 of 3 · Due", "Night 1, move 3 0 of 3 · Due"]
}

test "an older diary gets its dreams in order, with no notice, whichever night is open" {
  diary = diary_after([(2, second_night), (1, first_night), (3, [])])
  tab = open_game(diary: diary)
  expect dreams_button(tab) == "Recurring dreams · 5 due" and tab.stored(:local, "diary") == diary
  for night in [3, 2, 1] {
    go_to_night(tab, night)
    expect listed_dreams(tab)
      == ["1, move 1", "1, move 3", "2, move 2", "2, move 4", "2, move 4 (2)"].map(
        name => "Night {name} 0 of 3 · Due"
      )
  }

  expect tab.count(css(".toast")) == 0
}

const first_release_diary: Str = embed "first-release-diary.json"

test "the first release's diary has dreams for just its night that's won" {
  expect listed_dreams(open_game(diary: first_release_diary))
    == [1, 2].map(move => "Night 13, move {move} 0 of 3 · Finish night 13 first")
}

test "a night's dreams wait for its race and its guess, in every tab" {
  set_time_limit(120s)
  other = open_game(diary: diary_after([(1, first_night), (2, [])]))
  tab = open_game()
  go_to_night(tab, 1)
  resume_at_the_start(tab)
  stretches: List<List<Int>> = [[], [4, 3], [4, 2, 2]]
  for moves in stretches {
    play(tab, moves)
    for either in [tab, other] {
      expect listed_dreams(either)
        == [1, 3].map(move => "Night 1, move {move} 0 of 3 · Finish night 1 first")
      either.click("Recurring dreams")
      expect either.count(css(".dreams button:disabled")) == 2
      either.click("Close")
    }
  }

  guess(tab, 2)
  for either in [tab, other] {
    expect dreams_button(either) == "Recurring dreams · 3 due"
    expect listed_dreams(either) == [1, 2, 3].map(move => "Night 1, move {move} 0 of 3 · Due")
  }
}
