import json
import test_tabs { becomes_true, css }
import ./helpers/diaries { diary_after, find_losses, first_night, second_night }
import ./helpers/playing { go_to_night, guess, lose_twice, open_game, play, resume_at_the_start }
import ./helpers/reading { dreams_button, listed_dreams }
import ./rules/diary { Diary, Entry }
import ./rules/helpers { first_release_diary }
import ./rules/nights { Night }
import ./rules/progress { Deed, Progress }
import ./rules/solver { Solver }

with test_tabs

test "missed steps are listed once their night is won, and until then the list says how" {
  set_time_limit(120s)
  tab = lose_twice()
  tab.click("Recurring dreams")
  expect tab.count(css(".dreams button")) == 0 and tab.has_text(css("dialog"), "win that night")
  tab.click("Close")
  play(tab, [4, 4, 2, 3, 1, 1])
  expect dreams_button(tab) == "Recurring dreams · 2 due"
  expect listed_dreams(tab) == ["Night 1, move 1 0 of 3 · Due", "Night 1, move 3 0 of 3 · Due"]
}

test "an older diary gets its dreams in order, with no notice, whichever night is open" {
  diary = diary_after([(2, second_night), (1, first_night), (3, [])])
  tab = open_game(diary: diary)
  expect dreams_button(tab) == "Recurring dreams · 5 due" and tab.stored(:local, "diary") == diary
  for night in [3, 2, 1] {
    go_to_night(tab, night)
    expect listed_dreams(tab)
      == ["1, move 1", "1, move 3", "2, move 2", "2, move 4", "2, move 4 (2)"].map(
        name => "Night {name} 0 of 3 · Due"
      )
  }

  expect tab.count(css(".toast")) == 0
}

test "the first release's diary has dreams for just its night that's won" {
  expect listed_dreams(open_game(diary: first_release_diary))
    == [1, 2].map(move => "Night 13, move {move} 0 of 3 · Finish night 13 first")
}

test "a night's dreams wait for its race and its guess, in every tab" {
  set_time_limit(120s)
  other = open_game(diary: diary_after([(1, first_night), (2, [])]))
  tab = open_game()
  go_to_night(tab, 1)
  resume_at_the_start(tab)
  stretches: List<List<Int>> = [[], [4, 3], [4, 2, 2]]
  for moves in stretches {
    play(tab, moves)
    for either in [tab, other] {
      expect listed_dreams(either)
        == [1, 3].map(move => "Night 1, move {move} 0 of 3 · Finish night 1 first")
      either.click("Recurring dreams")
      expect either.count(css(".dreams button:disabled")) == 2
      either.click("Close")
    }
  }

  guess(tab, 2)
  for either in [tab, other] {
    expect dreams_button(either) == "Recurring dreams · 3 due"
    expect listed_dreams(either) == [1, 2, 3].map(move => "Night 1, move {move} 0 of 3 · Due")
  }
}

// A diary in which each of the first nights was lost once, and then won.
fn each_lost_and_won(count: Night) -> Text {
  var diary = Diary()
  for night in 1..=count {
    var solver = Solver()
    var progress = Progress(nights.dream_for(night, edit solver))
    var losses = List<List<Deed>>()
    find_losses(progress, 1, edit solver, edit losses)
    for deed in losses[0] + [Deed.give_up, Deed.resume(0)] { progress.apply(deed, edit solver) }
    while progress.phase() == :dreaming {
      progress.apply(:play(solver.best_move(progress.position())), edit solver)
    }

    expect diary.write(night, Entry.of(progress))
  }

  json.encode(diary)
}

test "a diary of 200 nights opens before its dreams are counted, and shows no partial count" {
  set_time_limit(120s)
  tab = open_game(diary: each_lost_and_won(200))
  expect tab.is_visible("Night 200 is won") and tab.is_visible("Recurring dreams")
  expect becomes_true(5s, () => tab.has_text(css(".recurring"), "due"))
  expect tab.is_visible("Recurring dreams · 200 due") and listed_dreams(tab).size == 200
}
