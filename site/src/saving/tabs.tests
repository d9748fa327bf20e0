// Two tabs share one diary and one ledger of results.
import random
import test_tabs
import ../helpers/diaries { diary_after, first_night, won_today }
import ../helpers/playing {
  do_a_deed, dream_loss, dream_move_3, dream_win, go_to_night, open_dream, open_game, play, settle,
  standing_after,
}
import ../helpers/reading { before_the_slip, dream_standings, eyebrow, map_moves, stair }
import ../helpers/stored { saved_diary }

with test_tabs

test "two tabs share one dream, even when both move at once" {
  first = open_game()
  second = open_game()
  first.press("4")
  second.press("4")
  settle()
  expect map_moves(first) == "4? 4?" and map_moves(second) == "4? 4?"
  expect stair(first) == before_the_slip and stair(second) == before_the_slip
}

test "a move is saved again if another tab's save, made at the same moment, wrote over it" {
  tab = open_game()
  play(tab, [4])
  tab.store(:local, "diary", `{"latest":2,"entries":[[2,{"deeds":[{"play":4}]}]]}`)
  for night in [2, 1] {
    go_to_night(tab, night)
    expect map_moves(tab) == "4?"
  }
}

test "a tab that missed another's moves catches up, and doesn't erase them" {
  tab = open_game()
  theirs = `{"entries":[[1,{"deeds":[{"play":4},{"play":4}]}]]}`
  tab.store(:local, "diary", theirs, is_heard: false)
  play(tab, [3])
  expect map_moves(tab) == "4? 4?" and stair(tab) == before_the_slip
}

test "a tab saves again once there's room, though another has saved meanwhile" {
  tab = open_game()
  tab.set_storage_full(true)
  play(tab, [4])
  tab.set_storage_full(false)
  other = open_game()
  go_to_night(other, 2)
  play(other, [4])
  play(tab, [4])
  tab.reload()
  go_to_night(tab, 1)
  expect map_moves(tab) == "4? 4?"
  go_to_night(tab, 2)
  expect map_moves(tab) == "4?"
}

test "moves that couldn't be saved give way to another tab's saved ones on the same night" {
  tab = open_game()
  tab.set_storage_full(true)
  play(tab, [3])
  tab.set_storage_full(false)
  play(open_game(), [4])
  play(tab, [4])
  expect map_moves(tab) == "4?"
  play(tab, [4])
  tab.reload()
  expect map_moves(tab) == "4? 4?"
}

test "when two tabs finish one dream at once, just the first result counts" {
  set_time_limit(120s)
  theirs = each(dream_win, dream_loss)
  first = dream_move_3()
  second = open_game()
  open_dream(second, 2)
  play(first, dream_win[..3])
  play(second, theirs[..theirs.size - 1])
  first.press("1")
  play(second, theirs[theirs.size - 1..])
  for tab in [first, second] { expect dream_standings(tab)[1] == "1 of 3 · Due tomorrow" }
}

test "a tab goes by what's saved, though it hasn't heard of it" {
  set_time_limit(120s)
  tab = dream_move_3()
  tab.store(:local, "recurring", won_today(["1:44"]), is_heard: false)
  play(tab, dream_loss)
  expect dream_standings(tab)[1] == "1 of 3 · Due tomorrow"

  tab.click("Back to night 2")
  tab.store(:local, "diary", diary_after([(1, first_night + ["4"]), (2, ["3"])]), is_heard: false)
  expect standing_after(tab, []) == "1 of 3 · Finish night 1 first"
    and eyebrow(tab) == "Dreaming · move 2"
}

test "a result that's written over is saved again, and one that's erased isn't" {
  set_time_limit(120s)
  tab = dream_move_3()
  play(tab, dream_win)
  tab.store(:local, "recurring", won_today(["1:"]))
  expect tab.stored(:local, "recurring") == won_today(["1:", "1:44"])
  tab.store(:local, "recurring", none)
  expect dream_standings(tab)[1] == "0 of 3 · Due" and tab.stored(:local, "recurring") is none
}

test "a tab that couldn't save still follows another's results" {
  set_time_limit(120s)
  tab = dream_move_3()
  tab.set_storage_full(true)
  play(tab, dream_win)
  tab.set_storage_full(false)
  tab.store(:local, "recurring", won_today(["1:"]))
  expect dream_standings(tab) == ["1 of 3 · Due tomorrow", "1 of 3 · Due tomorrow"]
  expect tab.stored(:local, "recurring") == won_today(["1:", "1:44"])
}

type Mishap = nothing | no_room | written_over

// The two tabs play a night each.
test "whatever has gone wrong with saving, no deed is lost once there's room" {
  set_time_limit(120s)
  var rng = random.new(each(1..=3))
  tabs = [open_game(), open_game()]
  go_to_night(tabs[1], 2)
  var done = [0, 0]
  for _ in 0..12 {
    index = rng.below(2)
    tab = tabs[index]
    mishap = Mishap.all[rng.below(Mishap.all.size)]
    before = tab.stored(:local, "diary")
    tab.set_storage_full(mishap == :no_room)
    do_a_deed(tab, edit rng)
    done[index] += 1
    tab.set_storage_full(false)

    // This is what a save leaves if it began before this tab's, and ended after it.
    if mishap == :written_over { tab.store(:local, "diary", before) }

    if mishap != :no_room {
      expect saved_diary(tab).entry(index + 1).deeds.size == done[index]
    }
  }

  for tab in tabs { do_a_deed(tab, edit rng) }
  next_visit = open_game()
  for index, tab in tabs {
    go_to_night(next_visit, index + 1)
    expect map_moves(next_visit) == map_moves(tab)
  }
}
