// What becomes of an open tab's nights and results when the site's data is cleared.
import test_tabs { BrowserTab, css }
import ../helpers/diaries { diary_after, first_night }
import ../helpers/playing {
  go_to_night, jolted_win, jolted_win_and_dream, open_dream, open_game, play, settle, win_the_dream,
}
import ../helpers/reading {
  eyebrow, has_failure_notice, listed, listed_dreams, listed_nights, map_moves, says_not_saved,
}
import ../helpers/stored { erase, saved_diary, saved_races }
import ../rules/helpers { plays }
import ../rules/ledger { Ledger }

with test_tabs

test "an open tab doesn't put back a diary that's been erased" {
  tab = open_game()
  play(tab, [4])
  tab.store(:local, "diary", none)
  settle()
  expect tab.stored(:local, "diary") is none
}

test "an old tab follows a new one's race, and doesn't put its erased night back" {
  set_time_limit(120s)
  old_tab = open_game()
  play(old_tab, [4, 4, 2, 3, 1, 1])
  erase(old_tab)
  new_tab = open_game()
  play(new_tab, [4])
  for _ in 0..2 {
    for tab in [old_tab, new_tab] {
      expect eyebrow(tab) == "Dreaming · move 2" and map_moves(tab) == "4?"
      tab.reload()
    }
  }
}

test "choosing a night in a new tab brings back no erased night or recurring dream" {
  set_time_limit(120s)
  erase(jolted_win())
  tab = open_game()
  go_to_night(tab, 2)
  tab.reload()
  expect listed_dreams(tab).is_empty()
  expect listed_nights(tab) == List.filled(13, Text("Not yet dreamed"))
}

test "after a failed save and an erasing, a move saves just its own night" {
  set_time_limit(120s)
  tab = jolted_win_and_dream()
  tab.click("Back to night 2")
  tab.set_storage_full(true)
  play(tab, [4])
  erase(tab)
  tab.set_storage_full(false)
  play(tab, [3])
  tab.reload()
  expect listed(tab, 1) == "Not yet dreamed" and map_moves(tab) == "4? 3?"
  expect listed_dreams(tab).is_empty()
}

// What's done after the erasing.
type Sequel = new_tab_moves | new_tab_leaves | new_tab_counts | moves | leaves | ends_dream

// Does it, and gives the moves that night 2 should then have. The old tab had 4 3 there.
fn go_on(old_tab: BrowserTab, sequel: Sequel) -> Str {
  match sequel {
    :new_tab_moves => {
      new_tab = open_game()
      go_to_night(new_tab, 2)
      play(new_tab, [4])
      expect map_moves(old_tab) == "4?" and map_moves(new_tab) == "4?"
      expect not says_not_saved(old_tab)
      return "4"
    }
    :new_tab_leaves => {
      go_to_night(open_game(), 5)
      expect map_moves(old_tab) == ""
    }
    :new_tab_counts => old_tab.store(:local, "recurring", ledger.write(Ledger()))
    :moves => {
      play(old_tab, [3])
      return "4 3 3"
    }
    :leaves => go_to_night(old_tab, 1)
    :ends_dream => play(old_tab, [2])
  }

  ""
}

// Counts a result, and moves on two nights. Night 2 is then open, with the moves 4 3.
fn play_a_little(is_full: Bool) -> BrowserTab {
  tab = open_game(diary: diary_after([(1, first_night), (2, ["4"]), (3, [])]))
  tab.set_storage_full(is_full)
  tab.click(css(".landing:nth-of-type(1)"))
  settle()
  open_dream(tab, 2)
  play(tab, [3, 2, 2])
  go_to_night(tab, 2)
  play(tab, [3])
  tab.set_storage_full(false)
  expect says_not_saved(tab) == is_full and saved_races(tab) == (if is_full { 0 } else { 1 })
  tab
}

fn expect_forgotten(tab: BrowserTab, sequel: Sequel, is_heard: Bool) {
  if sequel == :ends_dream {
    open_dream(tab, 2)
    play(tab, [3, 2])
  }

  erase(tab, is_heard: is_heard)
  expect tab.stored_keys(:local).is_empty()
  played = go_on(tab, sequel)

  // This save would take in anything that the old tab still held.
  go_to_night(tab, 4)
  saved = saved_diary(tab)
  expect saved.entry(1).deeds.is_empty() and saved.entry(3).deeds.is_empty()
  expect saved.entry(2).deeds == plays(played) and saved_races(tab) == 0
  expect listed_dreams(tab).is_empty() and not says_not_saved(tab) and not has_failure_notice(tab)
}

test "whatever follows an erasing, heard or not, only what's played afterward is saved" {
  set_time_limit(300s)
  expect_forgotten(play_a_little(false), each(Sequel.all), each(true, false))
}

test "whatever follows an erasing, what couldn't be saved before it is dropped too" {
  set_time_limit(300s)
  expect_forgotten(play_a_little(true), each(Sequel.all), each(true, false))
}

test "a tab that has never saved can tell erasing from making room" {
  set_time_limit(120s)
  is_erased = each(true, false)
  tab = open_game()
  tab.store(:local, "filler", "x")
  tab.set_storage_full(true)
  play(tab, [4])
  go_to_night(tab, 2)
  play(tab, [4])
  if is_erased { erase(tab) } else { tab.store(:local, "filler", none) }
  tab.set_storage_full(false)
  expect says_not_saved(tab) and map_moves(tab) == "4?"
  play(tab, [3])
  expect saved_diary(tab).entry(1).deeds == plays(if is_erased { "" } else { "4" })
  expect saved_diary(tab).entry(2).deeds == plays("4 3") and not says_not_saved(tab)
}

test "erasing just the results costs no night, and no move that's waiting to be saved" {
  set_time_limit(120s)
  tab = jolted_win()
  go_to_night(tab, 2)
  play(tab, [4])
  win_the_dream(tab)
  tab.click("Back to night 2")
  tab.set_storage_full(true)
  play(tab, [3])
  tab.store(:local, "recurring", none)
  tab.set_storage_full(false)
  expect says_not_saved(tab) and listed_dreams(tab) == ["Night 1, move 3 0 of 3 · Due"]
  play(tab, [3])
  expect not says_not_saved(tab)
  tab.reload()
  expect map_moves(tab) == "4? 3? 3?" and listed(tab, 1) == "Won, with 1 jolt"
  expect listed_dreams(tab) == ["Night 1, move 3 0 of 3 · Due"]
}
