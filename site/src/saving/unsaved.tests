// What becomes of a save that fails, and the words that stay on the page until it's made.
import random
import test_tabs { css }
import ../helpers/boxes { is_on_screen }
import ../helpers/diaries { diary_after, diary_with_jolts, first_night, won_today }
import ../helpers/playing {
  do_a_deed, dream_move_3, dream_win, go_to_night, jolted_win, open_dream, open_game, play,
  resume_at_the_start, standing_after, win_the_dream,
}
import ../helpers/reading {
  before_the_slip, dream_standings, has_failure_notice, listed, listed_dreams, map_moves,
  says_not_saved, stair,
}
import ../helpers/stored { saved_diary, saved_ledger, saved_races }

with test_tabs

test "a win that isn't saved says so beside the stair, though the notice has been dismissed" {
  set_time_limit(120s)
  (width, height) = each((1280, 720), (360, 560), (800, 380))
  tab = open_game()
  tab.resize(width, height)
  tab.set_storage_full(true)
  play(tab, [4])
  tab.click("Dismiss")
  play(tab, [4, 2, 3, 1, 1])
  expect says_not_saved(tab) and not has_failure_notice(tab)
  expect is_on_screen(tab, css(".unsaved")) and is_on_screen(tab, css("#stair"))
  tab.click("On to night 2")
  play(tab, [4])
  expect says_not_saved(tab)
  tab.set_storage_full(false)
  play(tab, [3])
  expect not says_not_saved(tab)
  tab.reload()
  expect listed(tab, 1) == "Won without a jolt" and map_moves(tab) == "4? 3?"
}

test "a result that isn't saved says so, back in the night too" {
  set_time_limit(120s)
  tab = jolted_win()
  go_to_night(tab, 2)
  tab.set_storage_full(true)
  win_the_dream(tab)
  for control in ["Dismiss", "Back to night 2"] { tab.click(control) }
  expect says_not_saved(tab)
  tab.set_storage_full(false)
  play(tab, [4])
  expect not says_not_saved(tab)
  tab.reload()
  expect listed_dreams(tab) == ["Night 1, move 3 1 of 3 · Due tomorrow"]
}

test "the words cover nothing, and stay in view with the stair as the page is scrolled" {
  set_time_limit(120s)
  tab = open_game(diary: diary_with_jolts(25))
  tab.set_storage_full(true)
  resume_at_the_start(tab)
  tab.click("Dismiss")
  for (width, height) in [
    (320, 480), (360, 560), (568, 320), (800, 380), (1280, 480), (1280, 720),
  ] {
    tab.resize(width, height)
    for target in [css("h1"), css(".story h2"), css(".legend")] {
      tab.hover(target)
      expect is_on_screen(tab, css(".unsaved")) or not is_on_screen(tab, css("#stair"))
      for other in [css("main > header"), css("#stair"), css(".side-panels")] {
        expect not tab.bounding_box(css(".unsaved")).overlaps(tab.bounding_box(other))
      }
    }

    resume_at_the_start(tab)
    expect is_on_screen(tab, css(".unsaved")) and is_on_screen(tab, css("#stair"))
    play(tab, [7])
  }
}

test "the words go once another tab has saved the same moves, and not before" {
  set_time_limit(120s)
  tab = open_game()
  tab.set_storage_full(true)
  play(tab, [4, 4])
  tab.set_storage_full(false)
  other = open_game()
  play(other, [4])
  expect says_not_saved(tab) and map_moves(tab) == "4? 4?" and not says_not_saved(other)
  play(other, [4, 2])
  expect not says_not_saved(tab) and map_moves(tab) == "4? 4? 2?"
}

test "a sound setting that isn't saved has only the notice" {
  tab = open_game()
  tab.set_storage_full(true)
  tab.click("Sound")
  expect has_failure_notice(tab) and not says_not_saved(tab)
}

type Save = deed | result | change_of_night

test "whatever is saved, the words show just while the storage lacks some of it" {
  set_time_limit(120s)
  var rng = random.new(each(1..=2))
  tab = open_game(diary: diary_after([(1, first_night), (2, [])]))
  var night = 2, deeds = 0, races = 0
  var steps = Save.all.flat_map(save => [(save, true), (save, true), (save, false)])
  rng.shuffle(edit steps)
  for (save, is_full) in steps {
    tab.set_storage_full(is_full)
    match save {
      :deed => {
        do_a_deed(tab, edit rng)
        deeds += 1
      }
      :result => {
        // A loss leaves the dream due, so each one counts.
        open_dream(tab, 2)
        play(tab, [3, 2, 2])
        tab.click("Back to night {night}")
        races += 1
      }
      :change_of_night => {
        night = if night == 2 { 3 } else { 2 }
        go_to_night(tab, night)
      }
    }

    if has_failure_notice(tab) { tab.click("Dismiss") }
    saved = saved_diary(tab)
    saved_deeds = saved.entry(2).deeds.size + saved.entry(3).deeds.size
    is_all_saved = saved_deeds == deeds and saved_races(tab) == races and saved.latest == night
    expect says_not_saved(tab) == not is_all_saved and (is_all_saved or is_full)
  }
}

test "the game goes on when nothing can be saved, or what's saved is damaged" {
  tab = open_game()
  tab.store(:local, "diary", "not a diary")
  tab.reload()
  tab.set_storage_full(true)
  play(tab, [4, 4])
  expect stair(tab) == before_the_slip

  // What couldn't be saved still lasts for the visit.
  for number in [2, 1] { go_to_night(tab, number) }
  expect stair(tab) == before_the_slip
}

test "a result that can't be saved gets the notice, and goes in with the next save of any kind" {
  set_time_limit(120s)
  is_next_a_move = each(true, false)
  tab = dream_move_3()
  tab.set_storage_full(true)
  play(tab, dream_win)
  expect has_failure_notice(tab) and dream_standings(tab)[1] == "1 of 3 · Due tomorrow"
  tab.set_storage_full(false)
  tab.store(:local, "recurring", won_today(["9:"]), is_heard: false)
  if is_next_a_move { tab.click("Back to night 2") } else { open_dream(tab, 1) }
  play(tab, if is_next_a_move { [4][..] } else { [3, 4, 4, 2][..] })
  expect not has_failure_notice(tab)
  stored = saved_ledger(tab)
  expect stored.record("1:44").wins() == 1 and stored.record("9:").wins() == 1
}

test "a move that couldn't be saved goes in with the next result" {
  set_time_limit(120s)
  tab = open_game(diary: diary_after([(1, first_night), (2, [])]))
  tab.set_storage_full(true)
  play(tab, [3])
  tab.set_storage_full(false)
  expect standing_after(tab, dream_win) == "1 of 3 · Due tomorrow" and not has_failure_notice(tab)
  tab.reload()
  expect map_moves(tab) == "3?"
}
