// The words that stay on the page for as long as something isn't saved.
import random
import test_tabs { css }
import ./helpers {
  diary_after, do_a_deed, first_night, open_dream, saved_diary, saved_races, go_to_night,
  has_failure_notice, is_on_screen, jolted_win, listed, listed_dreams, map_moves, open_game, play,
  says_not_saved, win_the_dream,
}

with test_tabs

test "a win that isn't saved says so beside the stair, though the notice has been dismissed" {
  set_time_limit(120s)
  (width, height) = each((1280, 720), (360, 560), (800, 380))
  tab = open_game()
  tab.resize(width, height)
  tab.set_storage_full(true)
  play(tab, [4])
  tab.click("Dismiss")
  play(tab, [4, 2, 3, 1, 1])
  expect says_not_saved(tab) and not has_failure_notice(tab)
  expect is_on_screen(tab, "Not saved") and is_on_screen(tab, css("#stair"))
  tab.click("On to night 2")
  play(tab, [4])
  expect says_not_saved(tab)
  tab.set_storage_full(false)
  play(tab, [3])
  expect not says_not_saved(tab)
  tab.reload()
  expect listed(tab, 1) == "Won without a jolt" and map_moves(tab) == "4? 3?"
}

test "a result that isn't saved says so, back in the night too" {
  set_time_limit(120s)
  tab = jolted_win()
  go_to_night(tab, 2)
  tab.set_storage_full(true)
  win_the_dream(tab)
  for control in ["Dismiss", "Back to night 2"] { tab.click(control) }
  expect says_not_saved(tab)
  tab.set_storage_full(false)
  play(tab, [4])
  expect not says_not_saved(tab)
  tab.reload()
  expect listed_dreams(tab) == ["Night 1, move 3 1 of 3 · Due tomorrow"]
}

type Save = deed | result | change_of_night

test "whatever is saved, the words show just from a save that fails to one that works" {
  set_time_limit(120s)
  var rng = random.new(each(1..=2))
  tab = open_game(diary: diary_after([(1, first_night), (2, [])]))
  var night = 2, deeds = 0, races = 0
  var steps = Save.all.flat_map(save => [(save, true), (save, true), (save, false)])
  rng.shuffle(edit steps)
  for (save, is_full) in steps {
    tab.set_storage_full(is_full)
    match save {
      :deed => {
        do_a_deed(tab, edit rng)
        deeds += 1
      }
      :result => {
        // A loss leaves the dream due, so each one counts.
        open_dream(tab, 2)
        play(tab, [3, 2, 2])
        tab.click("Back to night {night}")
        races += 1
      }
      :change_of_night => {
        night = if night == 2 { 3 } else { 2 }
        go_to_night(tab, night)
      }
    }

    if has_failure_notice(tab) { tab.click("Dismiss") }
    expect says_not_saved(tab) == is_full
    saved = saved_diary(tab)
    saved_deeds = saved.entry(2).deeds.size + saved.entry(3).deeds.size
    expect says_not_saved(tab) or (saved_deeds == deeds and saved_races(tab) == races)
  }
}
