// What becomes of an open tab's nights and results when the site's data is cleared.
import test_tabs { css }
import ./helpers {
  erase, eyebrow, go_to_night, jolted_win, listed_dreams, map_moves, open_game, play,
}

with test_tabs

test "an old tab follows a new one's race, and doesn't put its erased night back" {
  set_time_limit(120s)
  old_tab = open_game()
  play(old_tab, [4, 4, 2, 3, 1, 1])
  erase(old_tab)
  new_tab = open_game()
  play(new_tab, [4])
  for _ in 0..2 {
    for tab in [old_tab, new_tab] {
      expect eyebrow(tab) == "Dreaming · move 2" and map_moves(tab) == "4?"
      tab.reload()
    }
  }
}

test "choosing a night in a new tab brings back no erased night or recurring dream" {
  set_time_limit(120s)
  erase(jolted_win())
  tab = open_game()
  go_to_night(tab, 2)
  tab.reload()
  expect listed_dreams(tab).is_empty()
  tab.click(css(".night"))
  expect tab.texts(css(".nights small")) == List.filled(13, Text("Not yet dreamed"))
}
