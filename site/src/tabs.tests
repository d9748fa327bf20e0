// Two tabs play a night each, while things go wrong with the browser's storage.
import random
import test_tabs
import ./helpers/playing { do_a_deed, go_to_night, open_game }
import ./helpers/reading { map_moves }
import ./helpers/stored { saved_diary }

with test_tabs

type Mishap = nothing | no_room | written_over

test "whatever has gone wrong with saving, no deed is lost once there's room" {
  set_time_limit(120s)
  var rng = random.new(each(1..=3))
  tabs = [open_game(), open_game()]
  go_to_night(tabs[1], 2)
  var done = [0, 0]
  for _ in 0..12 {
    index = rng.below(2)
    tab = tabs[index]
    mishap = Mishap.all[rng.below(Mishap.all.size)]
    before = tab.stored(:local, "diary")
    tab.set_storage_full(mishap == :no_room)
    do_a_deed(tab, edit rng)
    done[index] += 1
    tab.set_storage_full(false)

    // This is what a save leaves if it began before this tab's, and ended after it.
    if mishap == :written_over { tab.store(:local, "diary", before) }

    if mishap != :no_room {
      expect saved_diary(tab).entry(index + 1).deeds.size == done[index]
    }
  }

  for tab in tabs { do_a_deed(tab, edit rng) }
  next_visit = open_game()
  for index, tab in tabs {
    go_to_night(next_visit, index + 1)
    expect map_moves(next_visit) == map_moves(tab)
  }
}
