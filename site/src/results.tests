// When a recurring dream's result counts, and when the dream is next due.
import test_tabs { BrowserTab, wait }
import ./helpers/diaries { diary_after, first_night }
import ./helpers/playing {
  dream_loss, dream_move_3, dream_win, go_to_night, open_game, play, resume_at_the_start,
  standing_after,
}
import ./helpers/reading { dream_standings, dreams_button, eyebrow }

with test_tabs

// A hidden tab has no frames to paint.
fn leave_for(tab: BrowserTab, length: Duration) {
  tab.hide()
  wait(length)
  tab.show()
}

test "three wins lay a dream to rest, if each is made when it's due" {
  set_time_limit(300s)
  tab = dream_move_3()
  for moves in [dream_win, dream_loss, dream_win] {
    expect standing_after(tab, moves) == "1 of 3 · Due tomorrow"
  }

  expect dreams_button(tab) == "Recurring dreams · 1 due"
  leave_for(tab, 72h)
  expect standing_after(tab, dream_win) == "2 of 3 · Due in 3 days"
  leave_for(tab, 48h)
  expect standing_after(tab, dream_win) == "2 of 3 · Due tomorrow"
  leave_for(tab, 24h)
  for moves in [dream_win, dream_loss] {
    expect standing_after(tab, moves) == "3 of 3 · Laid to rest"
  }
}

test "an open page notices the device's midnight" {
  set_time_limit(120s)

  // A test begins just after 09:00 UTC.
  (zone, until_midnight) = each(("Asia/Tokyo", 6h), ("America/Los_Angeles", 23h))
  tab = open_game(time_zone: zone, diary: diary_after([(1, first_night)]))
  expect standing_after(tab, dream_win) == "1 of 3 · Due tomorrow"
  leave_for(tab, until_midnight - 1m)
  expect dream_standings(tab)[1] == "1 of 3 · Due tomorrow"
  leave_for(tab, 90s)
  expect dream_standings(tab)[1] == "1 of 3 · Due"
    and dreams_button(tab) == "Recurring dreams · 2 due"
}

test "an unfinished race counts for nothing, and a loss counts as its last move is made" {
  set_time_limit(120s)
  tab = dream_move_3()
  play(tab, dream_win)
  leave_for(tab, 24h)
  expect standing_after(tab, [2, 1]) == "1 of 3 · Due"
  tab.reload()
  expect eyebrow(tab) == "Dreaming · move 2" and standing_after(tab, [2, 1, 3]) == "1 of 3 · Due"
  tab.press("2")
  tab.reload()
  expect dream_standings(tab) == ["0 of 3 · Due", "0 of 3 · Due"]
}

test "a race that began as practice counts if the dream is due by its last move" {
  set_time_limit(120s)
  tab = dream_move_3()
  play(tab, dream_win)
  expect standing_after(tab, dream_win[..3]) == "1 of 3 · Due tomorrow"
  leave_for(tab, 24h)
  play(tab, dream_win[3..])
  expect dream_standings(tab)[1] == "2 of 3 · Due in 3 days"
}

test "a race is practice if another tab has resumed its night by its last move" {
  set_time_limit(120s)
  tab = dream_move_3()
  play(tab, dream_win[..3])
  other = open_game()
  go_to_night(other, 1)
  resume_at_the_start(other)
  play(tab, dream_win[3..])
  expect dream_standings(tab)[1] == "0 of 3 · Finish night 1 first"
}
