import test_tabs { BrowserTab, css, wait }
import ./helpers/diaries { diary_after, first_night }
import ./helpers/playing {
  dream_move_3, go_to_night, open_dream, open_game, play, resume_at_the_start,
}
import ./helpers/reading { dreams_button, eyebrow, has_failure_notice, listed_dreams, map_moves }
import ./helpers/stored { saved_ledger }

with test_tabs

// Ways to play the dream of night 1, move 3.
const win: List<Int> = [2, 3, 1, 1]
const loss: List<Int> = [3, 2, 2]

// What the list says of night 1's two dreams, which are those of moves 1 and 3.
fn standings(tab: BrowserTab) -> List<Text> {
  listed_dreams(tab).map(row => row.words().list()[4..].join(" "))
}

// Plays the dream of move 3, and gives what the list then says of it.
fn after(tab: BrowserTab, moves: [Int]) -> Text {
  open_dream(tab, 2)
  play(tab, moves)
  standings(tab)[1]
}

// A hidden tab has no frames to paint.
fn leave_for(tab: BrowserTab, length: Duration) {
  tab.hide()
  wait(length)
  tab.show()
}

test "three wins lay a dream to rest, if each is made when it's due" {
  set_time_limit(300s)
  tab = dream_move_3()
  for moves in [win, loss, win] { expect after(tab, moves) == "1 of 3 · Due tomorrow" }
  expect dreams_button(tab) == "Recurring dreams · 1 due"
  leave_for(tab, 72h)
  expect after(tab, win) == "2 of 3 · Due in 3 days"
  leave_for(tab, 48h)
  expect after(tab, win) == "2 of 3 · Due tomorrow"
  leave_for(tab, 24h)
  for moves in [win, loss] { expect after(tab, moves) == "3 of 3 · Laid to rest" }
}

test "an open page notices the device's midnight" {
  set_time_limit(120s)

  // A test begins just after 09:00 UTC.
  (zone, until_midnight) = each(("Asia/Tokyo", 6h), ("America/Los_Angeles", 23h))
  tab = open_game(time_zone: zone, diary: diary_after([(1, first_night)]))
  expect after(tab, win) == "1 of 3 · Due tomorrow"
  leave_for(tab, until_midnight - 1m)
  expect standings(tab)[1] == "1 of 3 · Due tomorrow"
  leave_for(tab, 90s)
  expect standings(tab)[1] == "1 of 3 · Due" and dreams_button(tab) == "Recurring dreams · 2 due"
}

test "an unfinished race counts for nothing, and a loss counts as its last move is made" {
  set_time_limit(120s)
  tab = dream_move_3()
  play(tab, win)
  leave_for(tab, 24h)
  expect after(tab, [2, 1]) == "1 of 3 · Due"
  tab.reload()
  expect eyebrow(tab) == "Dreaming · move 2" and after(tab, [2, 1, 3]) == "1 of 3 · Due"
  tab.press("2")
  tab.reload()
  expect standings(tab) == ["0 of 3 · Due", "0 of 3 · Due"]
}

test "a race that began as practice counts if the dream is due by its last move" {
  set_time_limit(120s)
  tab = dream_move_3()
  play(tab, win)
  expect after(tab, win[..3]) == "1 of 3 · Due tomorrow"
  leave_for(tab, 24h)
  play(tab, win[3..])
  expect standings(tab)[1] == "2 of 3 · Due in 3 days"
}

test "a race is practice if another tab has resumed its night by its last move" {
  set_time_limit(120s)
  tab = dream_move_3()
  play(tab, win[..3])
  other = open_game()
  go_to_night(other, 1)
  resume_at_the_start(other)
  play(tab, win[3..])
  expect standings(tab)[1] == "0 of 3 · Finish night 1 first"
}

test "when two tabs finish one dream at once, just the first result counts" {
  set_time_limit(120s)
  theirs = each(win, loss)
  first = dream_move_3()
  second = open_game()
  open_dream(second, 2)
  play(first, win[..3])
  play(second, theirs[..theirs.size - 1])
  first.press("1")
  play(second, theirs[theirs.size - 1..])
  for tab in [first, second] { expect standings(tab)[1] == "1 of 3 · Due tomorrow" }
}

// A saved ledger in which these dreams were won today.
fn won_today(ids: [Str]) -> Text {
  var won = Ledger()
  for id in ids {
    expect won.count(id, Race { day: Date { year: 2027, month: 3, day: 1 }, is_won: true })
  }

  ledger.write(won)
}

test "a tab goes by what's saved, though it hasn't heard of it" {
  set_time_limit(120s)
  tab = dream_move_3()
  tab.store(:local, ledger_key, won_today(["1:44"]), is_heard: false)
  play(tab, loss)
  expect standings(tab)[1] == "1 of 3 · Due tomorrow"

  tab.click("Back to night 2")
  tab.store(:local, "diary", diary_after([(1, first_night + ["4"]), (2, ["3"])]), is_heard: false)
  expect after(tab, []) == "1 of 3 · Finish night 1 first" and eyebrow(tab) == "Dreaming · move 2"
}

test "a result that's written over is saved again, and one that's erased isn't" {
  set_time_limit(120s)
  tab = dream_move_3()
  play(tab, win)
  tab.store(:local, ledger_key, won_today(["1:"]))
  expect tab.stored(:local, ledger_key) == won_today(["1:", "1:44"])
  tab.store(:local, ledger_key, none)
  expect standings(tab)[1] == "0 of 3 · Due" and tab.stored(:local, ledger_key) is none
}

test "a result that can't be saved gets the notice, and goes in with the next save of any kind" {
  set_time_limit(120s)
  is_next_a_move = each(true, false)
  tab = dream_move_3()
  tab.set_storage_full(true)
  play(tab, win)
  expect has_failure_notice(tab) and standings(tab)[1] == "1 of 3 · Due tomorrow"
  tab.set_storage_full(false)
  tab.store(:local, ledger_key, won_today(["9:"]), is_heard: false)
  if is_next_a_move { tab.click("Back to night 2") } else { open_dream(tab, 1) }
  play(tab, if is_next_a_move { [4][..] } else { [3, 4, 4, 2][..] })
  expect not has_failure_notice(tab)
  stored = saved_ledger(tab)
  expect stored.record("1:44").wins() == 1 and stored.record("9:").wins() == 1
}

test "a tab that couldn't save still follows another's results" {
  set_time_limit(120s)
  tab = dream_move_3()
  tab.set_storage_full(true)
  play(tab, win)
  tab.set_storage_full(false)
  tab.store(:local, ledger_key, won_today(["1:"]))
  expect standings(tab) == ["1 of 3 · Due tomorrow", "1 of 3 · Due tomorrow"]
  expect tab.stored(:local, ledger_key) == won_today(["1:", "1:44"])
}

test "a move that couldn't be saved goes in with the next result" {
  set_time_limit(120s)
  tab = open_game(diary: diary_after([(1, first_night), (2, [])]))
  tab.set_storage_full(true)
  play(tab, [3])
  tab.set_storage_full(false)
  expect after(tab, win) == "1 of 3 · Due tomorrow" and not has_failure_notice(tab)
  tab.reload()
  expect map_moves(tab) == "3?"
}

test "damage to one record gets the notice until the next save, and costs nothing else" {
  set_time_limit(120s)
  tab = dream_move_3()
  play(tab, win)
  open_dream(tab, 1)
  play(tab, [4, 4] + win)
  expect tab.stored(:local, ledger_key) == won_today(["1:44", "1:"])
  damaged = won_today(["1:44", "1:"]).replace("true}]}}]", "trxe}]}}]")
  tab.store(:local, ledger_key, damaged)
  for _ in 0..2 {
    expect tab.count(css(".toast"), showing: "couldn't be read") == 1
    expect standings(tab) == ["0 of 3 · Due", "1 of 3 · Due tomorrow"]
    tab.reload()
  }

  go_to_night(tab, 1)
  expect tab.stored(:local, "recurring.replaced") == damaged
  tab.reload()
  expect tab.count(css(".toast")) == 0 and standings(tab)[1] == "1 of 3 · Due tomorrow"
  expect map_moves(tab) == "4+ 4+ 3! 2- 2- 2+ 3+ 1+ 1+ 3! 4- 4- 2-"
}
