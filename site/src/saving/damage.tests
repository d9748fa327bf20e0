// What the page makes of a diary or results that have been damaged.
import json
import test_tabs { BrowserTab, css }
import ../helpers/diaries { diary_after, win_with, won_today }
import ../helpers/playing {
  dream_move_3, dream_win, go_to_night, jolted_win_and_dream, open_dream, open_game, play, settle,
}
import ../helpers/reading {
  dream_standings, eyebrow, headline, listed, listed_dreams, map_moves, stair,
}
import ../rules/diary { Diary }
import ../rules/helpers { first_release_diary }
import ../rules/nights { Night }
import ../rules/progress { Deed }

with test_tabs

const notice = "Part of your diary couldn't be read, so some moves may be missing."

fn notices(tab: BrowserTab) -> Int { tab.screen().split_text(notice).list().size - 1 }

test "a saved deed that isn't allowed ends its night there, and the night can be played on" {
  set_time_limit(120s)
  damaged = win_with(each(`{"play":7}`, `{"guess":1}`, `{"resume":5}`), has_night_2: true)
  tab = open_game(diary: damaged)
  expect eyebrow(tab) == "Dreaming · move 2" and map_moves(tab) == "4?"
  expect listed(tab, 1) == "Still dreaming" and notices(tab) == 1
  play(tab, [4, 2, 3, 1, 1])
  expect headline(tab) == "You sleep till morning."

  tab.reload()
  expect notices(tab) == 0
  expect map_moves(tab) == "4+ 4+ 2+ 3+ 1+ 1+" and listed(tab, 1) == "Won without a jolt"
  go_to_night(tab, 2)
  expect map_moves(tab) == "4?" and tab.stored(:local, "diary.replaced") == damaged
}

// Two attempts at the first night, with a deed of every kind. The second one wins.
const two_attempts: List<Deed> = [
  :play(4), :play(4), :play(3), :play(2), :play(2), :guess(2), :give_up,
  :resume(2), :play(2), :play(3), :play(1), :play(1),
]

fn diary_of(deeds: [Deed], latest: Int) -> Text {
  entry = json.fill(`{"deeds":?,"jolts":1,"is_won":true}`, deeds)
  "\{\"latest\":{latest},\"entries\":[[1,{entry}],[2,\{\"deeds\":[\{\"play\":4}]}]]}"
}

fn saved_deeds(tab: BrowserTab, night: Night) -> List<Deed> {
  json.decode<Diary>(tab.stored(:local, "diary") else "").entry(night).deeds
}

// How the page comes upon the damaged night.
type Encounter = at_the_start | from_the_list | from_another_tab | with_no_room

test "wherever a deed isn't allowed, and however it's found, just the deeds before it are kept" {
  set_time_limit(120s)
  (at, bad, standing, encounter): (Int, Deed, Str, Encounter) = each(
    (0, :give_up, "Not yet dreamed", :at_the_start),
    (3, :resume(2), "Still dreaming", :from_the_list),
    (4, :play(-1), "Still dreaming", :from_another_tab),
    (5, :play(2), "1 jolt so far", :with_no_room),
    (6, :guess(1), "1 jolt so far", :from_the_list),
    (7, :resume(3), "1 jolt so far", :with_no_room),
    (12, :play(1), "Won, with 1 jolt", :from_another_tab),
  )

  kept = two_attempts[..at]
  damaged =
    diary_of(kept + [bad] + two_attempts[at..], if encounter == :from_the_list { 2 } else { 1 })

  tab = open_game(diary: if encounter == :from_another_tab { none } else { some(damaged) })
  match encounter {
    :at_the_start => {}
    :from_the_list => go_to_night(tab, 1)
    :from_another_tab => tab.store(:local, "diary", damaged)
    :with_no_room => {
      tab.set_storage_full(true)
      for night in [2, 1] { go_to_night(tab, night) }
      tab.set_storage_full(false)
    }
  }

  undamaged = open_game(browser: "another", diary: diary_of(kept, 1))
  expect map_moves(tab) == map_moves(undamaged) and stair(tab) == stair(undamaged)
  expect listed(tab, 1) == standing and notices(tab) == 1 and notices(undamaged) == 0
  go_to_night(tab, 2)
  expect listed(tab, 1) == standing and map_moves(tab) == "4?"
  expect saved_deeds(tab, 1) == kept and saved_deeds(tab, 2) == [:play(4)]
  expect tab.stored(:local, "diary.replaced") == damaged
}

test "moves on a damaged night wait for room, and are saved beside another tab's" {
  damaged = win_with(`{"play":7}`, has_night_2: true)
  tab = open_game(diary: damaged)
  tab.set_storage_full(true)
  play(tab, [4, 2])
  expect map_moves(tab) == "4? 4? 2?" and tab.stored(:local, "diary") == damaged
  tab.set_storage_full(false)
  tab.store(:local, "diary", damaged.replace("[2,", "[3,"))
  play(tab, [3])
  expect saved_deeds(tab, 1) == [:play(4), :play(4), :play(2), :play(3)]
  expect saved_deeds(tab, 3) == [:play(4)]
}

test "two tabs that find the same damage go on with one dream, even when both move at once" {
  damaged = win_with(`{"play":7}`, has_night_2: true)
  first = open_game(diary: damaged)
  second = open_game()
  first.press("4")
  second.press("2")
  settle()
  expect map_moves(first) == "4? 4? 2?" and map_moves(second) == "4? 4? 2?"
  expect saved_deeds(first, 1) == [:play(4), :play(4), :play(2)]
  expect first.stored(:local, "diary.replaced") == damaged
}

test "the page says that a diary is damaged, until a sound one has been saved" {
  tab = open_game(diary: "not a diary")
  expect notices(tab) == 1
  tab.reload()
  play(tab, [4])
  expect map_moves(tab) == "4?" and notices(tab) == 1
  expect tab.texts(css(".toast button")) == ["OK"]
  tab.click("OK")
  play(tab, [4])
  expect map_moves(tab) == "4? 4?" and notices(tab) == 0
  tab.reload()
  expect map_moves(tab) == "4? 4?" and notices(tab) == 0
}

const one_move = `{"latest":1,"entries":[[1,{"deeds":[{"play":4}]}]]}`

// How a text gets into the browser's storage.
type Arrival = before_the_page | heard | unheard | after_a_failed_save

test "damage of any kind is told of once, however it arrives" {
  set_time_limit(120s)
  damaged = each(
    "",
    `{"latest":1,"entries":[[1,{"deeds":[{"play":4},{"play":4},{"pl`,
    one_move.replace("entries", "entrxes"),
    one_move.replace("deeds", "dexds"),
    one_move.replace(`{"play":4}`, `{"play":4},{"play":1}`),
  )

  for arrival in Arrival.all {
    tab = open_game(
      browser: arrival.name,
      diary: if arrival == :before_the_page { damaged } else { one_move },
    )

    tab.set_storage_full(arrival == :after_a_failed_save)
    if arrival == :after_a_failed_save { go_to_night(tab, 2) }
    tab.set_storage_full(false)
    if arrival != :before_the_page {
      expect notices(tab) == 0
      tab.store(:local, "diary", damaged, is_heard: arrival != :unheard)
    }

    if arrival is :unheard | :after_a_failed_save { go_to_night(tab, 1) }
    expect notices(tab) == 1
    tab.click("OK")
    go_to_night(tab, 3)
    expect notices(tab) == 0
    tab.reload()
    expect notices(tab) == 0
    tab.close()
  }
}

test "a diary that's cut short has the notice, and keeps the moves before the cut" {
  tab = open_game(diary: `{"latest":1,"entries":[[1,{"deeds":[{"play":4},{"play":4},{"pl`)
  expect notices(tab) == 1 and map_moves(tab) == "4? 4?"
}

test "a sound diary, or none, has no notice on any night" {
  set_time_limit(120s)
  diary: Str? = each(none, `{"latest":12}`, `{"latest":1,"entries":[]}`, first_release_diary)
  tab = open_game(diary: diary)
  expect notices(tab) == 0
  for night in [11, 13, 7] { go_to_night(tab, night) }
  tab.store(:local, "diary", none)
  expect notices(tab) == 0
}

test "damage that's found twice has one notice" {
  tab = open_game(diary: win_with(`{"play":7}`, has_night_2: true).cut_last(']').0)
  expect map_moves(tab) == "4?" and notices(tab) == 1
}

test "a night whose number turns into another's costs that night nothing" {
  set_time_limit(120s)
  (first, second) = ("4 4 2 3 1 1", "4 3 3 3 1 1")
  (won, blank) = ("Won without a jolt", "Not yet dreamed")
  (moves, change, standings, map): ([Str; 2], [Str; 2], [Str; 2], Str) = each(
    ([first, second], ["[[1,", "[[2,"], [blank, won], "4+ 3+ 3+ 3+ 1+ 1+"),
    (["3", second], ["[[1,", "[[2,"], [blank, won], "4+ 3+ 3+ 3+ 1+ 1+"),
    ([first, "3"], ["[[1,", "[[2,"], [blank, "Still dreaming"], "3?"),
    ([first, second], [",[2,", ",[1,"], [won, blank], ""),
  )

  damaged = diary_after([(1, [moves[0]]), (2, [moves[1]])]).replace(change[0], change[1])
  tab = open_game(diary: damaged)
  expect notices(tab) == 1 and map_moves(tab) == map
  go_to_night(tab, 3)
  expect tab.stored(:local, "diary.replaced") == damaged
  tab.reload()
  expect listed(tab, 1) == standings[0] and listed(tab, 2) == standings[1]
}

test "damage to one night costs no other, and the damaged text is set aside" {
  damaged = `{"latest":1,"entries":[[1,{"deeds":[{"play":4}]}],[2,{"deeds":[{"hop":4}]}]]}`
  tab = open_game(diary: damaged)
  expect map_moves(tab) == "4?"
  play(tab, [4, 3])
  tab.reload()
  expect map_moves(tab) == "4? 4? 3?" and tab.stored(:local, "diary.replaced") == damaged
}

test "a diary that's cut short keeps its whole nights, and the last one's deeds up to the cut" {
  cut_short = `{"latest":2,"entries":[[1,{"deeds":[{"play":3}]}],[2,{"deeds":[{"play":4},{"pl`
  tab = open_game(diary: cut_short)
  expect map_moves(tab) == "4?"
  go_to_night(tab, 1)
  expect map_moves(tab) == "3?" and tab.stored(:local, "diary.replaced") == cut_short
}

test "a night's number that's out of range costs no map" {
  tab = open_game()
  for latest in ["0", "9223372036854775807"] {
    tab.store(:local, "diary", `{"latest":` + latest + `,"entries":[[1,{"deeds":[{"play":4}]}]]}`)
    tab.reload()
    go_to_night(tab, 1)
    expect map_moves(tab) == "4?"
  }
}

test "damage to one record gets the notice until the next save, and costs nothing else" {
  set_time_limit(120s)
  tab = dream_move_3()
  play(tab, dream_win)
  open_dream(tab, 1)
  play(tab, [4, 4] + dream_win)
  expect tab.stored(:local, "recurring") == won_today(["1:44", "1:"])
  damaged = won_today(["1:44", "1:"]).replace("true}]}}]", "trxe}]}}]")
  tab.store(:local, "recurring", damaged)
  for _ in 0..2 {
    expect tab.count(css(".toast"), showing: "couldn't be read") == 1
    expect dream_standings(tab) == ["0 of 3 · Due", "1 of 3 · Due tomorrow"]
    tab.reload()
  }

  go_to_night(tab, 1)
  expect tab.stored(:local, "recurring.replaced") == damaged
  tab.reload()
  expect tab.count(css(".toast")) == 0 and dream_standings(tab)[1] == "1 of 3 · Due tomorrow"
  expect map_moves(tab) == "4+ 4+ 3! 2- 2- 2+ 3+ 1+ 1+ 3! 4- 4- 2-"
}

// Changes some of what's saved under a key, and gives the damaged text.
fn spoil(tab: BrowserTab, key: Str, sound: Str, spoiled: Str) -> Text {
  text = tab.stored(:local, key) else panic("it's saved")
  expect text.contains(sound)
  damaged = text.replace(sound, spoiled)
  tab.store(:local, key, damaged, is_heard: false)
  damaged
}

test "damage to both the diary and the results has one notice, and one move sets both aside" {
  set_time_limit(120s)
  tab = jolted_win_and_dream()
  damaged_diary = spoil(tab, "diary", "give_up", "give_ux")
  damaged_results = spoil(tab, "recurring", "true", "trxe")
  tab.reload()
  expect notices(tab) == 1 and listed(tab, 1) == "1 jolt so far"
  play(tab, [4])
  expect tab.stored(:local, "diary.replaced") == damaged_diary
  expect tab.stored(:local, "recurring.replaced") == damaged_results
  tab.reload()
  expect notices(tab) == 0 and map_moves(tab) == "4?"
}

test "a dream's record outlasts damage to its night, and applies when the step is found again" {
  set_time_limit(120s)
  tab = jolted_win_and_dream()
  _ = spoil(tab, "diary", "give_up", "give_ux")
  tab.reload()
  expect listed_dreams(tab).is_empty()
  go_to_night(tab, 1)
  expect headline(tab) == "Which step woke you?"
  for control in ["Just show me", "Resume the dream here"] { tab.click(control) }
  play(tab, [2, 3, 1, 1])
  expect listed_dreams(tab) == ["Night 1, move 3 1 of 3 · Due tomorrow"]
}

test "each night's forbidden deed is found as it's opened, and only the latest text is kept" {
  set_time_limit(120s)
  damaged = diary_after([(1, ["4 4 2 3 1 1"]), (2, ["4 3 3 3 1 1"])])
    .replace(`"latest":2`, `"latest":1`)
    .replace(`[{"play":4},{"play":4}`, `[{"play":4},{"play":7}`)
    .replace(`[{"play":4},{"play":3}`, `[{"play":4},{"play":7}`)
  tab = open_game(diary: damaged)
  play(tab, [4])
  expect tab.stored(:local, "diary.replaced") == damaged and listed(tab, 2) == "Won without a jolt"
  half_mended = tab.stored(:local, "diary")
  go_to_night(tab, 2)
  expect map_moves(tab) == "4?" and listed(tab, 2) == "Still dreaming"
  expect tab.stored(:local, "diary.replaced") == half_mended and half_mended != damaged
}

test "a night whose number turns into an unused one isn't noticed until that night is opened" {
  set_time_limit(120s)
  tab = open_game()
  play(tab, [4, 4, 2, 3, 1, 1])
  go_to_night(tab, 2)
  _ = spoil(tab, "diary", "[[1,", "[[7,")
  tab.reload()
  expect notices(tab) == 0
  expect listed(tab, 1) == "Not yet dreamed" and listed(tab, 7) == "Won without a jolt"
  go_to_night(tab, 7)
  expect notices(tab) == 1 and map_moves(tab) == "4?" and listed(tab, 7) == "Still dreaming"
}
