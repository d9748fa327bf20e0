// What the page makes of a diary that's been damaged.
import test_tabs { css }
import ./helpers { go_to_night, headline, listed, map_moves, open_game, play }

with test_tabs

// The first night was won by 4 4 2 3 1 1, and then its second deed turned into this one.
fn win_with(second_deed: Str) -> Text {
  `{"latest":1,"entries":[[1,{"deeds":[{"play":4},`
    + second_deed
    + `,{"play":2},{"play":3},{"play":1},{"play":1}],"jolts":0,"is_won":true}],`
    + `[2,{"deeds":[{"play":4}]}]]}`
}

test "a saved deed that isn't allowed ends its night there, and the night can be played on" {
  damaged = win_with(each(`{"play":7}`, `{"guess":1}`, `{"resume":5}`))
  tab = open_game(diary: damaged)
  expect tab.texts(css(".story .eyebrow")) == ["Dreaming · move 2"] and map_moves(tab) == "4?"
  expect listed(tab, 1) == "Still dreaming"
  play(tab, [4, 2, 3, 1, 1])
  expect headline(tab) == "You sleep till morning."

  tab.reload()
  expect map_moves(tab) == "4+ 4+ 2+ 3+ 1+ 1+" and listed(tab, 1) == "Won without a jolt"
  go_to_night(tab, 2)
  expect map_moves(tab) == "4?" and tab.stored(:local, "diary.replaced") == damaged
}
