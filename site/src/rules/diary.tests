test "a night is written on to, and never over" {
  var diary = Diary {}
  expect diary.write(1, Entry { deeds: [:play(4)] })
  expect diary.write(1, Entry { deeds: [:play(4), :play(3)] })
  expect not diary.write(1, Entry { deeds: [:play(4), :play(4)] })
  expect not diary.write(1, Entry { deeds: [:play(4)] })
  expect diary.entry(1).deeds == [:play(4), :play(3)] and diary.entry(2).deeds.is_empty()
}

test "any deeds at all can be saved, read back and replayed" (deeds: List<Deed>) {
  var diary = Diary {}
  expect diary.write(1, Entry { deeds })
  expect json.try_decode<Diary>(json.encode(diary)) == diary
  expect replay(1, deeds).dream.moments.size <= deeds.size + 1
}

test "there's always one stray night that's new" {
  expect Diary {}.nights_on_offer() == [1, 2, 3, 4, 5, 6, 7, 8, 9, 10, 11, 12, 13]
  var diary = Diary {}
  expect diary.write(40, Entry {}) and diary.write(13, Entry {})
  expect diary.nights_on_offer()[11..] == [12, 13, 14, 40]
}

fn with_entries(entries: [Text]) -> Text { `{"latest":3,"entries":[` + entries.join(",") + "]}" }

test "whatever is wrong with one entry, the nights before and after it are kept" (
  first: Entry,
  last: Entry,
) {
  broken = each(
    `[2,{"deeds":[{"hop":4}]}]`,
    `[2,{"deeds":[{"play":"4"}]}]`,
    `[2,{"deeds":7}]`,
    `[2,{"deeds":[],"deeds":[]}]`,
    `[2,{"jolts":1.5}]`,
    `[2,null]`,
    `[2]`,
    `[0,{}]`,
    `["two",{}]`,
    `[1,{}]`,
    `null`,
    "[".repeat(200) + "]".repeat(200),
  )

  text = with_entries(["[1,{json.encode(first)}]", broken, "[4,{json.encode(last)}]"])
  diary = read(text) else panic("some of it can be read")
  expect diary.entry(1).deeds == first.deeds and diary.entry(4) == last and diary.latest == 3
}

test "a damaged night keeps its deeds up to the damage, and its jolts are counted again" {
  loss = `{"play":4},{"play":4},{"play":3},{"play":2},{"play":2}`
  entry = `[1,{"jolts":9,"is_won":true,"deeds":[` + loss + `,{"hop":4},"give_up"]}]`
  expect read(with_entries([entry]))?.entry(1)
    == Entry { deeds: [:play(4), :play(4), :play(3), :play(2), :play(2)], jolts: 1 }
}

test "text with no list of entries isn't taken for an empty diary" {
  expect read(each("", "not a diary", "[]", `{"entries":7}`, `{"entries":[[1,`)) is none
}
