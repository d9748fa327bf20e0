import ./diary_text { is_damaged }

test "a night is written on to, and never over" {
  var diary = Diary {}
  expect diary.write(1, Entry { deeds: [:play(4)] })
  expect diary.write(1, Entry { deeds: [:play(4), :play(3)] })
  expect not diary.write(1, Entry { deeds: [:play(4), :play(4)] })
  expect not diary.write(1, Entry { deeds: [:play(4)] })
  expect diary.entry(1).deeds == [:play(4), :play(3)] and diary.entry(2).deeds.is_empty()
}

test "any deeds at all can be saved, read back and replayed" (deeds: List<Deed>) {
  var diary = Diary {}
  expect diary.write(1, Entry { deeds })
  expect json.try_decode<Diary>(json.encode(diary)) == diary and not is_damaged(json.encode(diary))
  expect replay(1, deeds).dream.moments.size <= deeds.size + 1
}

test "there's always one stray night that's new" {
  expect Diary {}.nights_on_offer() == [1, 2, 3, 4, 5, 6, 7, 8, 9, 10, 11, 12, 13]
  var diary = Diary {}
  expect diary.write(40, Entry {}) and diary.write(13, Entry {})
  expect diary.nights_on_offer()[11..] == [12, 13, 14, 40]
}
