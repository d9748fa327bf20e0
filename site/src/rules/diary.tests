test "a night is written on to, and never over" {
  var diary = Diary {}
  expect diary.write(1, Entry { deeds: [:play(4)] })
  expect diary.write(1, Entry { deeds: [:play(4), :play(3)] })
  expect not diary.write(1, Entry { deeds: [:play(4), :play(4)] })
  expect not diary.write(1, Entry { deeds: [:play(4)] })
  expect diary.entry(1).deeds == [:play(4), :play(3)] and diary.entry(2).deeds.is_empty()
}

test "any deeds at all can be saved, read back and replayed" (deeds: List<Deed>) {
  var diary = Diary {}
  expect diary.write(1, Entry { deeds })
  expect json.try_decode<Diary>(json.encode(diary)) == diary
  expect replay(1, deeds).dream.moments.size <= deeds.size + 1
}
