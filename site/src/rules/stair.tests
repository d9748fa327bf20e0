import ./helpers { at }

test "a figure alone goes down one step" {
  expect at("=ws =w = =").after(3) == at("=ws = =w =", turn: :shadows)
}

test "figures of both sides lengthen a move" {
  expect at("=wws = = =").after(4) == at("=ws = = =w", turn: :shadows)
  expect at("=wws = = =", turn: :shadows).after(4) == at("=ww = = =s")
}

test "a move that's too long ends in bed" {
  expect at("=w =wwsss =").after(2) == at("=w =wsss =", turn: :shadows)
}

test "mist vanishes behind its last figure, and not before" {
  expect at("~ws = =").after(3) == at("~s = =w", turn: :shadows)
  expect at("~s = =w", turn: :shadows).after(3) == at(". =s =w")
}

test "steps that are gone aren't counted" {
  expect at("=ws . = . = =").destination(6) == 2
  expect at("=s =w . .").destination(3) == bed
}

test "the first side with all three in bed wins, and nobody moves after that" {
  expect at("=s =w").winner() is none
  expect at("=s =w").after(1).winner() == :sleepers
  expect at("=w =s", turn: :shadows).after(1).winner() == :shadows
  expect at("=s =w").after(1).moves().is_empty()
}

test "figures that share a landing have one move between them" {
  expect at("=ww =s =w =s").moves() == [4, 2]
  expect at("=ww =s =w =s", turn: :shadows).moves() == [3, 1]
}
