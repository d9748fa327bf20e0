test "a sketch is read from the top step down" {
  position = read("=ws ~ww . =s") else panic("it's a fair sketch")
  expect position.sleepers == Trio { first: 3, second: 3, last: 4 }
  expect position.shadows == Trio { first: 0, second: 1, last: 4 }
  expect position.treads[..6] == [:stone, :stone, :gone, :mist, :stone, :gone]
}

test "a sketch that makes no sense is refused" {
  expect read("=wwww =s") is none
  expect read(".w =s") is none
  expect read("=w =x") is none
  expect read("w =s") is none
  expect read("=ws = = = = = = =") is none
}
