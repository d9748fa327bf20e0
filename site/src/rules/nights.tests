test "each night can be won by best play, and not by haste" {
  night = each(1..=30)
  var solver = Solver()
  var position = dream_for(night, edit solver).position(dream.start)
  expect beats_haste(position, edit solver)
  while not position.is_over() { position = position.after(solver.best_move(position)) }
  expect position.winner() == :sleepers
}

test "a stray dream is the same each time, and differs from the next" {
  var solver = Solver(), fresh = Solver()
  first = dream_for(13, edit solver).position(dream.start)
  expect dream_for(14, edit solver).position(dream.start) != first
  expect dream_for(13, edit fresh).position(dream.start) == first
}

test "only the chosen nights have titles of their own" {
  expect title(1) == "The Short Way Down"
  expect title(12) == "The Step That Wasn't There"
  expect title(13) == "A Stray Dream"
}
