import ./helpers { at }

fn dream_of(sketch: Str, edit solver: Solver) -> Dream {
  begin(at(sketch), edit solver) else panic("this one can be won")
}

test "a dream can't begin from a race that's lost, over or the shadows' to move" {
  var solver = Solver()
  expect begin(at("=w =s"), edit solver) is none
  expect begin(at("=s"), edit solver) is none
  expect begin(at("=s =w", turn: :shadows), edit solver) is none
  expect begin(at("=s =w"), edit solver) is not none
}

test "a move that's tried twice follows its old branch" {
  var solver = Solver()
  var dream = dream_of("=ws =w", edit solver)
  expect dream.grow(start, 1, edit solver) == 1
  expect dream.grow(start, 2, edit solver) == 2
  expect dream.grow(start, 1, edit solver) == 1
  expect dream.moments.size == 3
}

test "the missed step is the move that changed the result, and not the last one" {
  var solver = Solver()
  var dream = dream_of("=wwss ~w =s ~", edit solver)
  var here = start
  for move in [4, 4, 3, 2, 2] { here = dream.grow(here, move, edit solver) }

  expect dream.position(here).winner() == :shadows
  verdicts = dream.path(here).map(id => dream.verdict(id))
  expect verdicts == [:held, :held, :missed, :too_late, :too_late]
  claim dream.missed_step(here) == 3
  claim dream.missed_step(2) is none
}
