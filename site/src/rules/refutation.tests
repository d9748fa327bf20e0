import ./helpers { at }

test "a move that keeps the win has no refutation" {
  var solver = Solver()
  expect refute(at("=ws =w"), 2, edit solver) is none
}

test "a refutation can end the race at once" {
  var solver = Solver()
  found = refute(at("=ws =w"), 1, edit solver) else panic("it loses")
  expect found.reply == 2 and found.position.winner() == :shadows
  expect found.tries.is_empty() and found.stubbornest() is none
}

test "holding out takes as many of the shadows' moves as the try said" {
  var solver = Solver()
  var line = refute(at("=wwss ~w =s ~"), 3, edit solver) else panic("it loses")
  for moves_to_go in reverse 1..=3 {
    expect line.tries.map(it => it.shadow_moves).max() == moves_to_go
    move = line.stubbornest() else panic("the race isn't over")
    line = refute(line.position, move, edit solver) else panic("every try loses")
  }

  expect line.position.winner() == :shadows
}
