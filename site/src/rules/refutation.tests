import ./diary
import ./helpers { at }
import ./progress { Deed }

test "a move that keeps the win has no refutation" {
  var solver = Solver()
  expect refute(at("=ws =w"), 2, edit solver) is none
}

test "a refutation can end the race at once" {
  var solver = Solver()
  found = refute(at("=ws =w"), 1, edit solver) else panic("it loses")
  expect found.reply == 2 and found.position.winner() == :shadows
  expect found.tries.is_empty() and found.stubbornest() is none
}

test "holding out takes as many of the shadows' moves as the try said" {
  var solver = Solver()
  var line = refute(at("=wwss ~w =s ~"), 3, edit solver) else panic("it loses")
  for moves_to_go in reverse 1..=3 {
    expect line.tries.map(it => it.shadow_moves).max() == moves_to_go
    move = line.stubbornest() else panic("the race isn't over")
    line = refute(line.position, move, edit solver) else panic("every try loses")
  }

  expect line.position.winner() == :shadows
}

test "a slip has no refutation until it's been found" {
  var solver = Solver()
  loss: List<Deed> = [:play(4), :play(4), :play(3), :play(2), :play(2)]
  expect of_missed_step(diary.replay(1, loss[..3]), 3, edit solver) is none
  expect of_missed_step(diary.replay(1, loss), 3, edit solver) is none
  found = diary.replay(1, loss + [:guess(3)])
  expect of_missed_step(found, 3, edit solver)?.move == 3
  expect of_missed_step(found, 4, edit solver) is none
}
