import ./helpers { at }
import ./stair { Tread, Trio }

fn Solver.result(edit self, position: Position) -> (Side, Int) {
  outcome = @outcome(position)
  (outcome.winner, outcome.moves_left)
}

test "a level race goes to whoever moves first" {
  var solver = Solver()
  expect solver.result(at("=ws = =")) == (:sleepers, 3)
  expect solver.result(at("=ws = =", turn: :shadows)) == (:shadows, 3)
}

test "staying beside a shadow can throw the race away" {
  // The shadow on step 2 needs two moves alone, and just one with company.
  var solver = Solver()
  position = at("=ws =w")
  expect solver.result(position.after(2)) == (:sleepers, 2)
  expect solver.result(position.after(1)) == (:shadows, 1)
  expect solver.best_move(position) == 2
  expect solver.outcome(position).luck == 0.5
}

test "shadows that can't win leave as little to luck as they can" {
  var solver = Solver()
  var position = at("=ws ~wwss = ~")
  while not position.is_over() {
    next = position.after(solver.best_move(position))
    if position.turn == :shadows {
      for from in position.moves() {
        expect solver.outcome(next).luck <= solver.outcome(position.after(from)).luck
      }
    }

    position = next
  }

  expect position.winner() == :sleepers
}

// Shadows that are losing play for a trap and not for time, so this holds only when they're
// winning.
test "a lost race takes as many moves as the solver says" {
  var solver = Solver()
  var position = at("=wwss ~w =s ~").after(3)
  expect solver.result(position) == (:shadows, 7)
  for _ in 0..7 { position = position.after(solver.best_move(position)) }
  expect position.winner() == :shadows
}

// A second version of the game, which shares no code with the first. A step that vanishes is taken
// out of the list, and nothing is remembered.
data Landing { is_mist: Bool, figures: [Int; 2] }

fn plain_outcome(landings: [Landing], side: Int) -> (Int, Int) {
  if landings.all(landing => landing.figures[1 - side] == 0) { return (1 - side, 0) }
  var ends = List<(Int, Int)>()
  for index, landing in landings {
    if landing.figures[side] == 0 { continue }
    crowd = landing.figures[0] + landing.figures[1]
    var next: List<Landing> = landings
    next[index].figures[side] -= 1
    if index + crowd < next.size { next[index + crowd].figures[side] += 1 }
    if landing.is_mist and crowd == 1 { _ = next.remove(index) }
    ends.push(plain_outcome(next, 1 - side))
  }

  quickest_win = ends.filter(end => end.0 == side).map(end => end.1).min()
  if quickest_win is some(moves) { return (side, moves + 1) }
  (1 - side, (ends.map(end => end.1).max() else panic("there's a move")) + 1)
}

type Place = Int where 0 <= it < 4

test "the solver agrees with a plain version" (places: [Place; 6], is_mist: [Bool; 4]) {
  landings = List.filled_by(4, index => Landing {
    is_mist: is_mist[index],
    figures: [
      places[..3].count(place => place == index),
      places[3..].count(place => place == index),
    ],
  })

  words = landings.map(landing => {
    tread = if landing.is_mist { "~" } else { "=" }
    "{tread}{"w".repeat(landing.figures[0])}{"s".repeat(landing.figures[1])}"
  })

  (side, moves_left) = plain_outcome(landings, 0)
  var solver = Solver()
  expect solver.result(at(words.join(" "))) == (Side.all[side], moves_left)
}

// Saved maps are replayed on this choice, so it has to be the same on stairs that saves.tests
// doesn't reach, and whatever the solver has been asked before.
test "the shadows take the quickest win or else the least luck, and in a tie the highest step" (
  places: [Step; 6],
  is_mist: [Bool; top_step],
) {
  var treads = [Tread.stone; top_step + 1]
  for step in 1..=top_step {
    if is_mist[step - 1] { treads[step] = :mist }
  }

  // Generated numbers lean toward zero, so they count down from the top.
  steps = places.map(place => Step(top_step - place))
  sleepers = Trio.of(steps[0], steps[1], steps[2])
  shadows = Trio.of(steps[3], steps[4], steps[5])
  var position = stair.set_up(sleepers, shadows, treads, :shadows) else panic("no step is gone")
  var solver = Solver()
  while not position.is_over() {
    ends = position.moves().map(from => (from, solver.outcome(position.after(from))))
    from = solver.best_move(position)
    if position.turn == :shadows {
      chances = ends.map(((_, end)) => end.luck)
      quickest =
        ends.filter(((_, end)) => end.winner == :shadows).map(((_, end)) => end.moves_left).min()
      tied = ends.filter(((_, end)) => match quickest {
        some(moves) => end.winner == :shadows and end.moves_left == moves
        none => chances.all(chance => end.luck <= chance)
      })

      var fresh = Solver()
      expect from == tied.map(((step, _)) => step).max() and from == fresh.best_move(position)
    }

    position = position.after(from)
  }
}
