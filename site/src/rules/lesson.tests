import ./helpers { at, attempted, plays }
import ./nights { Night }
import ./progress { Deed, Progress }
import ./recurring

// The lesson after these deeds, in the dream of the first night's third move.
fn taught(deeds: [Deed]) -> Lesson? {
  var solver = Solver()
  night = attempted(1, ["4 4 3 2 2", "4 4 2 3 1 1"])
  var rerun = Rerun(recurring.of_night(1, night)[0], edit solver)
  for deed in deeds { rerun.apply(deed, edit solver) }
  of(rerun, edit solver)
}

fn wins(move: Step, moves: Int) -> Line { Line { move, winner: :sleepers, moves } }

fn loses(move: Step, moves: Int) -> Line { Line { move, winner: :shadows, moves } }

test "a win teaches the dream's first position" {
  lesson = taught(plays("2 3 1 1")) else panic("it's won")
  expect lesson.position == at("=s ~w =w ~s") and lesson.made == 2
  expect lesson.lines == [loses(3, 3), wins(2, 4)]
}

test "a loss teaches the position before its own missed step" {
  lesson = taught(plays("2 1 3 2") + [:guess(2)]) else panic("it's found")
  expect lesson.lines == [wins(3, 3), loses(1, 3)] and lesson.made == 1
}

test "there's no lesson until the missed step is found, even if it's the old slip" {
  deeds = plays("3 2 2") + [Deed.guess(2), Deed.give_up]
  for count in 0..deeds.size { expect taught(deeds[..count]) is none }
  expect taught(deeds)?.made == 3
}

// A slow model: how many more moves of its own a side needs to be sure of getting home.
fn needs(position: Position, side: Side) -> Int? {
  if position.winner() is some(winner) {
    return if winner == side { some(0) } else { none }
  }

  counts = position.moves().filter_map(from => needs(position.after(from), side))
  if position.turn == side { return (try counts.min()) + 1 }
  if counts.size == position.moves().size { counts.max() } else { none }
}

// Plays to the end, with each move picked by the next of these numbers, and then by the solver.
fn finish(edit progress: Progress, picks: [u8], edit solver: Solver) {
  var turn = 0
  while progress.phase() == :dreaming {
    moves = progress.position().moves()
    picked = picks.get(turn).map(pick => moves[pick % moves.size])
    progress.apply(:play(picked else solver.best_move(progress.position())), edit solver)
    turn += 1
  }
}

test "a repeated slip is answered as in its night, and its lesson agrees with a slow model" (
  picks: [u8; 8],
) {
  night = Night(each(1, 2))
  var solver = Solver()
  var progress = attempted(night, [])
  finish(edit progress, [], edit solver)
  progress.apply(:resume(0), edit solver)
  finish(edit progress, picks, edit solver)
  progress.apply(:give_up, edit solver)

  for found in recurring.of_night(night, progress) {
    var rerun = Rerun(found, edit solver)
    for id in progress.path()[found.route.size..] {
      rerun.apply(:play(progress.dream.turn(id).move), edit solver)
      expect rerun.progress.position() == progress.dream.position(id)
    }

    expect rerun.progress.suspects() == rerun.progress.path()
    rerun.apply(:give_up, edit solver)
    lesson = of(rerun, edit solver) else panic("it's found")
    expect lesson.position == found.position
    for line in lesson.lines {
      expect needs(lesson.position.after(line.move), line.winner)
        == line.moves - (if line.winner == :sleepers { 1 } else { 0 })
    }
  }
}

// The move on a night's map that ends this way from its start.
fn mark(night: Progress, moves: Str) -> Int {
  var id = start
  for deed in plays(moves) {
    :play(from) = deed else panic("it's a move")
    id = night.dream.child(id, from) else panic("it's on the map")
  }

  id
}

fn recalled(night: Progress, moves: Str) -> List<Line>? {
  var solver = Solver()
  of_memory(night, mark(night, moves), edit solver)?.lines
}

test "a night that's never been won has no lesson for any move" {
  night = attempted(1, ["4 4 3 2 2"])
  for moves in ["4", "4 4", "4 4 3", "4 4 3 2"] { expect recalled(night, moves) is none }
}

test "a won night has one for a move that held or was missed, and for no other" {
  night = attempted(1, ["4 4 3 2 2", "4 3", "4 4 2 3 1 1"])
  for moves in ["4 4 3", "4 4 2"] { expect recalled(night, moves) == [loses(3, 3), wins(2, 4)] }
  expect recalled(night, "4 4 2 3 1") == [wins(1, 2)]
  for moves in ["4 4 3 2", "4 3"] { expect recalled(night, moves) is none }
}

test "a lesson waits only while it would judge a move of the attempt in hand" {
  for moves in ["", "4", "4 4", "4 3 4 2 2"] {
    expect recalled(attempted(1, ["4 4 2 3 1 1", moves]), "4 4") == [wins(4, 5), loses(3, 4)]
  }

  var solver = Solver()
  var night = attempted(1, ["4 4 2 3 1 1", "4"])

  // The guess is of the move after the slip.
  for deed in plays("3 4 2 2") + [Deed.guess(8)] {
    expect night.allows(deed)
    night.apply(deed, edit solver)
    expect recalled(night, "4 4") is none
    expect recalled(night, "4") is not none and recalled(night, "4 4 2") is not none
  }
}

test "it waits for a sound move too" {
  // The win leaves the position before move 3 by step 3, and step 2 wins from there as well.
  expect recalled(attempted(2, ["3 4 3 2 1 1", "3 4 2"]), "3 4 3") is none
}

test "it waits if the race has left the same position, reached by another way" {
  expect recalled(attempted(3, ["4 3 1 4 2 2", "4 1 3"]), "4 3 1 4") is not none
  expect recalled(attempted(3, ["4 3 1 4 2 2", "4 1 3 2"]), "4 3 1 4") is none
}

test "on any map, every lesson agrees with a slow model" (attempts: [[u8; 6]; 3]) {
  var solver = Solver()
  var night = attempted(Night(each(1, 2)), [])
  finish(edit night, [], edit solver)
  for picks in attempts {
    night.apply(:resume(start), edit solver)
    finish(edit night, picks, edit solver)
    night.apply(:give_up, edit solver)
  }

  for id in 1..night.dream.moments.size {
    lesson = of_memory(night, id, edit solver)
    expect (lesson is none) == (needs(night.dream.before(id), :sleepers) is none)
    for line in lesson?.lines else [] {
      expect needs(night.dream.before(id).after(line.move), line.winner)
        == line.moves - (if line.winner == :sleepers { 1 } else { 0 })
    }
  }
}
