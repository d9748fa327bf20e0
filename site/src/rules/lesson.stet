// What a recurring dream teaches: how each move from one position ends with best play.
import ./dream { can_win, start }
import ./rerun { Rerun }
import ./solver { Solver, wins_within }
import ./stair { Position, Side, Step }

// `moves` counts only the winner's moves, with this one if it's the player who wins.
pub data Line { key move: Step, winner: Side, moves: Int }

// The winner can get home in as many moves as the line says, and can't be sure of it in fewer.
spec fn is_true(position: Position, line: Line) -> Bool {
  // The shadows move next, so this many moves by both sides have `line.moves` of the winner's.
  both = if line.winner == :sleepers { 2 * line.moves - 1 } else { 2 * line.moves }
  position.can_move(line.move)
    and wins_within(position.after(line.move), line.winner, both)
    and not wins_within(position.after(line.move), line.winner, both - 2)
}

// `made` is the player's move from the position, which led to the moment `id`.
pub type Lesson {
  pub readonly id: Int,
  pub readonly position: Position,
  pub readonly made: Step,
  pub readonly lines: List<Line>,
}
  claim @position.turn == :sleepers and can_win(@position) and @position.can_move(@made)
  claim @lines.map(it => it.move) == @position.moves()
  claim every line in @lines { is_true(@position, line) }

// Gives none until the race is won or its missed step is found, so asking can't give a slip away.
pub fn of(rerun: Rerun, edit solver: Solver) -> Lesson? {
  spec race = rerun.progress
  claim (result is not none) == (race.phase() is :morning | :awake)
  claim if result is some(lesson) {
    lesson.position == race.dream.before(lesson.id)
      and lesson.made == race.dream.turn(lesson.id).move
      and race.path().has(lesson.id)
  }

  claim if result is some(lesson) and race.phase() == :awake { race.found_step() == lesson.id }
  claim if result is some(lesson) and race.phase() == :morning {
    lesson.position == rerun.of.position
  }

  progress = rerun.progress
  id = match progress.phase() {
    :dreaming | :guessing => return none
    :awake => try progress.found_step()
    :morning => progress.path()[0]
  }

  position = progress.dream.before(id)
  var lines = List<Line>()
  for from in position.moves() { lines.push(line_of(position, from, edit solver)) }
  Lesson { id, position, made: progress.dream.turn(id).move, lines }
}

fn line_of(position: Position, move: Step, edit solver: Solver) -> Line {
  require position.can_move(move)
  claim result.move == move and is_true(position, result)

  outcome = solver.outcome(position.after(move))
  left = outcome.moves_left
  moves = if outcome.winner == :sleepers { left / 2 + 1 } else { (left + 1) / 2 }
  Line { move, winner: outcome.winner, moves }
}
