// What a recurring dream or a won night's map teaches: how each move from one position ends with
// best play.
import ./dream { Dream, can_win, start }
import ./progress { Progress }
import ./rerun { Rerun }
import ./solver { Solver, wins_within }
import ./stair { Position, Side, Step }

// `moves` counts only the winner's moves, with this one if it's the player who wins.
pub data Line { key move: Step, winner: Side, moves: Int }

// The winner can get home in as many moves as the line says, and can't be sure of it in fewer.
spec fn is_true(position: Position, line: Line) -> Bool {
  // The shadows move next, so this many moves by both sides have `line.moves` of the winner's.
  both = if line.winner == :sleepers { 2 * line.moves - 1 } else { 2 * line.moves }
  position.can_move(line.move)
    and wins_within(position.after(line.move), line.winner, both)
    and not wins_within(position.after(line.move), line.winner, both - 2)
}

// `made` is the player's move from the position, which led to the moment `id`.
pub type Lesson {
  pub readonly id: Int,
  pub readonly position: Position,
  pub readonly made: Step,
  pub readonly lines: List<Line>,
}
  claim @position.turn == :sleepers and can_win(@position) and @position.can_move(@made)
  claim @lines.map(it => it.move) == @position.moves()
  claim every line in @lines { is_true(@position, line) }

// Gives none until the race is won or its missed step is found, so asking can't give a slip away.
pub fn of(rerun: Rerun, edit solver: Solver) -> Lesson? {
  spec race = rerun.progress
  claim (result is not none) == (race.phase() is :morning | :awake)
  claim if result is some(lesson) {
    lesson.position == race.dream.before(lesson.id)
      and lesson.made == race.dream.turn(lesson.id).move
      and race.path().has(lesson.id)
  }

  claim if result is some(lesson) and race.phase() == :awake { race.found_step() == lesson.id }
  claim if result is some(lesson) and race.phase() == :morning {
    lesson.position == rerun.of.position
  }

  progress = rerun.progress
  id = match progress.phase() {
    :dreaming | :guessing => return none
    :awake => try progress.found_step()
    :morning => progress.path()[0]
  }

  before_move(progress.dream, id, edit solver)
}

// Whether a night's map has a lesson for this move, now or once the race in hand is settled.
pub fn is_earned(night: Progress, id: Int) -> Bool {
  night.is_won() and night.told.get(id) is some(:held | :missed)
}

// The lesson for looking back at a move on a night's map.
pub fn of_memory(night: Progress, id: Int, edit solver: Solver) -> Lesson? {
  spec tree = night.dream
  claim (result is not none)
    == (night.is_won()
      and night.told.get(id) is some(:held | :missed)
      and every made in night.path() {
        night.told.has(made) or tree.before(made) != tree.before(id)
      })

  claim if result is some(lesson) {
    lesson.id == id and lesson.position == tree.before(id) and lesson.made == tree.turn(id).move
  }

  // No line gives away a slip of the attempt in hand that the player has yet to find.
  claim if result is some(lesson) and tree.missed_step(night.here) is some(slip) {
    night.found_step() == slip or lesson.position != tree.before(slip)
  }

  // The marked line never contradicts the move's mark on the map.
  claim if result is some(lesson) {
    every line in lesson.lines {
      line.move != lesson.made or (line.winner == :sleepers) == (night.told.get(id) == :held)
    }
  }

  if not is_earned(night, id) { return none }

  // A sound move holds the lesson back too, or else its absence would tell of a slip.
  position = night.dream.before(id)
  if night.path().any(made => not night.told.has(made) and night.dream.before(made) == position) {
    return none
  }

  before_move(night.dream, id, edit solver)
}

fn before_move(dream: Dream, id: Int, edit solver: Solver) -> Lesson {
  proved require id != start and dream.has(id) and can_win(dream.before(id))
  claim result.id == id and result.position == dream.before(id)
  claim result.made == dream.turn(id).move

  position = dream.before(id)
  var lines = List<Line>()
  for from in position.moves() { lines.push(line_of(position, from, edit solver)) }
  Lesson { id, position, made: dream.turn(id).move, lines }
}

fn line_of(position: Position, move: Step, edit solver: Solver) -> Line {
  require position.can_move(move)
  claim result.move == move and is_true(position, result)

  outcome = solver.outcome(position.after(move))
  left = outcome.moves_left
  moves = if outcome.winner == :sleepers { left / 2 + 1 } else { (left + 1) / 2 }
  Line { move, winner: outcome.winner, moves }
}
