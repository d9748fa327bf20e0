// Shows why a move loses: the shadows' answer to it, and what becomes of every try after that.
import ./dream { can_win }
import ./progress { Progress }
import ./solver { Solver, wins_within }
import ./stair { Position, Step }

// `shadow_moves` is the most moves that the shadows need to get home after this one.
pub data Try { key move: Step, shadow_moves: Int }

pub type Refutation {
  pub readonly before: Position,
  pub readonly move: Step,
  pub readonly reply: Step,
  pub readonly position: Position,
  pub readonly tries: List<Try>,
}
  claim @before.can_move(@move) and @before.after(@move).can_move(@reply)
  claim @position == @before.after(@move).after(@reply) and not can_win(@position)
  claim @before.turn == :sleepers
  // No move is left out, and none of them saves the race.
  claim @tries.map(it => it.move) == @position.moves()
  claim every it in @tries {
    @position.can_move(it.move) and not can_win(@position.after(it.move))
  }
  // The shadows can get home in as many moves as a try says, and can't be sure of it in fewer.
  claim every it in @tries {
    wins_within(@position.after(it.move), :shadows, 2 * it.shadow_moves)
      and not wins_within(@position.after(it.move), :shadows, 2 * it.shadow_moves - 2)
  }

// Gives none unless the player has been told that this move is a missed step. So asking for a
// refutation can't give a slip away.
pub fn of_missed_step(progress: Progress, id: Int, edit solver: Solver) -> Refutation? {
  claim (result is not none) == (progress.told.get(id) == :missed)
  claim if result is some(found) {
    found.before == progress.dream.before(id) and found.move == progress.dream.turn(id).move
  }

  if progress.told.get(id) != :missed { return none }
  refute(progress.dream.before(id), progress.dream.turn(id).move, edit solver)
}

// The refutation of one of its tries.
pub fn Refutation.after(self, from: Step, edit solver: Solver) -> Refutation {
  require @position.can_move(from)
  claim result.before == @position and result.move == from

  refute(@position, from, edit solver) else panic("every try loses")
}

// Gives none unless it's a move of the player's after which they can't win.
fn refute(before: Position, move: Step, edit solver: Solver) -> Refutation? {
  claim (result is not none)
    == (before.turn == :sleepers and before.can_move(move) and not can_win(before.after(move)))
  claim if result is some(found) { found.before == before and found.move == move }

  if before.turn != :sleepers or not before.can_move(move) { return none }
  between = before.after(move)
  if solver.is_winnable(between) { return none }
  reply = solver.best_move(between)
  position = between.after(reply)

  var tries = List<Try>()
  for from in position.moves() {
    // The shadows make the first and the last of the moves that are left.
    moves_left = solver.outcome(position.after(from)).moves_left
    tries.push(Try { move: from, shadow_moves: (moves_left + 1) / 2 })
  }

  Refutation { before, move, reply, position, tries }
}

// The try that holds out longest, unless the race is over.
pub fn Refutation.stubbornest(self) -> Step? { @tries.max_by(it => it.shadow_moves)?.move }
