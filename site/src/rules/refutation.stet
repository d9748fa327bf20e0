// Shows why a move loses: the shadows' answer to it, and what becomes of every try after that.
import ./dream { can_win }
import ./solver { Solver }
import ./stair { Position, Step }

// `shadow_moves` is the most moves that the shadows need to get home after this one.
pub data Try { key move: Step, shadow_moves: Int }

pub type Refutation {
  pub readonly before: Position,
  pub readonly move: Step,
  pub readonly reply: Step,
  pub readonly position: Position,
  pub readonly tries: List<Try>,
}
  claim @before.can_move(@move) and @before.after(@move).can_move(@reply)
  claim @position == @before.after(@move).after(@reply) and not can_win(@position)
  // No move is left out, and none of them saves the race.
  claim @tries.map(it => it.move) == @position.moves()
  claim every it in @tries {
    @position.can_move(it.move) and not can_win(@position.after(it.move))
  }

// Gives none unless it's a move of the player's after which they can't win.
pub fn refute(before: Position, move: Step, edit solver: Solver) -> Refutation? {
  claim (result is not none)
    == (before.turn == :sleepers and before.can_move(move) and not can_win(before.after(move)))
  claim if result is some(found) { found.before == before and found.move == move }

  if before.turn != :sleepers or not before.can_move(move) { return none }
  between = before.after(move)
  if solver.is_winnable(between) { return none }
  reply = solver.best_move(between)
  position = between.after(reply)

  var tries = List<Try>()
  for from in position.moves() {
    // The shadows make the first and the last of the moves that are left.
    moves_left = solver.outcome(position.after(from)).moves_left
    tries.push(Try { move: from, shadow_moves: (moves_left + 1) / 2 })
  }

  Refutation { before, move, reply, position, tries }
}

// The try that holds out longest, unless the race is over.
pub fn Refutation.stubbornest(self) -> Step? { @tries.max_by(it => it.shadow_moves)?.move }
