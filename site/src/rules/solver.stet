// Solves the race exactly, by trying every line to its end.
import ./stair { Position, Side, Step, top_step }

// What "the result with best play" means. The side to move wins if it has a move after which it
// still wins, and otherwise the other side does.
pub spec fn best_play_winner(position: Position) -> Side {
  decreases position.distance()

  if position.winner() is some(side) { return side }
  has_winning_move = any from in 0..=top_step {
    position.can_move(from) and best_play_winner(position.after(from)) == position.turn
  }

  if has_winning_move { position.turn } else { position.turn.other() }
}

// Whether a side can force a win in at most this many moves, counting both sides'.
pub spec fn wins_within(position: Position, side: Side, moves: Int) -> Bool {
  claim if result { moves >= 0 and best_play_winner(position) == side }
  decreases position.distance()

  if position.winner() is some(winner) { return winner == side and moves >= 0 }
  if moves <= 0 { return false }
  if position.turn == side {
    any from in 0..=top_step {
      position.can_move(from) and wins_within(position.after(from), side, moves - 1)
    }
  } else {
    every from in 0..=top_step {
      not position.can_move(from) or wins_within(position.after(from), side, moves - 1)
    }
  }
}

// Whether the winner needs just this many moves.
spec fn takes(position: Position, moves: Int) -> Bool {
  moves >= 0 and every limit: Int {
    wins_within(position, best_play_winner(position), limit) == (limit >= moves)
  }
}

// `moves_left` counts both sides' moves, when the winner hurries and the loser holds out. `luck` is
// the chance of winning by random moves, against shadows that keep that chance as low as they can.
pub data Outcome { winner: Side, moves_left: Int, luck: F64 = 0.0 }

fn Outcome.is_better(self, than: Outcome, side: Side) -> Bool {
  if @winner != than.winner { return @winner == side }
  if @winner == side { @moves_left < than.moves_left } else { @moves_left > than.moves_left }
}

pub type Solver { known: Map<Position, Outcome> = Map() }
  claim every position, outcome in @known { outcome.winner == best_play_winner(position) }
  claim every position, outcome in @known { takes(position, outcome.moves_left) }

pub fn Solver.new() -> Solver { Solver {} }

pub fn Solver.outcome(edit self, position: Position) -> Outcome {
  claim result.winner == best_play_winner(position)
  claim takes(position, result.moves_left)
  claim terminates
  decreases position.distance()

  if position.winner() is some(winner) {
    return Outcome { winner, moves_left: 0, luck: if winner == :sleepers { 1.0 } else { 0.0 } }
  }

  if @known.get(position) is some(outcome) { return outcome }

  // Any real move is better than losing on the spot.
  var best = Outcome { winner: position.turn.other(), moves_left: 0 }
  var chances = List<F64>()
  for from in 0..=top_step {
    invariant best.moves_left >= 0
    invariant (best.winner == position.turn) == any tried in 0..from {
      position.can_move(tried) and best_play_winner(position.after(tried)) == position.turn
    }

    invariant best.winner != position.turn or every limit: Int {
      (limit >= best.moves_left) == any tried in 0..from {
        position.can_move(tried) and wins_within(position.after(tried), best.winner, limit - 1)
      }
    }

    invariant best.winner == position.turn or every limit: Int {
      limit < 0
        or (limit >= best.moves_left) == every tried in 0..from {
          not position.can_move(tried) or wins_within(position.after(tried), best.winner, limit - 1)
        }
    }

    if not position.can_move(from) { continue }
    next = @outcome(position.after(from))
    outcome = Outcome { winner: next.winner, moves_left: next.moves_left + 1 }
    if outcome.is_better(best, position.turn) { best = outcome }
    chances.push(next.luck)
  }

  best.luck = combined_luck(chances, position.turn)
  @known[position] = best
  best
}

fn combined_luck(chances: [F64], side: Side) -> F64 {
  if side == :sleepers { return chances.sum() / F64(chances.size) }
  var least = 1.0
  for chance in chances { least = min(least, chance) }
  least
}

pub fn Solver.is_winnable(edit self, position: Position) -> Bool {
  claim result == (best_play_winner(position) == :sleepers)

  @outcome(position).winner == :sleepers
}

// The move that the page plays for either side. It wins as soon as it can. If it can't win, the
// shadows' choice leaves the least to luck, and the sleepwalkers' holds out longest.
pub fn Solver.best_move(edit self, position: Position) -> Step {
  require not position.is_over()
  claim position.can_move(result)
  claim best_play_winner(position.after(result)) == best_play_winner(position)

  moves = position.moves()
  winner = @outcome(position).winner
  var best: (Step, F64)? = none
  for from in moves {
    if @outcome(position.after(from)).winner != winner { continue }
    cost = @cost(position, from)
    if best is not some((_, least)) or cost < least { best = (from, cost) }
  }

  (best else panic("some move keeps the result")).0
}

// Ranks moves that lead to the same result, with the lowest first.
fn Solver.cost(edit self, position: Position, from: Step) -> F64 {
  outcome = @outcome(position.after(from))
  if outcome.winner == position.turn { return F64(outcome.moves_left) }
  if position.turn == :sleepers { -F64(outcome.moves_left) } else { outcome.luck }
}
