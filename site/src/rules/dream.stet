// A dream is one starting position, and the tree of every move that's been tried from it.
import ./solver { Solver, best_play_winner }
import ./stair { Position, Step }

// A moment is known by its place in the dream's list, and the start comes first.
pub const start = 0

// The player's move, and the shadows' answer, unless that move won the race.
pub data Turn { parent: Int, move: Step, reply: Step? }

// A position that the player has reached. Only the start has no turn that led to it.
pub type Moment { pub readonly position: Position, pub readonly turn: Turn?, is_winnable: Bool }
  claim @is_winnable == can_win(@position)
  claim @position.is_over() or @position.turn == :sleepers

pub spec fn can_win(position: Position) -> Bool { best_play_winner(position) == :sleepers }

// The brief's rule: a move is the missed step if it changes the result with best play.
pub spec fn changes_result(position: Position, move: Step) -> Bool {
  position.can_move(move) and can_win(position) and not can_win(position.after(move))
}

// Whether a turn is legal and leads to `next`, and the shadows' answer gave nothing back.
spec fn leads_to(position: Position, turn: Turn, next: Position) -> Bool {
  if not position.can_move(turn.move) { return false }
  between = position.after(turn.move)
  reply = turn.reply else return next == between
  between.can_move(reply) and next == between.after(reply) and can_win(next) == can_win(between)
}

// Random moves win this dream about one time in `odds`.
pub type Dream { pub readonly moments: List<Moment>, pub readonly odds: Int }
  // Every dream starts from a position that the player can win.
  claim @moments.size > 0 and @moments[start].turn is none
  claim can_win(@moments[start].position) and not @moments[start].position.is_over()
  claim every id in 1..@moments.size {
    @moments[id].turn is some(turn)
      and 0 <= turn.parent < id
      and leads_to(@moments[turn.parent].position, turn, @moments[id].position)
  }
  claim every method { keeps_branches(old self, self) }

pub spec fn keeps_branches(before: Dream, after: Dream) -> Bool {
  before.moments.size <= after.moments.size
    and every id in 0..before.moments.size { after.moments[id] == before.moments[id] }
}

// Gives none unless the player is to move, and can win.
pub fn begin(position: Position, edit solver: Solver) -> Dream? {
  claim (result is not none)
    == (position.turn == :sleepers and not position.is_over() and can_win(position))
  claim if result is some(dream) {
    dream.moments.size == 1 and dream.moments[start].position == position
  }

  if position.turn != :sleepers or position.is_over() { return none }
  if not solver.is_winnable(position) { return none }
  odds = (1.0 / solver.outcome(position).luck).round().to_int_clamped(1, Int.max_value())
  Dream { moments: [Moment { position, turn: none, is_winnable: true }], odds }
}

pub fn Dream.has(self, id: Int) -> Bool { 0 <= id < @moments.size }

pub fn Dream.position(self, id: Int) -> Position {
  require @has(id)

  @moments[id].position
}

// The turn that led to any moment but the start.
pub fn Dream.turn(self, id: Int) -> Turn {
  require id != start and @has(id)
  claim start <= result.parent < id

  @moments[id].turn else panic("only the start has no turn")
}

// The position that a move was made from.
pub fn Dream.before(self, id: Int) -> Position {
  require id != start and @has(id)

  @position(@turn(id).parent)
}

// Where a move from this moment led, if it's been tried.
pub fn Dream.child(self, parent: Int, move: Int) -> Int? {
  @moments.find_where(
    moment => moment.turn is some(turn) and turn.parent == parent and turn.move == move
  )
}

// Plays a move and its answer, and returns the moment that they lead to. A move that's been tried
// before follows its old branch.
pub fn Dream.grow(edit self, parent: Int, move: Step, edit solver: Solver) -> Int {
  require @has(parent) and @position(parent).can_move(move)
  claim result != start and @has(result)
  claim @turn(result).parent == parent and @turn(result).move == move
  claim old @moments.size <= @moments.size <= old @moments.size + 1

  if @child(parent, move) is some(id) { return id }
  between = @position(parent).after(move)
  reply: Step? = if between.is_over() { none } else { solver.best_move(between) }
  position = if reply is some(from) { between.after(from) } else { between }
  is_winnable = solver.is_winnable(position)
  @moments.push(Moment { position, turn: Turn { parent, move, reply }, is_winnable })
  @moments.size - 1
}

// The moves from the start to this moment, each known by the moment that it led to.
pub fn Dream.path(self, id: Int) -> List<Int> {
  require @has(id)
  claim every step in result { start < step <= id }
  claim if id == start { result.is_empty() } else { result.last() == id }
  claim every i in 0..result.size {
    @turn(result[i]).parent == (if i == 0 { start } else { result[i - 1] })
  }

  claim every step in result {
    @turn(step).parent == start or result.has(@turn(step).parent)
  }

  // Every move before the missed step held, and every move after it came too late.
  claim if @missed_step(id) is some(missed) { result.has(missed) }
  claim every step in result { @is_true(step, verdict_by_place(step, @missed_step(id))) }
  claim terminates
  decreases id

  if id == start { return [] }
  var path = @path(@turn(id).parent)
  path.push(id)
  path
}

// What a move did to the result: the race could still be won, it no longer could, or it was lost
// already.
pub type Verdict = held | missed | too_late

pub spec fn Dream.is_true(self, id: Int, verdict: Verdict) -> Bool {
  turn = @turn(id)
  before = @position(turn.parent)
  match verdict {
    :held => can_win(before.after(turn.move)) and can_win(before) and can_win(@position(id))
    :missed => changes_result(before, turn.move)
    :too_late => not can_win(before)
  }
}

pub fn Dream.verdict(self, id: Int) -> Verdict {
  require id != start and @has(id)
  claim @is_true(id, result)

  if not @moments[@turn(id).parent].is_winnable { return :too_late }
  if @moments[id].is_winnable { :held } else { :missed }
}

// The move that threw the race away on the way to this moment, if one did.
pub spec fn Dream.missed_step(self, id: Int) -> Int? {
  claim (result is none) == (not @has(id) or can_win(@position(id)))
  claim if result is some(missed) { start < missed <= id and @is_true(missed, :missed) }
  decreases id

  if not @has(id) or can_win(@position(id)) { return none }
  @missed_step(@turn(id).parent) else id
}

// Along one attempt, a later move has a larger id.
spec fn verdict_by_place(id: Int, slip: Int?) -> Verdict {
  missed = slip else return :held
  if id < missed { :held } else if id == missed { :missed } else { :too_late }
}

// A lost race stays lost, so no attempt has a second missed step.
pub proof fn lost_stays_lost(dream: Dream, id: Int) {
  require id != start and dream.has(id)
  claim can_win(dream.position(dream.turn(id).parent)) or not can_win(dream.position(id))
}
