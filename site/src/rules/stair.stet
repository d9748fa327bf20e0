// The rules of the race. Steps are numbered from the bottom, and step 0 is the bed.

pub const bed = 0
pub const top_step = 7

pub type Step = Int where bed <= it <= top_step

// A step of mist is gone once its last figure has left it.
pub type Tread = stone | mist | gone
pub type Treads = [Tread; top_step + 1]
pub type Side = sleepers | shadows

pub fn Side.other(self) -> Side {
  claim result != self

  if self == :sleepers { :shadows } else { :sleepers }
}

// Where one side's figures stand. They're alike, so keeping them in order gives each position just
// one spelling.
pub data Trio { first: Step, second: Step, last: Step } where first <= second <= last

pub fn Trio.of(a: Step, b: Step, c: Step) -> Trio {
  (low, high) = (min(a, b), max(a, b))
  Trio { first: min(low, c), second: max(low, min(high, c)), last: max(high, c) }
}

pub fn Trio.count_on(self, step: Int) -> Int {
  claim result == [@first, @second, @last].count(figure => figure == step)

  (if @first == step { 1 } else { 0 })
    + (if @second == step { 1 } else { 0 })
    + (if @last == step { 1 } else { 0 })
}

fn Trio.moved(self, from: Step, to: Step) -> Trio {
  if @first == from { return Trio.of(to, @second, @last) }
  if @second == from { return Trio.of(@first, to, @last) }
  Trio.of(@first, @second, to)
}

pub type Position {
  pub readonly sleepers: Trio,
  pub readonly shadows: Trio,
  pub readonly treads: Treads,
  pub readonly turn: Side,
}
  // Nobody ever stands on thin air.
  claim @treads[bed] == :stone
  claim every step in 0..=top_step {
    @treads[step] != :gone or @sleepers.count_on(step) + @shadows.count_on(step) == 0
  }

// Gives none if anyone would be standing on thin air.
pub fn set_up(sleepers: Trio, shadows: Trio, treads: Treads, turn: Side) -> Position? {
  if treads[bed] != :stone { return none }
  for step in 0..=top_step {
    if treads[step] == :gone and sleepers.count_on(step) + shadows.count_on(step) > 0 {
      return none
    }
  }

  Position { sleepers, shadows, treads, turn }
}

pub fn Position.trio(self, side: Side) -> Trio {
  if side == :sleepers { @sleepers } else { @shadows }
}

// How many figures of both sides are on a step.
pub fn Position.crowd(self, step: Int) -> Int {
  claim result
    == [
      @sleepers.first,
      @sleepers.second,
      @sleepers.last,
      @shadows.first,
      @shadows.second,
      @shadows.last,
    ].count(figure => figure == step)

  @sleepers.count_on(step) + @shadows.count_on(step)
}

pub fn Position.winner(self) -> Side? {
  claim if result is some(side) { @trio(side).count_on(bed) == 3 }
  claim result is not none or (@sleepers.count_on(bed) < 3 and @shadows.count_on(bed) < 3)

  if @sleepers.last == bed { :sleepers } else if @shadows.last == bed { :shadows } else { none }
}

pub fn Position.is_over(self) -> Bool { @winner() is not none }

// A move is named by the step that it leaves.
pub fn Position.can_move(self, from: Int) -> Bool {
  not @is_over() and from != bed and @trio(@turn).count_on(from) > 0
}

// The legal moves, from the top of the stair down.
pub fn Position.moves(self) -> List<Step> {
  claim every from in result { @can_move(from) }
  claim every from in 0..=top_step { result.has(from) == @can_move(from) }
  claim @is_over() or every from in 1..=top_step {
    result.has(from) == ((if @turn == :sleepers { @sleepers } else { @shadows }).count_on(from) > 0)
  }

  claim result.is_empty() == @is_over()

  var moves = List<Step>()
  for from in reverse 0..=top_step {
    if @can_move(from) { moves.push(from) }
  }

  moves
}

// Where a figure comes to rest. It goes down one step for each figure on its landing, itself
// included. Steps that are gone don't count, and it stops early only at the bed.
pub fn Position.destination(self, from: Step) -> Step {
  require from != bed and @crowd(from) > 0
  spec walked = @treads[result..from].count(tread => tread != :gone)
  claim result < from and @treads[result] != :gone
  claim if result == bed { walked <= @crowd(from) } else { walked == @crowd(from) }

  var step = from, left = @crowd(from)
  while left > 0 and step > bed {
    step -= 1
    if @treads[step] != :gone { left -= 1 }
  }

  step
}

pub fn Position.vanishes_behind(self, from: Step) -> Bool {
  @treads[from] == :mist and @crowd(from) == 1
}

// The steps that all six figures have still to go. Every move lowers it, so every race ends.
pub fn Position.distance(self) -> Int {
  @sleepers.first
    + @sleepers.second
    + @sleepers.last
    + @shadows.first
    + @shadows.second
    + @shadows.last
}

pub fn Position.after(self, from: Step) -> Position {
  require @can_move(from)

  // There are no draws: a race is only ever ended by its winner's own move.
  claim result.winner() is none or result.winner() == @turn
  claim result.turn == @turn.other() and result.distance() < @distance()

  // One figure of the side to move goes to its destination, and nobody else stirs.
  claim result.trio(@turn.other()) == @trio(@turn.other())
  claim every step in 0..=top_step {
    result.trio(@turn).count_on(step) - @trio(@turn).count_on(step)
      == (if step == from { -1 } else if step == @destination(from) { 1 } else { 0 })
  }

  // A step vanishes just when it's mist and has been left empty.
  claim every step in 0..=top_step {
    if step == from and @treads[step] == :mist and result.crowd(step) == 0 {
      result.treads[step] == :gone
    } else {
      result.treads[step] == @treads[step]
    }
  }

  moved = @trio(@turn).moved(from, @destination(from))
  var treads = @treads
  if @vanishes_behind(from) { treads[from] = :gone }
  Position {
    sleepers: if @turn == :sleepers { moved } else { @sleepers },
    shadows: if @turn == :shadows { moved } else { @shadows },
    treads,
    turn: @turn.other(),
  }
}
