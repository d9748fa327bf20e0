// The page's state, and all that the player can do to it.
import ./paint/brush
import ./paint/layout { Layout }
import ./paint/route { Arrow }
import ./paint/scene { Scene }
import ./paint/sky
import ./rules/dream { start }
import ./rules/nights { Night }
import ./rules/progress { Progress }
import ./rules/solver { Solver }
import ./rules/stair { Position, Step }
import ./theater

pub var night: Night = 1
pub var progress = first_progress()
var solver = Solver()

// The step that the pointer or the focus is on.
var pointed: Step? = none

pub live is_busy = move.running
pub live plan = Layout.of(@progress.dream.position(start))
pub live position = theater.playing?.position else @progress.position()
pub live choices: List<Step> = if @is_busy { [] } else { @position.moves() }

pub live scene = Scene {
  layout: @plan,
  position: @position,
  motion: theater.playing?.motion else :still,
  choices: @choices,
  arrow: arrow(),
}

pub live weather = match @progress.phase() {
  :dreaming => sky.dream
  :guessing | :awake => sky.bedroom
  :morning => sky.morning
}

fn arrow() -> Arrow? {
  from = try @pointed
  if @choices.has(from) { Arrow { from, color: brush.candlelight } } else { none }
}

fn first_progress() -> Progress {
  var first = Solver()
  Progress(nights.dream_for(1, edit first))
}

pub fn point_at(step: Step?) { @pointed = step }

// The new progress is held back until the move has played out, so that the words don't run ahead of
// the picture.
pub action move(from: Step) {
  skip if running

  before = @progress.position()
  if not before.can_move(from) { return }
  @pointed = none
  var next = @progress
  next.apply(:play(from), edit @solver)
  await theater.play_turn(before, from, next.dream.turn(next.here).reply)
  if next.position().winner() == :shadows { await theater.collapse(next.position()) }
  @progress = next
  theater.clear()
}
