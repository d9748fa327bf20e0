// Plays moves out on the stair, over time.
import ./paint/brush
import ./paint/route { Arrow }
import ./paint/scene { Motion }
import ./rules/stair { Position, Step }
import ./sound

const hop_ms = 270.0
const collapse_ms = 1300.0
const calm_move = 700ms
const breath = 220ms

pub data Frame { position: Position, motion: Motion = :still, arrow: Arrow? = none }

// What the stair shows in place of the game's own position, until it's cleared.
pub var playing: Frame? = none

pub fn clear() { @playing = none }

pub fn play_turn(position: Position, move: Step, reply: Step?) {
  await walk(position, move)
  answer = reply else return
  await sleep(breath)
  await walk(position.after(move), answer)
}

fn walk(position: Position, from: Step) {
  steps = route.footfalls(position, from)
  length_ms = if wants_calm() { F64(calm_move.ms()) } else { 150.0 + hop_ms * F64(steps.size) }
  sound.footsteps(position.turn, steps, length_ms / 1000.0 / F64(steps.size))
  if wants_calm() {
    @playing = Frame { position, arrow: Arrow { from, color: brush.moonlight } }
    await sleep(calm_move)
  } else {
    await run(position, :walking(from, 0.0), length_ms)
  }

  @playing = Frame { position: position.after(from) }
}

// The stair falls away under the sleepwalkers who are still on it.
pub fn collapse(position: Position) {
  await sleep(breath)
  if not wants_calm() { await run(position, :falling(0.0), collapse_ms) }
  sound.thud()
  jolt()
}

// While this runs, the page shakes.
pub action jolt() {
  restart if running

  await sleep(700ms)
}

// For someone who has asked for less motion, a move is shown by an arrow, and nothing drifts.
pub fn wants_calm() -> Bool { Window.matches_media("(prefers-reduced-motion: reduce)") }

fn run(position: Position, motion: Motion, length_ms: F64) {
  began = await Window.next_frame()
  var share = 0.0
  while share < 1.0 {
    @playing = Frame { position, motion: motion.at(share) }
    share = (await Window.next_frame() - began) / length_ms
  }
}
