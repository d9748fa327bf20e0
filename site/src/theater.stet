// Plays moves out on the stair, over time.
import ./paint/route
import ./paint/scene { Motion }
import ./rules/stair { Position, Step }

const hop_ms = 270.0
const breath = 220ms

pub data Frame { position: Position, motion: Motion }

// What the stair shows in place of the game's own position, until it's cleared.
pub var playing: Frame? = none

pub fn clear() { @playing = none }

pub fn play_turn(position: Position, move: Step, reply: Step?) {
  await walk(position, move)
  answer = reply else return
  await sleep(breath)
  await walk(position.after(move), answer)
}

fn walk(position: Position, from: Step) {
  hops = route.footfalls(position, from).size
  length = 150.0 + hop_ms * F64(hops)
  began = await Window.next_frame()
  var share = 0.0
  while share < 1.0 {
    @playing = Frame { position, motion: :walking(from, share) }
    share = (await Window.next_frame() - began) / length
  }

  @playing = Frame { position: position.after(from), motion: :still }
}
