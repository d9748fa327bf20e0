// Where things stand in the picture of the stair, which is scaled to fit the window.
import ../rules/stair { Position, Side, bed }
import ./brush { Point }

pub const width = 640.0
pub const height = 760.0

// Half of a step's width, before it's scaled.
const reach = 140.0

// `top` is the highest step of this dream's stair.
pub data Layout { top: Int }

pub fn Layout.of(start: Position) -> Layout {
  Layout { top: start.treads.find_last_where(tread => tread != :gone) else bed }
}

// How far each step is below the one before.
pub fn Layout.drop(self) -> F64 { min(536.0 / F64(@top), 128.0) }

// A shorter stair has room for larger steps and figures.
pub fn Layout.scale(self) -> F64 { min(@drop() / 82.0, 1.22) }

// The middle of a step's tread. The stair bends to the right as it comes down.
pub fn Layout.center(self, step: Int) -> Point {
  if step == bed { return Point { x: 400.0, y: 672.0 } }
  share = F64(step) / F64(@top)
  Point { x: 408.0 - 172.0 * share.pow(1.35), y: 636.0 - F64(step) * @drop() }
}

// A part of the picture, in percent.
pub data Area { left: F64, top: F64, width: F64, height: F64 }

// What a step and its figures cover. The areas of neighboring steps touch, and don't overlap.
pub fn Layout.area(self, step: Int) -> Area {
  half = reach * @scale()
  bottom = @center(step).y + 30.0 * @scale()
  Area {
    left: (@center(step).x - half) / width * 100.0,
    top: (bottom - @drop()) / height * 100.0,
    width: half * 2.0 / width * 100.0,
    height: @drop() / height * 100.0,
  }
}

// Each side fills a landing from the middle outward, so that nobody has to shuffle along.
pub fn Layout.place(self, step: Int, side: Side, rank: Int) -> Point {
  if step == bed { return @center(bed) + bed_place(side, rank) }
  direction = if side == :sleepers { -1.0 } else { 1.0 }
  @center(step) + Point { x: direction * (24.0 + 42.0 * F64(rank)) * @scale() }
}

// Sleepwalkers get into the bed, and shadows get under it.
pub fn bed_place(side: Side, rank: Int) -> Point {
  Point { x: 74.0 * F64(rank - 1), y: if side == :sleepers { -12.0 } else { 62.0 } }
}
