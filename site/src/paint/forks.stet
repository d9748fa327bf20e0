// A lesson's arrows, one for each move from a position. A winner's is solid and has a tick, and a
// loser's is dashed and has a cross.
import browser
import ../rules/stair { Position, Step, bed }
import ./brush { Pen, Point }
import ./layout { Layout }
import ./route

pub data Fork { from: Step, wins: Bool, was_made: Bool }

const ink = "#140c32"
const tick = "M -9 1 L -3 8 L 9 -7"
const cross = "M -7 -7 L 7 7 M 7 -7 L -7 7"

// They come highest first. A higher one swings wider and lands further out, so no two run together.
pub fn paint(pen: Pen, plan: Layout, position: Position, forks: [Fork]) {
  for index, fork in forks {
    paint_arrow(pen, plan, position, fork, F64(forks.size - 1 - index))
  }

  for fork in forks {
    brush.at(pen, tail(plan, fork), 1.0, 1.0, () => paint_badge(pen, fork))
  }
}

// An arrow begins on the front of its step, under a sleepwalker's feet.
fn tail(plan: Layout, fork: Fork) -> Point {
  plan.place(fork.from, :sleepers, 0) + Point { x: -14.0, y: 22.0 }
}

fn color(fork: Fork) -> Text {
  (if fork.wins { brush.mint } else { brush.alarm }).css()
}

fn paint_arrow(pen: Pen, plan: Layout, position: Position, fork: Fork, lane: F64) {
  from = tail(plan, fork)
  to = position.destination(fork.from)
  tip = plan.center(to)
    + Point { x: -58.0 - 36.0 * lane, y: -8.0 } * (if to == bed { 1.0 } else { plan.scale() })
  drop = tip.y - from.y
  bend = Point {
    x: min(from.x, tip.x) - 20.0 - drop * (0.15 + 0.2 * lane),
    y: from.y + drop * 0.25,
  }

  arc = "M {from.x} {from.y} Q {bend.x} {bend.y} {tip.x} {tip.y}"

  brush.stroke(pen, arc, ink, 12.0)
  if fork.wins {
    brush.stroke(pen, arc, color(fork), 6.0)
  } else {
    brush.dashes(pen, arc, color(fork), 5.0)
  }

  brush.at(pen, tip, 1.9, 1.0, () => route.arrowhead(pen, Point {}, tip - bend, ink))
  brush.at(pen, tip, 1.4, 1.0, () => route.arrowhead(pen, Point {}, tip - bend, color(fork)))
}

// The move that was made has a ring round its badge.
fn paint_badge(pen: Pen, fork: Fork) {
  if fork.was_made { brush.disc(pen, 0.0, 0.0, 27.0, brush.candlelight.css()) }
  brush.disc(pen, 0.0, 0.0, 22.0, ink)
  brush.disc(pen, 0.0, 0.0, 18.0, color(fork))
  brush.stroke(pen, if fork.wins { tick } else { cross }, ink, 4.5)
}
