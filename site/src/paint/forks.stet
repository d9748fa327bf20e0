// A lesson's arrows, one for each move from a position. A winner's is solid and has a tick, and a
// loser's is dashed and has a cross.
import browser
import ../rules/stair { Position, Step, bed }
import ./brush { Pen, Point }
import ./layout { Layout }
import ./route

pub data Fork { from: Step, wins: Bool, was_made: Bool }

const curve_pieces = 16
const ink = "#140c32"
const tick = "M -9 1 L -3 8 L 9 -7"
const cross = "M -7 -7 L 7 7 M 7 -7 L -7 7"

// They come highest first. A higher one has a lane that's further out, so no two run together.
pub fn paint(pen: Pen, plan: Layout, position: Position, forks: [Fork]) {
  for index, fork in forks {
    paint_arrow(pen, plan, position, fork, F64(forks.size - 1 - index))
  }

  for fork in forks {
    brush.at(pen, tail(plan, fork.from), 1.0, 1.0, () => paint_badge(pen, fork))
  }
}

// An arrow begins on the front of its step, under a sleepwalker's feet.
fn tail(plan: Layout, from: Step) -> Point {
  plan.place(from, :sleepers, 0) + Point { x: -14.0, y: 22.0 }
}

fn color(fork: Fork) -> Text {
  (if fork.wins { brush.mint } else { brush.alarm }).css()
}

// Where a lane crosses a step. Every lane is between the steps' numbers and the badges.
fn crossing(plan: Layout, step: Int, lane: F64) -> Point {
  plan.center(step)
    + Point { x: -58.0 - 36.0 * lane, y: -8.0 } * (if step == bed { 1.0 } else { plan.scale() })
}

// An arrow swings out to its lane, which it has reached by the next step, and follows that down.
fn course(plan: Layout, from: Step, to: Step, lane: F64) -> List<Point> {
  (first, next) = (tail(plan, from), crossing(plan, from - 1, lane))
  bend = crossing(plan, from, lane) * 0.65 + next * 0.35
  var points = List.filled_by(curve_pieces, piece => {
    t = F64(piece) / F64(curve_pieces)
    first * (1.0 - t).pow(2.0) + bend * (2.0 * t * (1.0 - t)) + next * t.pow(2.0)
  })

  for step in reverse to..from { points.push(crossing(plan, step, lane)) }
  points
}

fn paint_arrow(pen: Pen, plan: Layout, position: Position, fork: Fork, lane: F64) {
  points = course(plan, fork.from, position.destination(fork.from), lane)
  arc = "M " + points.map(point => "{point.x} {point.y}").join(" L ")
  tip = points[points.size - 1]
  heading = tip - points[points.size - 2]

  brush.stroke(pen, arc, ink, 12.0)
  if fork.wins {
    brush.stroke(pen, arc, color(fork), 6.0)
  } else {
    brush.dashes(pen, arc, color(fork), 5.0)
  }

  brush.at(pen, tip, 1.9, 1.0, () => route.arrowhead(pen, Point {}, heading, ink))
  brush.at(pen, tip, 1.4, 1.0, () => route.arrowhead(pen, Point {}, heading, color(fork)))
}

// The move that was made has a ring round its badge.
fn paint_badge(pen: Pen, fork: Fork) {
  if fork.was_made { brush.disc(pen, 0.0, 0.0, 27.0, brush.candlelight.css()) }
  brush.disc(pen, 0.0, 0.0, 22.0, ink)
  brush.disc(pen, 0.0, 0.0, 18.0, color(fork))
  brush.stroke(pen, if fork.wins { tick } else { cross }, ink, 4.5)
}
