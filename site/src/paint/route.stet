// The way that a move takes, shown as an arrow or as a figure hopping down it.
import browser
import math { pi }
import ../rules/stair { Position, Step, bed }
import ./brush { Color, Pen, Point }
import ./figures
import ./layout { Layout }

pub data Arrow { from: Step, color: Color }

// The steps that a move sets foot on, from the top down.
pub fn footfalls(position: Position, from: Step) -> List<Step> {
  var steps = List<Step>()
  for step in reverse position.destination(from)..from {
    if position.treads[step] != :gone { steps.push(step) }
  }

  steps
}

// Where the figure stands before its move, and after each hop.
fn waypoints(plan: Layout, position: Position, from: Step) -> List<Point> {
  side = position.turn
  var points: List<Point> = [plan.place(from, side, position.trio(side).count_on(from) - 1)]
  for step in footfalls(position, from) {
    points.push(plan.place(step, side, position.trio(side).count_on(step)))
  }

  points
}

pub fn paint_walker(
  pen: Pen,
  plan: Layout,
  position: Position,
  from: Step,
  share: F64,
  seconds: F64,
) {
  points = waypoints(plan, position, from)
  hops = points.size - 1
  hop = (share * F64(hops)).floor().to_int_clamped(0, hops - 1)
  along = share * F64(hops) - F64(hop)

  // It springs up and then drops faster, as anything thrown does.
  way = points[hop + 1] - points[hop]
  lift = 30.0 * (along * pi).sin()
  point = points[hop] + Point { x: way.x * along, y: way.y * along * along - lift }
  is_going_to_bed = hop == hops - 1 and position.destination(from) == bed
  opacity = if is_going_to_bed { (1.0 - along) * 5.0 } else { 1.0 }
  brush.at(pen, point, plan.scale(), opacity, () => figures.paint(pen, position.turn, seconds))
}

// An arc for each hop, a ring round the figure that moves, and its ghost where it will land.
pub fn paint_arrow(pen: Pen, plan: Layout, position: Position, arrow: Arrow) {
  points = waypoints(plan, position, arrow.from)
  color = arrow.color.css()
  outward = (if position.turn == :sleepers { -1.0 } else { 1.0 }) * plan.scale()
  brush.at(pen, points[points.size - 1], plan.scale(), 0.45, () => {
    figures.paint(pen, position.turn, 0.0)
  })

  for hop in 1..points.size {
    // The arcs run beside the figures, so as not to hide them.
    a = points[hop - 1] + Point { x: 22.0 * outward }
    b = points[hop] + Point { x: 22.0 * outward, y: -4.0 }
    bend = Point { x: (a.x + b.x) / 2.0 + 66.0 * outward, y: a.y + (b.y - a.y) * 0.3 }
    arc = "M {a.x} {a.y} Q {bend.x} {bend.y} {b.x} {b.y}"
    brush.stroke(pen, arc, "rgb(20 12 50 / 0.55)", 7.0)
    brush.stroke(pen, arc, color, 3.5)
    if hop == points.size - 1 { arrowhead(pen, b, b - bend, color) }
  }

  brush.at(pen, points[0], plan.scale(), 1.0, () => {
    brush.stroke(pen, "M -21 0 a 21 6 0 0 0 42 0", color, 3.0)
    brush.glow(pen, Point { y: -24.0 }, 46.0, arrow.color, 0.35)
  })
}

pub fn arrowhead(pen: Pen, tip: Point, heading: Point, color: Str) {
  brush.at(pen, tip, 1.0, 1.0, () => {
    pen.rotate(heading.y.atan2(heading.x))
    brush.fill(pen, "M 6 0 L -13 9 L -9 0 L -13 -9 Z", color)
  })
}
