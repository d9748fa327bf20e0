import ../rules/stair { top_step }
import ./steps

// How near a line through these points comes to a spot, to within a pixel or two.
fn nearest(points: [Point], spot: Point) -> F64 {
  var least = layout.height
  for index in 1..points.size {
    for part in 0..=40 {
      share = F64(part) / 40.0
      gap = points[index - 1] * (1.0 - share) + points[index] * share - spot
      least = min(least, (gap.x * gap.x + gap.y * gap.y).sqrt())
    }
  }

  least
}

test "on any stair, an arrow of any length, in any lane, misses every number and lower badge" {
  plan = Layout { top: each(4..=top_step) }
  lane = each(0..3)

  // Each lane inside this one belongs to a move from a lower step.
  for from in lane + 1..=plan.top {
    for to in bed..from {
      points = course(plan, Step(from), Step(to), F64(lane))
      for step in 1..=plan.top {
        // A digit reaches 10 from its middle. A line reaches 6, and its head 17 to either side.
        number = plan.center(step) + steps.number_place * plan.scale()
        expect nearest(points, number) > 10.0 * plan.scale() + 6.0 + 4.0
        expect nearest([points[points.size - 1]; 2], number) > 10.0 * plan.scale() + 17.0
        if lane > 0 and step < from { expect nearest(points, tail(plan, Step(step))) > 27.0 + 6.0 }
      }
    }
  }
}

test "no arrow touches one from a lower step, or its head" {
  plan = Layout { top: each(4..=top_step) }
  lane = each(0..2)
  for from in lane + 2..=plan.top {
    outer = course(plan, Step(from), bed, F64(lane + 1))
    for lower in lane + 1..from {
      for to in bed..lower {
        inner = course(plan, Step(lower), Step(to), F64(lane))
        expect inner.all(point => nearest(outer, point) > 6.0 + 17.0)
      }
    }
  }
}
