// The picture of the stair.
import browser
import ../rules/stair { Position, Side, Step, bed }
import ./brush { Pen, Point }
import ./figures
import ./forks { Fork }
import ./layout { Layout }
import ./route { Arrow }
import ./steps

// What's happening to the position. Each `share` runs from 0 to 1.
pub type Motion = still | walking(from: Step, share: F64) | falling(share: F64)

pub fn Motion.at(self, share: F64) -> Motion {
  match self {
    :still => :still
    :walking(from, _) => :walking(from, share)
    :falling(_) => :falling(share)
  }
}

pub data Scene {
  layout: Layout,
  position: Position,
  motion: Motion = :still,
  // The steps that the player is invited to move from.
  choices: List<Step> = [],
  // Those of them that the player has already found to lose.
  warned: List<Step> = [],
  arrow: Arrow? = none,
  forks: List<Fork> = [],
}

pub fn paint(pen: Pen, scene: Scene, seconds: F64) {
  pen.clear_rect(0, 0, layout.width, layout.height)
  collapse = if scene.motion is :falling(share) { share } else { 0.0 }
  brush.at(
    pen,
    Point {},
    1.0,
    1.0 - collapse * 4.0,
    () => steps.banister(pen, scene.layout, seconds),
  )
  for step in reverse 1..=scene.layout.top {
    tumble(pen, scene.layout, step, collapse, () => {
      paint_step(pen, scene, step, seconds)
      for side in Side.all { paint_figures(pen, scene, step, side, seconds) }
    })
  }

  brush.at(pen, scene.layout.center(bed), 1.0, 1.0, () => {
    position = scene.position
    steps.bedstead(pen, position.sleepers.count_on(bed), position.shadows.count_on(bed), seconds)
  })

  if scene.arrow is some(arrow) { route.paint_arrow(pen, scene.layout, scene.position, arrow) }
  forks.paint(pen, scene.layout, scene.position, scene.forks)
  if scene.motion is :walking(from, share) {
    route.paint_walker(pen, scene.layout, scene.position, from, share, seconds)
  }
}

// When the race is lost, the stair gives way from the bottom up.
fn tumble(pen: Pen, plan: Layout, step: Int, collapse: F64, paint_it: fn()) {
  fall = max(collapse * 1.5 - 0.5 * F64(step) / F64(plan.top), 0.0).pow(2.5)
  center = plan.center(step)
  brush.at(pen, center + Point { y: 420.0 * fall }, 1.0, 1.0 - fall, () => {
    pen.rotate(fall * (if step % 2 == 0 { 0.7 } else { -0.5 }))
    pen.translate(-center.x, -center.y)
    paint_it()
  })
}

fn paint_step(pen: Pen, scene: Scene, step: Step, seconds: F64) {
  is_choice = scene.choices.has(step)
  brush.at(pen, scene.layout.center(step), scene.layout.scale(), 1.0, () => {
    if is_choice {
      steps.invitation(pen, if scene.arrow?.from == step { 1.0 } else { 0.5 })
    }

    match scene.position.treads[step] {
      :stone => steps.stone(pen, step)
      :mist => steps.mist(pen, step, seconds, parting(scene, step))
      :gone => steps.gap(pen)
    }

    steps.number(pen, step)
    if is_choice {
      color = if scene.warned.has(step) { brush.alarm } else { brush.candlelight }
      steps.label(pen, "↓ {scene.position.crowd(step)}", color)
    }
  })
}

// How far a step of mist has blown away.
fn parting(scene: Scene, step: Step) -> F64 {
  :walking(from, share) = scene.motion else return 0.0
  if from == step and scene.position.vanishes_behind(from) { share } else { 0.0 }
}

fn paint_figures(pen: Pen, scene: Scene, step: Step, side: Side, seconds: F64) {
  is_leaving = scene.motion is :walking(from, _) and from == step and side == scene.position.turn
  standing = scene.position.trio(side).count_on(step) - (if is_leaving { 1 } else { 0 })
  for rank in 0..standing {
    brush.at(pen, scene.layout.place(step, side, rank), scene.layout.scale(), 1.0, () => {
      figures.paint(pen, side, seconds + F64(step) * 1.7 + F64(rank) * 2.9)
    })
  }
}
