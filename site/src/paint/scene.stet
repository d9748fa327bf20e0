// The picture of the stair.
import browser
import ../rules/stair { Position, Side, bed }
import ./brush { Pen, Point }
import ./figures
import ./layout { Layout }
import ./steps

pub data Scene { layout: Layout, position: Position }

pub fn paint(pen: Pen, scene: Scene, seconds: F64) {
  pen.clear_rect(0, 0, layout.width, layout.height)
  steps.banister(pen, scene.layout, seconds)
  for step in reverse 1..=scene.layout.top {
    paint_step(pen, scene, step, seconds)
    for side in Side.all { paint_figures(pen, scene, step, side, seconds) }
  }

  brush.at(pen, scene.layout.center(bed), 1.0, 1.0, () => {
    position = scene.position
    steps.bedstead(pen, position.sleepers.count_on(bed), position.shadows.count_on(bed), seconds)
  })
}

fn paint_step(pen: Pen, scene: Scene, step: Int, seconds: F64) {
  brush.at(pen, scene.layout.center(step), scene.layout.scale(), 1.0, () => {
    match scene.position.treads[step] {
      :stone => steps.stone(pen, step)
      :mist => steps.mist(pen, step, seconds, 0.0)
      :gone => steps.gap(pen)
    }

    steps.number(pen, step)
  })
}

fn paint_figures(pen: Pen, scene: Scene, step: Int, side: Side, seconds: F64) {
  for rank in 0..scene.position.trio(side).count_on(step) {
    brush.at(pen, scene.layout.place(step, side, rank), scene.layout.scale(), 1.0, () => {
      figures.paint(pen, side, seconds + F64(step) * 1.7 + F64(rank) * 2.9)
    })
  }
}
