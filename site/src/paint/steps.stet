// The steps and the bed. Each is painted with the middle of its top at the origin.
import browser
import ./brush {
  Pen, Point, candlelight, dashes, disc, fill, glow, moonlight, oval, scatter, stroke,
}
import ./figures
import ./layout { Layout }

const tread = "M -128 -13 H 140 L 128 10 H -140 Z"
const riser = "M -140 10 H 128 V 27 H -140 Z"
const side_face = "M 128 10 L 140 -13 V 4 L 128 27 Z"

pub fn stone(pen: Pen, step: Int) {
  fill(pen, broken_underside(step), "rgb(30 24 74 / 0.6)")
  fill(pen, side_face, "#403a7c")
  fill(pen, riser, "#58519b")
  fill(pen, tread, "#a39bd6")
  stroke(pen, "M -140 10 H 128", "#d5cffa", 1.5)

  // A strip of carpet says that these were once the stairs of a house.
  fill(pen, "M -62 -13 H 74 L 62 10 H -74 Z", "#b8496b")
  fill(pen, "M -74 10 H 62 V 31 H -74 Z", "#802d52")
  stroke(pen, "M -56 -12 L -67 10 V 30 M 66 -12 L 55 10 V 30", "rgb(242 180 65 / 0.7)", 1.0)
}

fn broken_underside(step: Int) -> Text {
  var outline = "M -140 26"
  for tooth in 1..12 {
    outline += " L {22.3 * F64(tooth) - 140.0} {29.0 + 13.0 * scatter(tooth, F64(step))}"
  }

  outline + " L 128 26 Z"
}

// `parting` goes from 0 to 1 as the step blows away.
pub fn mist(pen: Pen, step: Int, seconds: F64, parting: F64) {
  brush.at(pen, Point {}, 1.0, 1.0 - parting * 1.6, () => {
    fill(pen, riser + side_face, "rgb(150 225 240 / 0.16)")
    fill(pen, tread, "rgb(190 240 250 / 0.42)")
    stroke(pen, tread, "rgb(215 250 255 / 0.6)", 1.0)
  })

  for puff in 0..13 {
    luck = scatter(puff, F64(step))
    x = (F64(puff) - 6.0) * 21.0 - 5.0 + 5.0 * (seconds * 0.5 + luck * 9.0).sin()
    center = Point { x: x * (1.0 + parting * 0.5), y: 14.0 + 9.0 * luck - 50.0 * parting * luck }
    glow(pen, center, 26.0 + 14.0 * luck, moonlight, 0.55 * (1.0 - parting), flatness: 1.7)
  }
}

pub fn gap(pen: Pen) { dashes(pen, tread, "rgb(205 225 255 / 0.3)", 1.4) }

// The candle glow round a step that the player can move from.
pub fn invitation(pen: Pen, strength: F64) {
  glow(pen, Point {}, 200.0, candlelight, 0.5 * strength, flatness: 3.6)
}

// A tag on the front of a step, at the end that the heads on the next step don't reach.
pub fn label(pen: Pen, text: Str, color: brush.Color) {
  stroke(pen, "M -124 20 H -94", color.css(), 24.0)
  brush.write(pen, text, -109.0, 20.5, 17, "#33203c")
}

pub const number_place = Point { x: -160.0, y: 14.0 }

pub fn number(pen: Pen, step: Int) {
  brush.write(pen, "{step}", number_place.x, number_place.y, 19, "rgb(235 230 255 / 0.85)")
}

// The rail that ties the floating steps together. Unlike the rest, it's placed by the layout.
pub fn banister(pen: Pen, plan: Layout, seconds: F64) {
  scale = plan.scale()
  var rail = ""
  for step in reverse 1..=plan.top {
    foot = plan.center(step) + Point { x: 131.0, y: -8.0 } * scale
    top = foot - Point { y: 50.0 * scale }
    rail += if step == plan.top { "M {top.x} {top.y}" } else { " L {top.x} {top.y}" }
    stroke(pen, "M {foot.x} {foot.y} V {top.y}", "rgb(190 175 245 / 0.5)", 3.0 * scale)
    glow(pen, top, 30.0 * scale, candlelight, 0.45 + 0.1 * (seconds * 2.0 + F64(step)).sin())
    disc(pen, top.x, top.y, 4.0 * scale, "#ffe9b8")
  }

  stroke(pen, rail, "rgb(255 226 170 / 0.3)", 2.0 * scale)
}

// The bed, with whoever has reached it.
pub fn bedstead(pen: Pen, sleepers: Int, shadows: Int, seconds: F64) {
  glow(pen, Point { y: 10.0 }, 235.0, candlelight, 0.3, flatness: 3.0)
  oval(pen, 0.0, 70.0, 165.0, 13.0, "rgb(8 4 26 / 0.55)")
  fill(pen, "M -124 0 V -36 Q 0 -76 124 -36 V 0 Z", "#6d4149")
  stroke(pen, "M -112 -30 Q 0 -65 112 -30", "#a4695c", 2.0)
  for x in [-124.0, 124.0] { post(pen, x, -44.0, 40.0) }
  fill(pen, "M -134 40 H 134 V 71 H -134 Z", "#0b0718")
  fill(pen, "M -120 -16 H 120 L 136 30 H -136 Z", "#e9dfd0")

  for rank in 0..3 {
    pillow = layout.bed_place(:sleepers, rank)
    oval(pen, pillow.x, pillow.y - 3.0, 31.0, 13.0, "#fffaf0")
    if rank < sleepers {
      brush.at(pen, pillow + Point { y: -8.0 }, 1.5, 1.0, () => figures.head(pen, seconds))
    }

    lair = layout.bed_place(:shadows, rank) + Point { y: -3.0 }
    brush.at(pen, lair, 1.5, if rank < shadows { 1.0 } else { 0.0 }, () => {
      figures.eyes(pen, seconds + 2.3 * F64(rank))
    })
  }

  quilt(pen)
  for x in [-138.0, 138.0] { post(pen, x, 18.0, 72.0) }
}

fn quilt(pen: Pen) {
  fill(pen, "M -126 -2 Q 0 -8 126 -2 L 138 28 V 46 Q 0 50 -138 46 V 28 Z", "#4661b0")
  fill(pen, "M -138 29 Q 0 32 138 29 V 46 Q 0 50 -138 46 Z", "#34478d")
  stroke(pen, "M -124 0 Q 0 -6 124 0", "#fff4dc", 7.0)
  for star in 0..11 {
    disc(pen, 23.0 * F64(star - 5), if star % 2 == 0 { 12.0 } else { 22.0 }, 1.8, "#f2d38a")
  }
}

fn post(pen: Pen, x: F64, top: F64, bottom: F64) {
  stroke(pen, "M {x} {top} V {bottom}", "#8a5550", 9.0)
  disc(pen, x, top - 5.0, 7.0, "#f2b441")
}
