// The figures. Each is painted with its feet at the origin.
import browser
import ../rules/stair { Side }
import ./brush { Color, Pen, Point, candlelight, disc, fill, glow, oval, stroke }

const skin = "#f6c9a8"
const linen = "#fff4dc"
const cap = "#f2b441"
const ink = "#0b0718"
const violet = Color { r: 176.0, g: 120.0, b: 255.0 }

pub fn paint(pen: Pen, side: Side, seconds: F64) {
  oval(pen, 0.0, 0.0, 15.0, 3.5, "rgb(10 5 30 / 0.3)")
  if side == :sleepers { sleepwalker(pen, seconds) } else { shadow(pen, seconds) }
}

fn sleepwalker(pen: Pen, seconds: F64) {
  glow(pen, Point { y: -26.0 }, 40.0, candlelight, 0.22)
  oval(pen, -4.0, -1.0, 5.0, 2.4, skin)
  oval(pen, 7.0, -1.0, 5.0, 2.4, skin)

  pen.save()
  pen.rotate(0.045 * (seconds * 1.3).sin())
  stroke(pen, "M 2 -28 L 17 -29", "#dccaa9", 4.5)
  disc(pen, 19.0, -28.5, 2.5, skin)
  fill(pen, "M -6 -33 Q -11 -22 -13 -5 Q 0 0 12 -5 Q 10 -22 6 -33 Z", linen)
  stroke(pen, "M -5 -22 L -7 -5 M 0 -20 V -4 M 5 -20 L 6.5 -5", "#e6c994", 1.1)
  stroke(pen, "M -1 -26 L 14 -24", linen, 5.0)
  disc(pen, 17.0, -23.0, 2.6, skin)
  brush.at(pen, Point { y: -39.0 }, 1.0, 1.0, () => head(pen, seconds))
  pen.restore()
}

// A sleeping head in its nightcap, centered on the origin.
pub fn head(pen: Pen, seconds: F64) {
  swing = 1.5 * (seconds * 1.3 - 0.8).sin()
  disc(pen, 0.0, 0.0, 9.0, skin)
  stroke(pen, "M -3.5 1 q 1.7 2 3.4 0 M 3 1 q 1.7 2 3.4 0", "#5b3a3a", 1.0)
  disc(pen, -4.0, 4.6, 1.7, "#f0a191")
  fill(pen, "M 9 -4 Q 5 -18 -7 -16 Q -16 -14 {swing - 17.0} -3 Q -13 -9 -9 -7 L -9 -3 Z", cap)
  stroke(pen, "M -8.5 -3 Q 0 -6.5 8.5 -4", linen, 3.0)
  disc(pen, swing - 17.0, -2.0, 2.8, linen)
}

fn shadow(pen: Pen, seconds: F64) {
  lean = 2.0 * (seconds * 1.1).sin()
  hem = 2.0 * (seconds * 2.7).sin()
  outline = "M {lean + 7.0} -56 Q {lean + 6.0} -49 10 -44 Q 14 -38 13 -26 Q 12 -12 {17.0 + hem} -1"
    + " Q 10 -1 7 -6 Q 4 1 {hem} 0 Q -3 -1 -5 -6 Q -9 0 {hem - 15.0} -1"
    + " Q -11 -14 -13 -28 Q -14 -50 {lean + 7.0} -56 Z"
  glow(pen, Point { y: -26.0 }, 38.0, violet, 0.34)
  fill(pen, outline, ink)
  stroke(pen, outline, violet.css(opacity: 0.75), 1.0)
  brush.at(pen, Point { x: -1.5, y: -35.0 }, 1.0, 1.0, () => eyes(pen, seconds))
}

// A shadow's eyes, which blink now and then.
pub fn eyes(pen: Pen, seconds: F64) {
  opening = if (seconds * 0.9).sin() > 0.995 { 0.5 } else { 3.3 }
  glow(pen, Point {}, 15.0, violet, 0.4)
  oval(pen, -4.5, 0.0, 2.3, opening, "#f1e4ff")
  oval(pen, 4.5, 0.0, 2.3, opening, "#f1e4ff")
}
