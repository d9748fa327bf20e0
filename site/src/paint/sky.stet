// What's behind everything: the dream's sky, the bedroom wall after a jolt, the morning, or a
// recurring dream's ripples.
import browser
import ./brush { Color, Pen, Point, candlelight, disc, fill, glow, moonlight, scatter }

pub const width = 1440.0
pub const height = 900.0

// The numbers say how strongly each thing shows, so that one sky can fade into another.
pub data Sky {
  high: Color,
  low: Color,
  stars: F64 = 0.0,
  window: F64 = 0.0,
  sun: F64 = 0.0,
  ripples: F64 = 0.0,
}

pub const dream = Sky {
  high: Color { r: 17.0, g: 16.0, b: 58.0 },
  low: Color { r: 86.0, g: 52.0, b: 128.0 },
  stars: 1.0,
}

pub const bedroom = Sky {
  high: Color { r: 20.0, g: 30.0, b: 44.0 },
  low: Color { r: 44.0, g: 60.0, b: 78.0 },
  window: 1.0,
}

pub const morning = Sky {
  high: Color { r: 58.0, g: 84.0, b: 156.0 },
  low: Color { r: 250.0, g: 168.0, b: 128.0 },
  sun: 1.0,
}

pub const recurring = Sky {
  high: Color { r: 4.0, g: 24.0, b: 40.0 },
  low: Color { r: 12.0, g: 88.0, b: 92.0 },
  stars: 1.0,
  ripples: 1.0,
}

pub fn Sky.toward(self, goal: Sky, share: F64) -> Sky {
  Sky {
    high: @high + (goal.high - @high) * share,
    low: @low + (goal.low - @low) * share,
    stars: @stars + (goal.stars - @stars) * share,
    window: @window + (goal.window - @window) * share,
    sun: @sun + (goal.sun - @sun) * share,
    ripples: @ripples + (goal.ripples - @ripples) * share,
  }
}

pub fn paint(pen: Pen, sky: Sky, seconds: F64) {
  wash = pen.create_linear_gradient(0, 0, 0, height)
  wash.add_color_stop(0, sky.high.css())
  wash.add_color_stop(1, sky.low.css())
  pen.fill_style = wash
  pen.fill_rect(0, 0, width, height)

  brush.at(pen, Point {}, 1.0, sky.stars, () => stars(pen, seconds))
  brush.at(pen, Point { x: 520.0, y: 420.0 }, 1.0, sky.ripples, () => ripples(pen, seconds))
  brush.at(pen, Point { x: 560.0, y: 90.0 }, 1.0, sky.window, () => window_light(pen, seconds))
  brush.at(pen, Point { x: 800.0, y: 980.0 - 420.0 * sky.sun }, 1.0, sky.sun, () => sun(pen))
  brush.at(pen, Point {}, 1.0, 1.0 - sky.window, () => clouds(pen, seconds))
}

fn stars(pen: Pen, seconds: F64) {
  for star in 0..150 {
    size = scatter(star, 3.0)
    twinkle = 0.55 + 0.35 * (seconds * (0.4 + size) + F64(star)).sin()
    y = height * scatter(star, 2.0).pow(1.5)
    disc(
      pen,
      width * scatter(star, 1.0),
      y,
      0.6 + 1.2 * size * size,
      moonlight.css(opacity: twinkle),
    )
  }
}

// Rings that spread and fade, and come round again.
fn ripples(pen: Pen, seconds: F64) {
  for ring in 0..7 {
    turns = F64(ring) / 7.0 + seconds / 60.0
    share = turns - turns.floor()
    radius = 60.0 + 900.0 * share
    half = "A {radius} {radius} 0 0 0"
    color = moonlight.css(opacity: 0.3 * share * (1.0 - share))
    brush.stroke(
      pen,
      "M {radius} 0 {half} {-radius} 0 {half} {radius} 0",
      color,
      2.0 + 10.0 * share,
    )
  }
}

// The moon goes in the empty corner of the stair's picture, which no words ever lie over.
pub fn paint_moon(pen: Pen, sky: Sky) {
  brush.at(pen, Point { x: 545.0, y: 95.0 }, 0.9, sky.stars, () => {
    glow(pen, Point {}, 105.0, moonlight, 0.2)
    fill(pen, "M 0 -40 A 41 41 0 1 1 -36 22 A 37 37 0 0 0 0 -40 Z", "#fdf3d7")
  })
}

fn sun(pen: Pen) {
  glow(pen, Point {}, 620.0, candlelight, 0.6)
  glow(pen, Point {}, 130.0, Color { r: 255.0, g: 250.0, b: 230.0 }, 0.9)
  disc(pen, 0.0, 0.0, 52.0, "#fff8e2")
}

// The light of a street lamp, which falls through the panes and onto the wall.
fn window_light(pen: Pen, seconds: F64) {
  pen.transform(1, 0.22, -0.16, 1, 0, 0)
  glow(pen, Point { x: 150.0, y: 200.0 }, 420.0, moonlight, 0.1)
  pen.fill_style = moonlight.css(opacity: 0.075 + 0.01 * (seconds * 0.6).sin())
  for pane in 0..6 { pen.fill_rect(160 * (pane % 2), 140 * (pane / 2), 146, 126) }
}

fn clouds(pen: Pen, seconds: F64) {
  span = width + 700.0
  for cloud in 0..9 {
    drift = span * scatter(cloud, 4.0) + seconds * (4.0 + 6.0 * scatter(cloud, 5.0))
    center = Point {
      x: drift - span * (drift / span).floor() - 350.0,
      y: 420.0 + 58.0 * F64(cloud),
    }

    glow(pen, center, 340.0, Color { r: 230.0, g: 170.0, b: 230.0 }, 0.14, flatness: 5.0)
  }
}
