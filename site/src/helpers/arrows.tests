// Reads a lesson's arrows back from the stair's pixels.
import test_tabs { BrowserTab, css }

// The name of the color at a point of the stair's picture, which is 640 wide.
fn paint_at(tab: BrowserTab, zoom: F64, x: F64, y: F64) -> Text {
  color = tab.color_at(css("#stair"), x * zoom, y * zoom)
  match (color.r, color.g, color.b) {
    (143, 227, 192) => "green"
    (255, 112, 120) => "red"
    (255, 214, 140) => "gold"
    else => "other"
  }
}

pub type Spot = (F64, F64)

// Reads back the arrow that should curve from its tail to the next step, and end at `tip`.
pub fn arrow(tab: BrowserTab, tail: Spot, bend: Spot, next: Spot, tip: Spot) -> Text {
  zoom = tab.bounding_box(css("#stair")).width / 640.0
  color = paint_at(tab, zoom, tip.0, tip.1)
  var painted = 0
  for i in 0..10 {
    t = 0.55 + 0.03 * F64(i)
    (a, b, c) = ((1.0 - t) * (1.0 - t), 2.0 * t * (1.0 - t), t * t)
    (x, y) = (a * tail.0 + b * bend.0 + c * next.0, a * tail.1 + b * bend.1 + c * next.1)
    if paint_at(tab, zoom, x, y) == color { painted += 1 }
  }

  line = if painted == 10 { "solid" } else if painted > 1 { "dashed" } else { "missing" }
  sign = if paint_at(tab, zoom, tail.0 - 4.0, tail.1 - 4.0) == color { "tick" } else { "cross" }
  ring = if paint_at(tab, zoom, tail.0 + 24.5, tail.1) == "gold" { ", ringed" } else { "" }
  "{line} {color} {sign}{ring}"
}

fn opacity(tab: BrowserTab, zoom: F64, x: F64, y: F64) -> Int {
  tab.color_at(css("#stair"), x * zoom, y * zoom).a
}

// Those of the first night's numbers that have an arrow on or beside them. A number itself isn't
// quite opaque, and an arrow is.
pub fn covered_numbers(tab: BrowserTab) -> List<Int> {
  zoom = tab.bounding_box(css("#stair")).width / 640.0
  offsets = [-14.0, -7.0, 0.0, 7.0, 14.0]
  var covered = List<Int>()
  for index, (x, y) in [(187.0, 525.0), (146.0, 397.0), (96.0, 269.0), (41.0, 141.0)] {
    expect List.filled_by(9, i => y + F64(2 * i - 8)).any(it => opacity(tab, zoom, x, it) > 170)
    if offsets.any(right => offsets.any(down => opacity(tab, zoom, x + right, y + down) == 255)) {
      covered.push(index + 1)
    }
  }

  covered
}
