// Reads the digits that are painted on the stair from their pixels, as a player would.
import test_tabs { BrowserTab, TestColor, css }

// The digits 0 to 9, in a bold face. Each fills its box.
const shapes = [
  ".###. ###.. ####. ####. ...#. ##### .#### ##### .###. .###.",
  "##.## .##.. ...## ...## ..##. ##... ##... ...## ##.## ##.##",
  "##.## .##.. ...## ...## .###. ####. ####. ...#. ##.## ##.##",
  "##.## .##.. ..##. .###. .#.#. ...## ##.## ..##. .###. ##.##",
  "##.## .##.. .##.. ...## #..#. ...## ##.## ..##. ##.## .####",
  "##.## .##.. ##... ...## ##### ...## ##.## .##.. ##.## ...##",
  ".###. ##### ##### ####. ...#. ####. .###. .##.. .###. ####.",
]

// The digit that's most like the ink round a point of the stair's canvas, if there is any. A digit
// is about ten units high.
pub fn read_digit(
  tab: BrowserTab,
  middle: (F64, F64),
  unit: F64,
  is_ink: fn(TestColor) -> Bool,
) -> Int? {
  var ink = List<(Int, Int)>()
  for y in -6..=6 {
    for x in -5..=5 {
      color = tab.color_at(css("#stair"), middle.0 + F64(x) * unit, middle.1 + F64(y) * unit)
      if is_ink(color) { ink.push((x, y)) }
    }
  }

  (left, right) = (try ink.map(dot => dot.0).min(), try ink.map(dot => dot.0).max())
  (top, bottom) = (try ink.map(dot => dot.1).min(), try ink.map(dot => dot.1).max())
  var matches = [0; 10]
  for y in top..=bottom {
    for x in left..=right {
      (row, column) = (cell(y, top, bottom, 7), cell(x, left, right, 5))
      for digit in 0..10 {
        if (shapes[row][digit * 6 + column] == '#') == ink.has((x, y)) { matches[digit] += 1 }
      }
    }
  }

  matches.find(try matches.max())
}

fn cell(at: Int, first: Int, last: Int, cells: Int) -> Int {
  (2 * (at - first) + 1) * cells / (2 * (last - first + 1))
}
