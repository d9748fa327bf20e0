// Where things are, on screens of every size.
import test_tabs { BoundingBox, BrowserTab, TestColor, css, wait }
import ./helpers/boxes { chosen_mark, is_on_screen, shows_mark }
import ./helpers/diaries { diary_with_jolts }
import ./helpers/playing { go_to_night, guess, lose, open_game, play, resume_at_the_start, settle }

with test_tabs

const latest_mark = `.chart [aria-current="step"]`

// A mark is right under the number that its card gives it, and that number is on the screen.
fn expect_numbered(tab: BrowserTab, selector: Str) {
  move = tab.name_of(css(selector)).cut(',').0.strip_prefix("Move ") else panic("it's a move")
  number = css(".numbers span", text: move)
  (above, mark) = (tab.bounding_box(number), tab.bounding_box(css(selector)))
  expect (above.x + above.width / 2.0 - mark.x - mark.width / 2.0).abs() < 1.0
  expect above.y + above.height <= mark.y and is_on_screen(tab, number)
}

fn open_at(width: Int, height: Int, diary: Str) -> BrowserTab {
  tab = open_game(diary: diary)
  tab.resize(width, height)
  tab.reload()
  wait(1s)
  tab
}

test "with 25 jolts, the card, the latest move and the columns' numbers are all on the screen" {
  tab = open_at(1280, 720, diary_with_jolts(25))
  expect tab.is_visible("25 jolts")
  lowest_row = tab.bounding_boxes(css(".chart button")).map(box => box.y).max()
  expect tab.bounding_box(css(latest_mark)).y == lowest_row
  for _ in 0..2 {
    expect shows_mark(tab, latest_mark) and is_on_screen(tab, css(".story"))
    expect is_on_screen(tab, css(".numbers"))
    tab.click(css(latest_mark))
  }
}

test "each mark stands under the number of its move" {
  tab = lose()
  expect tab.texts(css(".chart button")) == ["4", "4", "3", "2", "2"]
  expect tab.texts(css(".numbers span")) == ["1", "2", "3", "4", "5"]
  for number in 1..=5 { expect_numbered(tab, ".chart button:nth-of-type({number})") }
}

fn expect_in_sight(tab: BrowserTab, selector: Str) {
  wait(1s)
  expect shows_mark(tab, selector) and is_on_screen(tab, css(".story"))
  expect_numbered(tab, selector)
}

test "where both panels fit, the map follows whatever the player does" {
  set_time_limit(120s)
  (width, height) = each((1280, 720), (1024, 660), (1920, 1080))
  tab = open_at(width, height, diary_with_jolts(25))

  // The missed step is far above the end of its attempt, and the card grows as it's refuted.
  for control in [css(latest_mark), "Back to the missed step", "See the refutation"] {
    tab.click(control)
    settle()
    expect_in_sight(tab, chosen_mark)
  }

  tab.click(css(latest_mark))
  for _ in 0..6 {
    tab.press("left")
    expect_in_sight(tab, chosen_mark)
  }

  // A new branch from the start is drawn below all the others.
  resume_at_the_start(tab)
  play(tab, [4])
  expect_in_sight(tab, latest_mark)
  tab.click(css(".chart button:nth-of-type(1)"))
  expect_in_sight(tab, chosen_mark)
  tab.click("Back to the race")
  expect_in_sight(tab, latest_mark)
  for night in [1, 12] { go_to_night(tab, night) }
  expect_in_sight(tab, latest_mark)
  tab.resize(width, height - 20)
  expect_in_sight(tab, latest_mark)
}

test "where they don't, the page scrolls, and the numbers stay over their columns" {
  (width, height) = each((320, 560), (1280, 480))
  tab = open_at(width, height, diary_with_jolts(25))
  expect is_on_screen(tab, css("h1")) and is_on_screen(tab, css("#stair"))
  for selector in [latest_mark, ".chart button:nth-of-type(1)"] {
    tab.hover(css(selector))
    wait(1s)
    expect_numbered(tab, selector)
  }

  tab.click(css(latest_mark))
  expect is_on_screen(tab, css("#stair")) and is_on_screen(tab, css(".story h2"))
}

test "on a phone that's held sideways, the stair has the screen's height, with the card beside it" {
  tab = open_at(800, 380, `{"latest":12}`)
  expect tab.bounding_box(css("#stair")).height >= 340.0 and is_on_screen(tab, css("#stair"))
  expect is_beside_the_stair(tab, css(".story h2"))
}

fn is_beside_the_stair(tab: BrowserTab, target: Str) -> Bool {
  stair = tab.bounding_box(css("#stair"))
  tab.bounding_box(target).x >= stair.x + stair.width and is_on_screen(tab, target)
}

// The color of the sky behind a point of the window. `color_at` takes a canvas to be stretched over
// its box, but this one is cropped to cover it.
fn sky_at(tab: BrowserTab, window: BoundingBox, x: F64, y: F64) -> TestColor {
  zoom = max(window.width / 1440.0, window.height / 900.0)
  across = (x - window.width / 2.0) / (1440.0 * zoom) + 0.5
  down = (y - window.height / 2.0) / (900.0 * zoom) + 0.5
  tab.color_at(css(".sky"), across * window.width, down * window.height)
}

// Whether anything as bright as the moon is behind an element. A star is too small to count.
fn has_glare_behind(tab: BrowserTab, target: Str) -> Bool {
  (box, window) = (tab.bounding_box(target), tab.bounding_box(css(".sky")))
  var bright = 0
  for x in 0..=box.width.to_int_clamped(0, 2000) by 8 {
    for y in [box.y + 0.3 * box.height, box.y + 0.7 * box.height] {
      if sky_at(tab, window, box.x + F64(x), y).g > 200 { bright += 1 }
    }
  }

  bright > 1
}

test "on a small phone, the moon isn't behind the night's title" {
  tab = open_at(360, 560, `{"latest":12}`)
  expect not has_glare_behind(tab, css(".night"))
}

test "on any phone that's held sideways, the whole stair stays in view as the rest is scrolled to" {
  set_time_limit(120s)
  tab = open_game(diary: diary_with_jolts(25))
  for (width, height) in [(568, 320), (667, 375), (800, 380), (896, 414), (932, 430)] {
    tab.resize(width, height)
    tab.click(css(latest_mark))
    expect is_beside_the_stair(tab, css(".story h2"))
    for control in ["Back to the missed step", "See the refutation", "Play it out"] {
      tab.click(control)
      expect is_on_screen(tab, css("#stair")) and not tab.overflows_horizontally(css("html"))
      settle()
    }

    tab.hover(css(".legend"))
    expect is_on_screen(tab, css(".legend")) and is_on_screen(tab, css("#stair"))
    expect tab.bounding_box(css("#stair")).height >= F64(height) - 1.0
  }
}

test "the header can be read at every size, and a notice covers no step" {
  set_time_limit(120s)
  tab = open_game(diary: `{"latest":12,"entries":[[12,{"deeds":["give_up"]}]]}`)
  phones: List<(Int, Int)> = [
    (280, 650), (320, 480), (360, 560), (412, 915), (568, 320), (800, 380),
  ]
  others = [(800, 600), (768, 1024), (900, 1400), (1024, 768), (1280, 720), (2560, 1080)]
  for (width, height) in phones + others {
    tab.resize(width, height)
    wait(1s)
    expect not tab.overflows_horizontally(css("html"))
    for target in [css("h1"), css(".night"), css(".recurring"), "Sound"] {
      expect is_on_screen(tab, target) and not tab.overflows_horizontally(target)
      expect not has_glare_behind(tab, target)
      expect not tab.bounding_box(target).overlaps(tab.bounding_box(css("#stair")))
    }

    // The lowest step ends 77% of the way down the picture.
    stair = tab.bounding_box(css("#stair"))
    steps = BoundingBox { ..stair, height: stair.height * 0.77 }
    expect is_on_screen(tab, css(".toast")) and not tab.bounding_box(css(".toast")).overlaps(steps)
  }
}

test "the moon is beside the stair for as long as the dream lasts" {
  tab = open_at(1280, 760, `{"latest":1}`)
  expect tab.color_at(css("#stair"), 570.0, 105.0) == TestColor { r: 253, g: 243, b: 215, a: 255 }
  play(tab, [4, 4, 3, 2, 2])
  expect tab.color_at(css("#stair"), 570.0, 105.0).a == 0
}

test "on a phone that's held sideways, a refutation is played out where it can be seen" {
  tab = lose()
  tab.resize(740, 360)
  guess(tab, 3)
  tab.click("See the refutation")
  settle()
  tab.click("Play it out")
  wait(300ms)
  expect is_on_screen(tab, css("#stair"))
}

test "whatever sets the figures moving brings the stair back into view" {
  tab = lose()
  tab.resize(360, 560)
  guess(tab, 3)

  // A digit is a key, and anything else is a button.
  try_button = css(".tries button")
  for control in [
    "See the refutation",
    try_button,
    "2",
    "See it again",
    "Play it out",
    "Resume the dream",
    "2",
  ] {
    tab.hover(css(".legend"))
    expect not is_on_screen(tab, css("#stair"))
    if control.to_int() is none { tab.click(control) } else { tab.press(control) }
    wait(300ms)
    expect is_on_screen(tab, css("#stair"))
    settle()
  }
}
