import test_tabs { BrowserTab, css, wait }
import ./helpers { guess, lose, open_game, play }

with test_tabs

// The middle of each of the first night's steps, from the top, in a window that's 760 high.
const centers = [(236.0, 124.0), (291.0, 252.0), (341.0, 380.0), (382.0, 508.0)]

// Reads the first night's stair back from the canvas's pixels, as a sketch.
fn painted(tab: BrowserTab) -> Text {
  tab.resize(1280, 760)
  wait(1s)
  var steps = List<Text>()
  for (x, y) in centers {
    opacity = tab.color_at(css("#stair"), x + 130.0, y).a
    var step = if opacity == 255 { "=" } else if opacity > 80 { "~" } else { "." }
    for offset in [-132.0, -80.0, -29.0, 29.0, 80.0, 132.0] {
      color = tab.color_at(css("#stair"), x + offset, y - 29.0)
      if color.a == 255 {
        step += if color.r > 200 { "w" } else { "s" }
      }
    }

    steps.push(step)
  }

  var in_bed = "|"
  for x in [326.0, 400.0, 474.0] {
    if tab.color_at(css("#stair"), x, 634.0).r > 200 { in_bed += "w" }
  }

  for x in [326.0, 400.0, 474.0] {
    if tab.color_at(css("#stair"), x + 7.0, 731.0).r > 200 { in_bed += "s" }
  }

  "{steps.join(" ")} {in_bed}"
}

test "the canvas shows each figure and step where the rules have them" {
  tab = open_game()
  expect painted(tab) == "=wwss ~w =s ~ |"
  play(tab, [4, 4, 3])
  expect painted(tab) == "= . =wws ~s |ws"
}

test "only a slip that's been found has a red tag" {
  tab = lose()
  guess(tab, 3)
  tab.click("Resume the dream here")
  expect painted(tab) == "=s ~w =w ~s |ws"
  tags = centers[1..3].map(((x, y)) => tab.color_at(css("#stair"), x - 158.0, y + 24.0))
  expect tags.map(color => (color.r, color.g, color.b)) == [(255, 112, 120), (255, 214, 140)]
}

// Which pixels are ink, along a line through the digit on step 3's tag.
fn digit(tab: BrowserTab) -> List<Bool> {
  wait(1s)
  List.filled_by(8, i => tab.color_at(css("#stair"), 162.0 + 2.0 * F64(i), 275.0).r < 150)
}

test "a tag's number changes when a shadow joins the landing, and not before" {
  tab = open_game()
  tab.resize(1280, 760)
  alone = digit(tab)
  play(tab, [4, 4])
  expect digit(tab) == alone
  play(tab, [2])
  expect digit(tab) != alone
}

test "the missed step's figure is ringed in red, and its ghost stands where it went" {
  tab = open_game()
  tab.resize(1280, 760)
  play(tab, [3, 4, 2, 4])
  guess(tab, 1)
  wait(1s)
  ring = tab.color_at(css("#stair"), 262.0, 259.0)
  expect (ring.r, ring.g, ring.b) == (255, 112, 120)
  expect 100 < tab.color_at(css("#stair"), 311.0, 351.0).a < 255
}

test "on a phone, the page fits, and a tap on a figure moves from its step" {
  tab = open_game()
  tab.resize(360, 740)
  expect not tab.overflows_horizontally(css("html"))
  stage = tab.bounding_box(css(".stage"))
  scale = stage.width / 640.0
  tab.finger_down(css(".stage"), 262.0 * scale, 225.0 * scale)
  tab.finger_up()
  wait(3s)
  expect tab.has_text(css(".reading"), "You go from step 3 to step 2")
  play(tab, [4, 2, 4])
  expect tab.is_visible("Which step woke you?") and not tab.overflows_horizontally(css("html"))
}
