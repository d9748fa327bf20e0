import test_tabs { BoundingBox, BrowserTab, TestColor, css, wait }
import ./helpers/digits { read_digit }
import ./helpers/playing { go_to_night, guess, lose, open_game, play, settle }
import ./helpers/reading { headline }
import ./rules/dream
import ./rules/helpers { sketch_of }
import ./rules/nights { Night }
import ./rules/solver { Solver }
import ./rules/stair { Position, bed }

with test_tabs

// The middle of each step, from the top, in a window that's 760 high. These are written out, so
// that they don't share a mistake with the layout.
table centers(height: Int) -> List<(Int, Int)> {
  4    => [(236, 124), (291, 252), (341, 380), (382, 508)]
  5    => [(236, 100), (281, 207), (322, 314), (358, 422), (388, 529)]
  6    => [(236, 100), (274, 189), (309, 279), (341, 368), (369, 457), (393, 547)]
  else => [(236, 100), (268, 177), (299, 253), (327, 330), (353, 406), (376, 483), (396, 559)]
}

table scale(height: Int) -> F64 {
  4..=5 => 1.22
  6     => 1.09
  else  => 0.93
}

// A point that's some way from the middle of a step, before the step is scaled.
fn spot(height: Int, step: Int, right: F64, down: F64) -> (F64, F64) {
  (x, y) = centers(height)[height - step]
  (F64(x) + right * scale(height), F64(y) + down * scale(height))
}

fn pixel(tab: BrowserTab, point: (F64, F64)) -> TestColor {
  tab.color_at(css("#stair"), point.0, point.1)
}

// A letter for the figure whose body is at a point, if there is one.
fn figure_at(tab: BrowserTab, point: (F64, F64)) -> Text {
  color = pixel(tab, point)
  if color.a < 255 { "" } else if color.r > 200 { "w" } else { "s" }
}

fn figures_on(tab: BrowserTab, height: Int, step: Int) -> Text {
  places = [-108.0, -66.0, -24.0, 24.0, 66.0, 108.0]
  places.map(right => figure_at(tab, spot(height, step, right, -24.0))).join("")
}

// Reads the stair back from the canvas's pixels, as a sketch.
fn painted(tab: BrowserTab, height: Int = 4) -> Text {
  tab.resize(1280, 760)
  wait(1s)
  var steps = List<Text>()
  for step in reverse 1..=height {
    opacity = pixel(tab, spot(height, step, 106.5, 0.0)).a
    tread = if opacity == 255 { "=" } else if opacity > 80 { "~" } else { "." }
    steps.push("{tread}{figures_on(tab, height, step)}")
  }

  var in_bed = "|"
  for x in [326.0, 400.0, 474.0] {
    if tab.color_at(css("#stair"), x, 634.0).r > 200 { in_bed += "w" }
  }

  for x in [326.0, 400.0, 474.0] {
    if tab.color_at(css("#stair"), x + 7.0, 731.0).r > 200 { in_bed += "s" }
  }

  "{steps.join(" ")} {in_bed}"
}

test "the canvas shows each figure and step where the rules have them" {
  tab = open_game()
  expect painted(tab) == "=wwss ~w =s ~ |"
  play(tab, [4, 4, 3])
  expect painted(tab) == "= . =wws ~s |ws"
}

fn sketch_with_bed(position: Position, height: Int) -> Text {
  sleepers = "w".repeat(position.sleepers.count_on(bed))
  "{sketch_of(position, height: height)} |{sleepers}{"s".repeat(position.shadows.count_on(bed))}"
}

// Each click area, by the step that its label names, in the canvas's own coordinates.
fn click_areas(tab: BrowserTab) -> Map<Int, BoundingBox> {
  canvas = tab.bounding_box(css("#stair"))
  var areas = Map<Int, BoundingBox>()
  for index, box in tab.bounding_boxes(css(".landing")) {
    label = tab.name_of(css(".landing:nth-of-type({index + 1})"))
    step = label.words().list()[3].to_int() else panic("it reads \"Move from step 4 to …\"")
    areas[step] = BoundingBox { ..box, x: box.x - canvas.x, y: box.y - canvas.y }
  }

  areas
}

test "on a stair of each height, a race is drawn as it stands, and is won by clicking the figures" {
  set_time_limit(120s)
  (night, height) = each((1, 4), (7, 5), (13, 6), (10, 7))
  tab = open_game(diary: "\{\"latest\":{night}}")
  var solver = Solver()
  var position = nights.dream_for(night, edit solver).position(dream.start)
  while not position.is_over() {
    expect painted(tab, height: height) == sketch_with_bed(position, height)

    // A step's area reaches from its tag to the furthest head, and there's none without a move.
    areas = click_areas(tab)
    for step in 1..=height {
      for (x, y) in [spot(height, step, -124.0, 20.0), spot(height, step, 108.0, -48.0)] {
        dot = BoundingBox { x, y, width: 0.1, height: 0.1 }
        expect areas.keys().filter(key => areas[key].overlaps(dot))
          == position.moves().filter(from => from == step).map(from => Int(from))
      }
    }

    from = solver.best_move(position)
    (x, y) = spot(height, from, -24.0, -24.0)
    tab.point_at(css(".stage"), x, y)
    tab.pointer_down()
    tab.pointer_up()
    tab.hover(css("h1"))
    settle()
    position = position.after(from)
    if not position.is_over() { position = position.after(solver.best_move(position)) }
  }

  expect painted(tab, height: height) == sketch_with_bed(position, height)
  expect headline(tab) == "You sleep till morning."
}

test "the stair is drawn afresh for each chosen night, whatever came before it" {
  set_time_limit(120s)
  tab = open_game()
  for index, height in [4, 5, 5, 5, 6, 6, 5, 6, 7, 7, 7, 7] {
    night = Night(index + 1)
    go_to_night(tab, night)
    tab.hover(css("h1"))
    var solver = Solver()
    position = nights.dream_for(night, edit solver).position(dream.start)
    expect painted(tab, height: height) == sketch_with_bed(position, height)
  }
}

test "only a slip that's been found has a red tag" {
  tab = lose()
  guess(tab, 3)
  tab.click("Resume the dream here")
  expect painted(tab) == "=s ~w =w ~s |ws"
  tags = [3, 2].map(step => pixel(tab, spot(4, step, -129.5, 20.0)))
  expect tags.map(color => (color.r, color.g, color.b)) == [(255, 112, 120), (255, 214, 140)]
}

const candle = TestColor { r: 255, g: 214, b: 140, a: 255 }
const red = TestColor { r: 255, g: 112, b: 120, a: 255 }

// The color of the arrow's ring on the first night, round the outermost of a step's sleepwalkers.
fn ring(tab: BrowserTab, step: Int, sleepers: Int = 1) -> TestColor {
  wait(1s)
  pixel(tab, spot(4, step, 18.0 - 42.0 * F64(sleepers), 6.0))
}

test "a slip has the same arrow, tags and sky as a sound move, until it's found" {
  tab = open_game()
  tab.resize(1280, 760)
  play(tab, [4, 4])
  sky = tab.color_at(css(".sky"), 20.0, 700.0)
  tab.hover("Move from step 2 to step 1")
  expect ring(tab, 2) == candle

  // The slip as it's pointed at, and the lost race that follows it.
  tab.hover("Move from step 3 to step 2")
  expect ring(tab, 3) == candle
  tab.hover(css("h1"))
  always(() => tab.count(css(".jolted")) == 0, () => play(tab, [3]))
  tab.hover("Move from step 2 to the bed")
  expect ring(tab, 2, sleepers: 2) == candle
  tab.hover(css("h1"))
  wait(1s)
  expect pixel(tab, spot(4, 2, -129.5, 20.0)) == candle
  expect tab.color_at(css(".sky"), 20.0, 700.0) == sky

  // The slip as it's recalled, in the race and while a guess is owed.
  tab.click("Move 3, from step 3 to step 2")
  expect ring(tab, 3) == candle
  tab.click("Back to the race")
  play(tab, [2, 2])
  tab.click(css(".moves button:nth-of-type(3)"))
  expect ring(tab, 3) == candle
  tab.click("It was move 3")
  expect ring(tab, 3) == red
}

// Which pixels are ink, along a line through the digit on step 3's tag.
fn digit(tab: BrowserTab) -> List<Bool> {
  wait(1s)
  List.filled_by(8, i => tab.color_at(css("#stair"), 162.0 + 2.0 * F64(i), 275.0).r < 150)
}

test "a tag's number changes when a shadow joins the landing, and not before" {
  tab = open_game()
  tab.resize(1280, 760)
  alone = digit(tab)
  play(tab, [4, 4])
  expect digit(tab) == alone
  play(tab, [2])
  expect digit(tab) != alone
}

// The number that's painted beside each step, from the top.
fn step_numbers(tab: BrowserTab, height: Int) -> List<Int?> {
  List.filled_by(height, index => {
    middle = spot(height, height - index, -160.0, 13.0)
    read_digit(tab, middle, 1.4 * scale(height), color => color.a > 170)
  })
}

// Each step that has a tag, from the top, with the number that's painted on it.
fn tags(tab: BrowserTab, height: Int) -> List<(Int, Int?)> {
  wait(1s)
  var found = List<(Int, Int?)>()
  for step in reverse 1..=height {
    if not [candle, red].has(pixel(tab, spot(height, step, -129.5, 20.0))) { continue }
    middle = spot(height, step, -99.0, 20.0)
    found.push((step, read_digit(tab, middle, 1.25 * scale(height), color => color.r < 150)))
  }

  found
}

test "the steps are numbered down to 1, and each tag has the count of its landing" {
  (night, height, expected): (Int, Int, List<(Int, Int?)>) =
    each((12, 7, [(7, 2), (5, 1), (4, 1)]), (1, 4, [(4, 4), (3, 1)]))

  tab = open_game(diary: "\{\"latest\":{night}}")
  tab.resize(1280, 760)
  expect tags(tab, height) == expected
  expect step_numbers(tab, height) == List.filled_by(height, index => some(height - index))
}

test "the numbers stay true through a race and its refutation, as steps fill and vanish" {
  set_time_limit(120s)
  (night, height) = each((4, 5), (5, 6))
  tab = open_game(diary: "\{\"latest\":{night}}")
  tab.resize(1280, 760)
  while not tab.is_visible("Just show me") {
    tagged = tags(tab, height)
    expect tagged == counted_tags(tab, height)
    play(tab, [tagged[0].0])
  }

  tab.click("Just show me")
  tab.click("See the refutation")
  settle()
  expect tags(tab, height) == counted_tags(tab, height)
  expect step_numbers(tab, height) == List.filled_by(height, index => some(height - index))
}

// What the tags should say, by a count of the figures that are painted.
fn counted_tags(tab: BrowserTab, height: Int) -> List<(Int, Int?)> {
  var counted = List<(Int, Int?)>()
  for index, landing in painted(tab, height: height).words().list()[..height] {
    if landing.has('w') { counted.push((height - index, landing.size - 1)) }
  }

  counted
}

test "the missed step's figure is ringed in red, and its ghost stands where it went" {
  tab = open_game()
  tab.resize(1280, 760)
  play(tab, [3, 4, 2, 4])
  guess(tab, 1)
  expect ring(tab, 3) == red
  expect 100 < tab.color_at(css("#stair"), 311.0, 351.0).a < 255
}

test "the figure that hops is the mover's, passes each step in turn, and has left its own" {
  set_time_limit(120s)
  tab = open_game(is_calm: false)
  tab.resize(1280, 760)
  tab.set_frame_rate(40)
  wait(1s)
  tab.press("4")

  // Points in the air below each step, on the way from step 4 to the bed, and from 4 to 1.
  air = [(4, 201.0), (3, 294.0), (2, 346.0), (1, 332.0), (4, 320.0), (3, 404.0), (2, 413.0)]
  var sightings = List<Text>()
  for _ in 0..110 {
    wait(25ms)
    for (step, x) in air {
      figure = figure_at(tab, (x, spot(4, step, 0.0, 35.0).1))
      if figure.is_empty() { continue }
      sighting = "{figure} below {step}, leaving {figures_on(tab, 4, 4)}"
      if sightings.last() != sighting { sightings.push(sighting) }
    }
  }

  expect sightings
    == [4, 3, 2, 1].map(step => "w below {step}, leaving wss")
      + [4, 3, 2].map(step => "s below {step}, leaving ws")
}

test "with less motion, the ghost at the end of each arrow is the mover's" {
  tab = open_game()
  tab.resize(1280, 760)
  play(tab, [4, 4])
  tab.set_frame_rate(10)

  // A sleepwalker goes from step 3 to step 2, and then a shadow from step 4 joins it.
  tab.press("3")
  wait(400ms)
  sleepwalker = pixel(tab, spot(4, 2, -66.0, -18.0))
  wait(900ms)
  shadow = pixel(tab, spot(4, 2, 24.0, -18.0))
  expect 100 < sleepwalker.a < 255 and sleepwalker.r > 200
  expect 100 < shadow.a < 255 and shadow.r < 100
}

test "on a phone, the page fits, and a tap on a figure moves from its step" {
  tab = open_game()
  tab.resize(360, 740)
  expect not tab.overflows_horizontally(css("html"))
  stage = tab.bounding_box(css(".stage"))
  zoom = stage.width / 640.0
  tab.finger_down(css(".stage"), 262.0 * zoom, 225.0 * zoom)
  tab.finger_up()
  wait(3s)
  expect tab.has_text(css(".reading"), "You go from step 3 to step 2")
  play(tab, [4, 2, 4])
  expect tab.is_visible("Which step woke you?") and not tab.overflows_horizontally(css("html"))
}
