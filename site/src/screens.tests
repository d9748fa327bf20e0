// Where things are, on screens of every size.
import test_tabs { BrowserTab, css, wait }
import ./helpers { diary_with_jolts, is_inside, is_on_screen, lose, open_game }

with test_tabs

const latest_mark = `.chart [aria-current="step"]`

// Whether a mark is on the screen, and isn't scrolled out of its panel.
fn shows_mark(tab: BrowserTab, selector: Str) -> Bool {
  is_on_screen(tab, css(selector))
    and is_inside(tab.bounding_box(css(selector)), tab.bounding_box(css(".map .scroller")))
}

fn open_at(width: Int, height: Int, diary: Str) -> BrowserTab {
  tab = open_game(diary: diary)
  tab.resize(width, height)
  tab.reload()
  wait(1s)
  tab
}

test "with 25 jolts, the card, the latest move and the columns' numbers are all on the screen" {
  tab = open_at(1280, 720, diary_with_jolts(25))
  expect tab.is_visible("25 jolts")
  lowest_row = tab.bounding_boxes(css(".chart button")).map(box => box.y).max()
  expect tab.bounding_box(css(latest_mark)).y == lowest_row
  for _ in 0..2 {
    expect shows_mark(tab, latest_mark) and is_on_screen(tab, css(".story"))
    expect is_on_screen(tab, css(".numbers"))
    tab.click(css(latest_mark))
  }
}

test "each mark stands under the number of its move" {
  tab = lose()
  expect tab.texts(css(".chart button")) == ["4", "4", "3", "2", "2"]
  expect tab.texts(css(".numbers span")) == ["1", "2", "3", "4", "5"]
  numbers = tab.bounding_boxes(css(".numbers span"))
  for index, mark in tab.bounding_boxes(css(".chart button")) {
    expect (numbers[index].x + numbers[index].width / 2.0 - mark.x - mark.width / 2.0).abs() < 1.0
    expect numbers[index].y + numbers[index].height <= mark.y
  }
}
