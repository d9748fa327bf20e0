// Reads back where things are on the screen.
import test_tabs { BoundingBox, BrowserTab, css }

// Whether one box is all inside another, to the nearest pixel.
fn is_inside(inner: BoundingBox, outer: BoundingBox) -> Bool {
  inner.x > outer.x - 1.0
    and inner.y > outer.y - 1.0
    and inner.x + inner.width < outer.x + outer.width + 1.0
    and inner.y + inner.height < outer.y + outer.height + 1.0
}

// The sky fills the window.
pub fn is_on_screen(tab: BrowserTab, target: Str) -> Bool {
  is_inside(tab.bounding_box(target), tab.bounding_box(css(".sky")))
}

pub const chosen_mark = `.chart [aria-pressed="true"]`

// Whether a mark is on the screen, and isn't scrolled out of its panel.
pub fn shows_mark(tab: BrowserTab, selector: Str) -> Bool {
  is_on_screen(tab, css(selector))
    and is_inside(tab.bounding_box(css(selector)), tab.bounding_box(css(".map .scroller")))
}
