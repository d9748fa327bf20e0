import test_tabs { BrowserTab, css, open_blank_tab, wait }

// Painting is most of what these tests cost, so the page gets few frames.
pub fn open_game() -> BrowserTab {
  tab = open_blank_tab()
  tab.set_frame_rate(1)
  tab.visit("/")
  tab
}

pub fn settle() { wait(10s) }

// Makes each move by its key, and waits for the answer.
pub fn play(tab: BrowserTab, moves: [Int]) {
  for from in moves {
    tab.press("{from}")
    settle()
  }
}

pub fn stair(tab: BrowserTab) -> Text { tab.name_of(css("#stair")) }

pub fn headline(tab: BrowserTab) -> Text { tab.texts(css(".story h2")).join(" ") }
