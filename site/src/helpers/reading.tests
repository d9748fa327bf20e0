// Reads back what the page says.
import test_tabs { BrowserTab, css, wait }

pub fn eyebrow(tab: BrowserTab) -> Text { tab.texts(css(".story .eyebrow")).join(" ") }

pub fn headline(tab: BrowserTab) -> Text { tab.texts(css(".story h2")).join(" ") }

pub fn lines(tab: BrowserTab) -> List<Text> { tab.texts(css(".lines li")) }

pub fn stair(tab: BrowserTab) -> Text { tab.name_of(css("#stair")) }

// The first night's stair just before that slip.
pub const before_the_slip = "Step 4, stone: 1 shadow. Step 3, mist: 1 sleepwalker. "
  + "Step 2, stone: 1 sleepwalker. Step 1, mist: 1 shadow. The bed: 1 sleepwalker and 1 shadow."

// The map's moves, each as the step that it left and a sign for what's been told of it.
pub fn map_moves(tab: BrowserTab) -> Text {
  var moves = List<Text>()
  for number in 1..=tab.count(css(".chart button")) {
    move = css(".chart button:nth-of-type({number})")
    sign = match tab.attribute(move, "data-verdict") else "" {
      "held" => "+"
      "missed" => "!"
      "too_late" => "-"
      else => "?"
    }

    moves.push("{tab.texts(move)[0]}{sign}")
  }

  moves.join(" ")
}

// What the list of nights says of each.
pub fn listed_nights(tab: BrowserTab) -> List<Text> {
  tab.click(css(".night"))
  standings = tab.texts(css(".nights small"))
  tab.press("escape")
  standings
}

pub fn listed(tab: BrowserTab, night: Int) -> Text { listed_nights(tab)[night - 1] }

// What the header's button says, once the other nights have been looked through.
pub fn dreams_button(tab: BrowserTab) -> Text {
  wait(500ms)
  tab.name_of(css(".recurring"))
}

pub fn listed_dreams(tab: BrowserTab) -> List<Text> {
  wait(500ms)
  tab.click(css(".recurring"))
  rows = tab.texts(css(".dreams button"))
  tab.press("escape")
  rows
}

// What the list says of night 1's two dreams, which are those of moves 1 and 3.
pub fn dream_standings(tab: BrowserTab) -> List<Text> {
  listed_dreams(tab).map(row => row.words().list()[4..].join(" "))
}

pub fn says_not_saved(tab: BrowserTab) -> Bool { tab.is_visible("Not saved") }

pub fn has_failure_notice(tab: BrowserTab) -> Bool {
  tab.screen().contains("Your changes couldn't be saved on this device.")
}
