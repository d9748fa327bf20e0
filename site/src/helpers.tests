import json
import random
import test_tabs { BoundingBox, BrowserTab, css, open_blank_tab, wait }
import ./rules/diary { Diary, Entry }
import ./rules/helpers as rules { attempted }
import ./rules/ledger
import ./rules/nights { Night }
import ./rules/progress { Deed, Progress }
import ./rules/solver { Solver }

// Painting is most of what these tests cost, so the page gets few frames, and unless a test is
// about motion, it's asked to keep still.
pub fn open_game(is_calm: Bool = true, browser: Str = "tab", diary: Str? = none) -> BrowserTab {
  tab = open_blank_tab(browser: browser)
  tab.set_reduced_motion(is_calm)
  tab.set_frame_rate(1)
  if diary is some(text) { tab.store(:local, "diary", text) }
  tab.visit("/")
  tab
}

pub fn settle() { wait(6s) }

// Makes each move by its key, and waits for the answer.
pub fn play(tab: BrowserTab, moves: [Int]) {
  for from in moves {
    tab.press("{from}")
    settle()
  }
}

// Does one deed, whatever the page is showing.
pub fn do_a_deed(tab: BrowserTab, edit rng: random.Rng) {
  choices = tab.count(css(".landing"))
  if choices > 0 {
    tab.click(css(".landing:nth-of-type({1 + rng.below(choices)})"))
  } else if tab.is_visible("Just show me") {
    tab.click("Just show me")
  } else {
    tab.click(css(".chart button:nth-of-type(1)"))
    tab.click("Resume the dream here")
  }

  settle()
}

pub fn go_to_night(tab: BrowserTab, night: Int) {
  tab.click(css(".night"))
  tab.click(css(".nights button:nth-of-type({night})"))
}

pub fn stair(tab: BrowserTab) -> Text { tab.name_of(css("#stair")) }

pub fn headline(tab: BrowserTab) -> Text { tab.texts(css(".story h2")).join(" ") }

// Loses the first night, by a slip on the third of five moves.
pub fn lose() -> BrowserTab {
  tab = open_game()
  play(tab, [4, 4, 3, 2, 2])
  tab
}

// Looks at one move of the lost attempt, and says that it was the missed step.
pub fn guess(tab: BrowserTab, number: Int) {
  tab.click(css(".moves button:nth-of-type({number})"))
  tab.click("It was move {number}")
}

// The first night's stair just before that slip.
pub const before_the_slip = "Step 4, stone: 1 shadow. Step 3, mist: 1 sleepwalker. "
  + "Step 2, stone: 1 sleepwalker. Step 1, mist: 1 shadow. The bed: 1 sleepwalker and 1 shadow."

// The map's moves, each as the step that it left and a sign for what's been told of it.
pub fn map_moves(tab: BrowserTab) -> Text {
  var moves = List<Text>()
  for number in 1..=tab.count(css(".chart button")) {
    move = css(".chart button:nth-of-type({number})")
    sign = match tab.attribute(move, "data-verdict") else "" {
      "held" => "+"
      "missed" => "!"
      "too_late" => "-"
      else => "?"
    }

    moves.push("{tab.texts(move)[0]}{sign}")
  }

  moves.join(" ")
}

// What the list of nights says of one of them.
pub fn listed(tab: BrowserTab, night: Int) -> Text {
  tab.click(css(".night"))
  standings = tab.texts(css(".nights small"))
  tab.press("escape")
  standings[night - 1]
}

// Adds the ways to lose that begin with these moves, in the order of their rows on a map.
pub fn find_losses(
  progress: Progress,
  count: Int,
  edit solver: Solver,
  edit losses: List<List<Deed>>,
) {
  if progress.position().winner() == :shadows { losses.push(progress.deeds) }
  for from in progress.position().moves() {
    if losses.size == count { return }
    var next = progress
    next.apply(:play(from), edit solver)
    find_losses(next, count, edit solver, edit losses)
  }
}

// A diary in which night 12 has been lost in this many ways, with the latest in the lowest row.
pub fn diary_with_jolts(count: Int) -> Text {
  var solver = Solver(), losses = List<List<Deed>>()
  var progress = Progress(nights.dream_for(12, edit solver))
  find_losses(progress, count, edit solver, edit losses)
  for loss in losses {
    for deed in [Deed.resume(0)] + loss + [Deed.give_up] { progress.apply(deed, edit solver) }
  }

  var diary = Diary()
  expect diary.write(12, Entry.of(progress))
  json.encode(diary)
}

// Whether one box is all inside another, to the nearest pixel.
pub fn is_inside(inner: BoundingBox, outer: BoundingBox) -> Bool {
  inner.x > outer.x - 1.0
    and inner.y > outer.y - 1.0
    and inner.x + inner.width < outer.x + outer.width + 1.0
    and inner.y + inner.height < outer.y + outer.height + 1.0
}

// The sky fills the window.
pub fn is_on_screen(tab: BrowserTab, target: Str) -> Bool {
  is_inside(tab.bounding_box(target), tab.bounding_box(css(".sky")))
}

pub const chosen_mark = `.chart [aria-pressed="true"]`

// Whether a mark is on the screen, and isn't scrolled out of its panel.
pub fn shows_mark(tab: BrowserTab, selector: Str) -> Bool {
  is_on_screen(tab, css(selector))
    and is_inside(tab.bounding_box(css(selector)), tab.bounding_box(css(".map .scroller")))
}

// Attempts that leave two recurring dreams, and three. In each, the last one wins.
pub const first_night: List<Str> = ["4 4 3 2 2", "3 4 4 2", "4 4 2 3 1 1"]

pub const second_night: List<Str> = [
  "3 4 2 1 3 2", "4 3 3 1 3 2", "3 3 4 2 2", "3 1 4 3 3", "4 3 3 3 1 1",
]

// A diary with these attempts at each night. The last night is the one that opens.
pub fn diary_after(played: [(Night, List<Str>)]) -> Text {
  var diary = Diary()
  for (night, attempts) in played {
    expect diary.write(night, Entry.of(attempted(night, attempts)))
  }

  json.encode(diary)
}

pub fn resume_at_the_start(tab: BrowserTab) {
  tab.click(css(".chart button:nth-of-type(1)"))
  tab.click("Resume the dream here")
}

// What the header's button says, once the other nights have been looked through.
pub fn dreams_button(tab: BrowserTab) -> Text {
  wait(500ms)
  tab.name_of(css(".recurring"))
}

pub fn listed_dreams(tab: BrowserTab) -> List<Text> {
  wait(500ms)
  tab.click(css(".recurring"))
  rows = tab.texts(css(".dreams button"))
  tab.press("escape")
  rows
}

// Starts a recurring dream from the list, by its place there.
pub fn open_dream(tab: BrowserTab, place: Int) {
  wait(500ms)
  tab.click(css(".recurring"))
  tab.click(css(".dreams button:nth-of-type({place})"))
}

// Night 1 has its two dreams, and that of its third move is being played, in front of night 2.
pub fn dream_move_3() -> BrowserTab {
  tab = open_game(diary: diary_after([(1, first_night), (2, ["3"])]))
  open_dream(tab, 2)
  tab
}

pub fn eyebrow(tab: BrowserTab) -> Text { tab.texts(css(".story .eyebrow")).join(" ") }

pub fn lines(tab: BrowserTab) -> List<Text> { tab.texts(css(".lines li")) }

// Night 1 is lost, resumed at its missed step and won, which leaves the dream of its third move.
pub fn jolted_win() -> BrowserTab {
  tab = lose()
  for control in ["Just show me", "Resume the dream here"] { tab.click(control) }
  play(tab, [2, 3, 1, 1])
  tab
}

// Wins the dream of night 1's third move, when that's the only one.
pub fn win_the_dream(tab: BrowserTab) {
  open_dream(tab, 1)
  play(tab, [2, 3, 1, 1])
}

// How many characters Chromium keeps for a site, in its keys and their texts.
const quota = 5 * 1024 * 1024
const filler = "filler"

// Opens the page with these keys and texts stored, and room for just so many more characters.
// Unlike `set_storage_full`, that lets a shorter text replace a longer one. The filling has to come
// first, since a page that has saved also has keys that a test can't see.
pub fn open_with_room(room: Int, stored: [(Str, Str)]) -> BrowserTab {
  tab = open_blank_tab(browser: "full")
  tab.set_reduced_motion(true)
  tab.set_frame_rate(1)
  for (key, text) in stored { tab.store(:local, key, text) }
  used = stored.sum(((key, text)) => key.size + text.size) + filler.size
  tab.store(:local, filler, "x".repeat(quota - used - room))
  tab.visit("/")
  tab
}

pub fn make_room(tab: BrowserTab) { tab.store(:local, filler, none) }

pub fn says_not_saved(tab: BrowserTab) -> Bool { tab.is_visible("Not saved") }

pub fn has_failure_notice(tab: BrowserTab) -> Bool {
  tab.screen().contains("Your changes couldn't be saved on this device.")
}

pub fn saved_diary(tab: BrowserTab) -> Diary {
  diary.read(tab.stored(:local, "diary") else "") else Diary()
}

// How many races of the dream of night 1's third move are saved.
pub fn saved_races(tab: BrowserTab) -> Int {
  ledger.read(tab.stored(:local, "recurring") else "").record("1:44").races.size
}

// Clears the site's data. A tab that's frozen doesn't hear of that.
pub fn erase(tab: BrowserTab, is_heard: Bool = true) {
  for key in tab.stored_keys(:local) { tab.store(:local, key, none, is_heard: is_heard) }
}
