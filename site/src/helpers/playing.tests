// Opens the page, and does what a player does.
import random
import test_tabs { BrowserTab, css, open_blank_tab, wait }
import ./diaries { diary_after, first_night }
import ./reading { dream_standings }

// Painting is most of what these tests cost, so the page gets few frames, and unless a test is
// about motion, it's asked to keep still.
pub fn open_game(
  is_calm: Bool = true,
  browser: Str = "tab",
  time_zone: Str? = none,
  diary: Str? = none,
  other_keys: [(Str, Str)] = [],
) -> BrowserTab {
  tab = open_blank_tab(browser: browser)
  tab.set_reduced_motion(is_calm)
  tab.set_frame_rate(1)
  if time_zone is some(zone) { tab.set_time_zone(zone) }
  if diary is some(text) { tab.store(:local, "diary", text) }
  for (key, text) in other_keys { tab.store(:local, key, text) }
  tab.visit("/")
  tab
}

pub fn settle() { wait(6s) }

// Makes each move by its key, and waits for the answer.
pub fn play(tab: BrowserTab, moves: [Int]) {
  for from in moves {
    tab.press("{from}")
    settle()
  }
}

// Does one deed, whatever the page is showing.
pub fn do_a_deed(tab: BrowserTab, edit rng: random.Rng) {
  choices = tab.count(css(".landing"))
  if choices > 0 {
    tab.click(css(".landing:nth-of-type({1 + rng.below(choices)})"))
  } else if tab.is_visible("Just show me") {
    tab.click("Just show me")
  } else {
    resume_at_the_start(tab)
  }

  settle()
}

// Looks at one move of the lost attempt, and says that it was the missed step.
pub fn guess(tab: BrowserTab, number: Int) {
  tab.click(css(".moves button:nth-of-type({number})"))
  tab.click("It was move {number}")
}

pub fn resume_at_the_start(tab: BrowserTab) {
  tab.click(css(".chart button:nth-of-type(1)"))
  tab.click("Resume the dream here")
}

pub fn go_to_night(tab: BrowserTab, night: Int) {
  tab.click(css(".night"))
  tab.click(css(".nights button:nth-of-type({night})"))
}

// Starts a recurring dream from the list, by its place there.
pub fn open_dream(tab: BrowserTab, place: Int) {
  wait(500ms)
  tab.click(css(".recurring"))
  tab.click(css(".dreams button:nth-of-type({place})"))
}

// Loses the first night, by a slip on the third of five moves.
pub fn lose() -> BrowserTab {
  tab = open_game()
  play(tab, [4, 4, 3, 2, 2])
  tab
}

// Loses the first night in two ways, and after each is shown the missed step and starts again.
pub fn lose_twice() -> BrowserTab {
  tab = open_game()
  losses: List<List<Int>> = [[4, 4, 3, 2, 2], [3, 4, 4, 2]]
  for loss in losses {
    play(tab, loss)
    tab.click("Just show me")
    resume_at_the_start(tab)
  }

  tab
}

// Loses the first night, is shown the missed step, resumes there, and makes these moves.
pub fn race_again(moves: [Int]) -> BrowserTab {
  tab = lose()
  for control in ["Just show me", "Resume the dream here"] { tab.click(control) }
  play(tab, moves)
  tab
}

// Night 1 is won at the second attempt, which leaves the dream of its third move.
pub fn jolted_win() -> BrowserTab { race_again([2, 3, 1, 1]) }

// Night 1 has its two dreams, and that of its third move is being played, in front of night 2.
pub fn dream_move_3() -> BrowserTab {
  tab = open_game(diary: diary_after([(1, first_night), (2, ["3"])]))
  open_dream(tab, 2)
  tab
}

// Ways to play the dream of night 1, move 3.
pub const dream_win: List<Int> = [2, 3, 1, 1]
pub const dream_loss: List<Int> = [3, 2, 2]

// Plays the dream of move 3, and gives what the list then says of it.
pub fn standing_after(tab: BrowserTab, moves: [Int]) -> Text {
  open_dream(tab, 2)
  play(tab, moves)
  dream_standings(tab)[1]
}

// Wins the dream of night 1's third move, when that's the only one.
pub fn win_the_dream(tab: BrowserTab) {
  open_dream(tab, 1)
  play(tab, dream_win)
}

// After the jolted win, its dream is won in front of night 2, and the lesson is on show.
pub fn jolted_win_and_dream() -> BrowserTab {
  tab = jolted_win()
  go_to_night(tab, 2)
  win_the_dream(tab)
  tab
}
