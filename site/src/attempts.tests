// Plays many attempts at one night through the page, beside a plain account of them that has no
// tree and no ids: each attempt is just its list of moves.
import random
import test_tabs { BrowserTab, css }
import ./helpers/playing { guess, open_game, play, settle }
import ./helpers/reading { eyebrow, headline, stair }
import ./rules/dream
import ./rules/nights { Night }
import ./rules/solver { Solver }
import ./rules/stair as race { Position, Step }
import ./words

with test_tabs

fn position_after(night: Night, moves: [Step], edit solver: Solver) -> Position {
  var position = nights.dream_for(night, edit solver).position(dream.start)
  for from in moves {
    position = position.after(from)
    if not position.is_over() { position = position.after(solver.best_move(position)) }
  }

  position
}

// How many of these moves kept the race winnable.
fn sound_count(night: Night, moves: [Step], edit solver: Solver) -> Int {
  for count in 0..moves.size {
    if not solver.is_winnable(position_after(night, moves[..count + 1], edit solver)) {
      return count
    }
  }

  moves.size
}

// Guesses each move beside the missed step that's still open, and then that step itself.
fn close_in(tab: BrowserTab, slip: Int, length: Int) {
  for (number, hint) in [(slip - 1, "so look later"), (slip + 1, "so look earlier")] {
    if not 1 <= number <= length { continue }
    if tab.attribute(css(".moves button:nth-of-type({number})"), "data-verdict") is none {
      guess(tab, number)
      expect tab.has_text(css(".reading"), hint)
    }
  }

  guess(tab, slip)
}

test "over many attempts, the page names each missed step, and resumes just before it" {
  set_time_limit(120s)
  (night, height) = each((8, 6), (11, 7))
  tab = open_game(diary: "\{\"latest\":{night}}")
  var solver = Solver(), rng = random.new(night)
  var moves = List<Step>(), tried = Set<List<Step>>(), found = Set<List<Step>>()
  for _ in 0..6 {
    loop {
      options = position_after(night, moves, edit solver).moves()
      if options.is_empty() { break }
      from = options[rng.below(options.size)]

      // A slip that's been found is made again only one time in three.
      if found.has(moves + [from]) and rng.below(3) > 0 { continue }
      play(tab, [from])
      moves.push(from)
      _ = tried.add(moves)
    }

    expect tab.count(css(".chart button")) == tried.size
    sound = sound_count(night, moves, edit solver)
    if sound == moves.size { break }
    if found.add(moves[..sound + 1]) { close_in(tab, sound + 1, moves.size) }
    expect headline(tab) == "Move {sound + 1} is the step that woke you."
    expect tab.count(css(`.chart [data-verdict="missed"]`)) == found.size

    tab.click("See the refutation")
    settle()
    expect eyebrow(tab) == "The refutation of move {sound + 1}"
    expect stair(tab)
      == words.describe(position_after(night, moves[..sound + 1], edit solver), height)

    tab.click("Resume the dream")
    moves.truncate(sound)
    if rng.below(2) == 0 { tab.reload() }
    expect stair(tab) == words.describe(position_after(night, moves, edit solver), height)
    expect eyebrow(tab) == "Dreaming · move {sound + 1}"
  }

  // The walk has to get some way before it wins.
  expect found.size >= 3
}
