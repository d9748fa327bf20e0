import time { Date }
import ./nights { Night }
import ./progress { Deed, Progress }
import ./sketch
import ./solver { Solver }
import ./stair { Position, Side, top_step }

pub fn at(text: Str, turn: Side = :sleepers) -> Position {
  sketch.read(text, turn: turn) else panic("the test's sketch can't be read")
}

// The reverse of `at`, for a stair that began with this many steps.
pub fn sketch_of(position: Position, height: Int = top_step) -> Text {
  var words = List<Text>()
  for step in reverse 1..=height {
    tread = match position.treads[step] {
      :stone => "="
      :mist => "~"
      :gone => "."
    }

    sleepers = "w".repeat(position.sleepers.count_on(step))
    words.push("{tread}{sleepers}{"s".repeat(position.shadows.count_on(step))}")
  }

  words.join(" ")
}

// A night after these attempts, each from its start. The player gives up after each loss.
pub fn attempted(night: Night, attempts: [Str]) -> Progress {
  var solver = Solver()
  var progress = Progress(nights.dream_for(night, edit solver))
  for index, attempt in attempts {
    if index > 0 { progress.apply(:resume(0), edit solver) }
    for deed in plays(attempt) {
      expect progress.allows(deed)
      progress.apply(deed, edit solver)
    }

    progress.apply(:give_up, edit solver)
  }

  progress
}

// The deeds for moves such as "4 4 2".
pub fn plays(moves: Str) -> List<Deed> {
  moves.words().list().map(word => Deed.play(word.to_int() else panic("a move is a number")))
}

// A day of March 2027, or of a month near it.
pub fn march(day: Int) -> Date {
  Date { year: 2027, month: 3, day: 1 }.plus_days(day - 1) else panic("it's near 2027")
}

// People have saved diaries like this one, so it must never change.
pub const first_release_diary: Str = embed "../first-release-diary.json"
