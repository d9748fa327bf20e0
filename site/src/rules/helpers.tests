import ./sketch
import ./stair { Position, Side, top_step }

pub fn at(text: Str, turn: Side = :sleepers) -> Position {
  sketch.read(text, turn: turn) else panic("the test's sketch can't be read")
}

// The reverse of `at`, for a stair that began with this many steps.
pub fn sketch_of(position: Position, height: Int = top_step) -> Text {
  var words = List<Text>()
  for step in reverse 1..=height {
    tread = match position.treads[step] {
      :stone => "="
      :mist => "~"
      :gone => "."
    }

    sleepers = "w".repeat(position.sleepers.count_on(step))
    words.push("{tread}{sleepers}{"s".repeat(position.shadows.count_on(step))}")
  }

  words.join(" ")
}
