import ./sketch
import ./stair { Position, Side }

pub fn at(text: Str, turn: Side = :sleepers) -> Position {
  sketch.read(text, turn: turn) else panic("the test's sketch can't be read")
}
