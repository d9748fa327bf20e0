// A short way to write a position down, such as "=ws ~wwss = ~".
//
// Each word is a step, from the top down. It begins with "=" for stone, "~" for mist or "." for a
// step that's gone, and has a "w" for each sleepwalker and an "s" for each shadow. Any figures that
// are left out are in bed.
import ./stair { Position, Side, Step, Tread, Trio, bed, top_step }

pub fn read(sketch: Str, turn: Side = :sleepers) -> Position? {
  words = sketch.words().list().reversed()
  var treads = [Tread.gone; top_step + 1]
  var sleepers = List<Step>(), shadows = List<Step>()
  for index, word in words {
    step = try Step.of(index + 1)
    treads[step] = try read_tread(try word.bytes.first())
    for letter in word.bytes[1..] {
      match letter {
        'w' => sleepers.push(step)
        's' => shadows.push(step)
        else => return none
      }
    }
  }

  treads[bed] = :stone
  stair.set_up(try read_trio(sleepers), try read_trio(shadows), treads, turn)
}

table read_tread(letter: u8) -> Tread? {
  '='  => :stone
  '~'  => :mist
  '.'  => :gone
  else => none
}

fn read_trio(steps: [Step]) -> Trio? {
  if steps.size > 3 { return none }
  Trio.of(steps.get(0) else bed, steps.get(1) else bed, steps.get(2) else bed)
}
