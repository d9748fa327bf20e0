// A night is saved as a list of deeds, and is replayed on loading. These tests pin what it's
// replayed on, as it was when the page was first released. If one fails, returning players would
// find different maps, so don't paste in the new answer. Undo the change, or make it only for
// nights that nobody can have saved.
import codec
import sha256
import ./dream { start }
import ./helpers { sketch_of }
import ./nights { Night }
import ./solver { Solver }

fn fingerprint(lines: [Text]) -> Text { codec.hex(sha256.sha256(lines.join("\n"))).first_bytes(12) }

// Every move from every position that a night can reach, with the shadows' answer and where the two
// lead.
fn all_turns(night: Night) -> List<Text> {
  var solver = Solver()
  var tree = nights.dream_for(night, edit solver)
  var seen = Set.of([tree.position(start)]), open: List<Int> = [start]
  var turns = List<Text>()
  while open.pop() is some(parent) {
    for move in tree.position(parent).moves() {
      id = tree.grow(parent, move, edit solver)
      next = tree.position(id)
      reply = tree.turn(id).reply else 0
      turns.push("{sketch_of(tree.position(parent))} | {move} {reply} | {sketch_of(next)}")
      if seen.add(next) { open.push(id) }
    }
  }

  turns.sorted()
}

fn start_and_turns(night: Night) -> (Text, Text) {
  var solver = Solver()
  (sketch_of(nights.dream_for(night, edit solver).position(start)), fingerprint(all_turns(night)))
}

test start_and_turns {
  1         => (". . . =wwss ~w =s ~", "bf71d3c28e89")
  2         => (". . =s =w ~ww ~ss =", "081623cbe8a0")
  3         => (". . =s ~wws =w ~s ~", "6450058c3032")
  4         => (". . =ws =wwss ~ ~ ~", "cd6ba69a2ab4")
  5         => (". =s ~w ~ ~wws =s =", "a843f370f806")
  6         => (". =wwss = = ~ws = ~", "49041fc1c879")
  7         => (". . =wwss ~w ~s ~ =", "9f0b96f1a65a")
  8         => (". =s ~w =w ~ws ~s ~", "a040cf4d6ed9")
  9         => ("=s = ~w ~ww ~ss = =", "356426d918af")
  10        => ("=s ~w ~ws ~ws = = ~", "ed6434b88424")
  11        => ("=s ~wws =w =s ~ = ~", "5cac3a998a69")
  12        => ("=ws ~s ~w =w ~s = ~", "960dbc7092ab")
  13        => (". =s ~w ~wws ~ =s ~", "177b61bcb419")
  14        => (". =s ~w ~w =w ~ss =", "8589105af687")
  1000      => (". =ws ~ =w =s ~ws =", "c45fdb98093d")
  1_000_000 => (". =w ~ss ~w ~ws ~ =", "a4be29e044f9")
}

test "the first 200 stray nights have the starts and the answers that they've always had" {
  expect fingerprint(List.filled_by(200, i => fingerprint(all_turns(13 + i)))) == "6d0de7a41eaa"
}
