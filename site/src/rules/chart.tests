import ./nights
import ./solver { Solver }

test "every move gets a spot of its own, one column on from its parent" (choices: List<(u8, u8)>) {
  var solver = Solver()
  var tree = nights.dream_for(1, edit solver)
  for (which, how) in choices {
    parent = Int(which) % tree.moments.size
    moves = tree.position(parent).moves()
    if not moves.is_empty() {
      _ = tree.grow(parent, moves[Int(how) % moves.size], edit solver)
    }
  }

  placed = spots(tree)
  expect placed.map(spot => spot.id).sorted() == List.filled_by(tree.moments.size - 1, i => i + 1)
  expect Set.of(placed.map(spot => (spot.column, spot.row))).size == placed.size
  for spot in placed {
    parent = placed.first_where(other => other.id == tree.turn(spot.id).parent)
    expect spot.column == (parent?.column else 0) + 1 and spot.parent_row == (parent?.row else 0)
  }
}

test "a later branch from deeper down goes above an earlier one from the start" {
  var solver = Solver()
  var tree = nights.dream_for(1, edit solver)
  for (parent, move) in [(0, 4), (1, 4), (0, 3), (1, 3)] {
    _ = tree.grow(parent, move, edit solver)
  }

  expect spots(tree).map(spot => (spot.id, spot.row)) == [(1, 0), (2, 0), (4, 1), (3, 2)]
}
