// Lays a dream's tree out on a grid, for the map.
import ./dream { Dream, start }

// A move's column is its number. It shares its parent's row if it was the first one tried there.
pub data Spot { key id: Int, column: Int, row: Int, parent_row: Int }

// A spot for every move, with each branch below all that grew from the ones before it, so that no
// lines cross.
pub fn spots(dream: Dream) -> List<Spot> {
  var placed = List<Spot>()
  _ = place_children(dream, Spot { id: start, column: 0, row: 0, parent_row: 0 }, edit placed)
  placed
}

// Returns the first row below all that it placed.
fn place_children(dream: Dream, parent: Spot, edit placed: List<Spot>) -> Int {
  var row = parent.row
  for id in parent.id + 1..dream.moments.size {
    if dream.turn(id).parent != parent.id { continue }
    spot = Spot { id, column: parent.column + 1, row, parent_row: parent.row }
    placed.push(spot)
    row = place_children(dream, spot, edit placed)
  }

  max(row, parent.row + 1)
}
