// The branching map of the player's attempts at this dream.
import icons { Icon }
import ./game
import ./rules/chart { Spot }
import ./rules/dream { Verdict }
import ./words

const row_height = 34
const least_column_width = 30

pub view DreamMap() {
  live spots = chart.spots(game.progress.dream)
  live rows = (@spots.map(spot => spot.row).max() else 0) + 1

  // There's a column for the start, and one for the sign of how an attempt ended.
  live columns = max((@spots.map(spot => spot.column).max() else 0) + 2, 8)

  <section class="map panel" aria-label="The map">
    <header>
      <h2 class="eyebrow">"Map of this dream"</h2>
      <p class="aside">{game.progress.jolts().with_noun("jolt", "jolts")}</p>
    </header>
    <div class="scroller">
      <div
        class="chart"
        style.height="{@rows * row_height}px"
        style.min-width="{@columns * least_column_width}px"
      >
        <Lines spots={@spots} columns={@columns} rows={@rows}/>
        <span class="sign" style.left="{across(0.0, @columns)}%" style.top="{down(0)}px">
          <Icon name={icons.moon}/>
        </span>
        for spot in @spots { <Move spot={spot} columns={@columns}/> }
      </div>
      if @spots.is_empty() {
        <p class="aside">"Every way that you try will be drawn here."</p>
      }
    </div>
    if not @spots.is_empty() { <Legend/> }
  </section>
}

fn across(column: F64, columns: Int) -> F64 { (column + 0.5) * 100.0 / F64(columns) }

fn down(row: Int) -> Int { row * row_height + row_height / 2 }

view Lines(spots: [Spot], columns: Int, rows: Int) {
  live path = game.progress.path()

  <svg viewBox="-0.5 -0.5 {columns} {rows}" preserveAspectRatio="none" aria-hidden="true">
    for spot in spots {
      <path class.walked={@path.has(spot.id)} d={line_to(spot)}/>
    }
  </svg>
}

// A line goes straight along its row, or drops from its parent and then turns.
fn line_to(spot: Spot) -> Text {
  x = spot.column - 1
  if spot.row == spot.parent_row { return "M {x} {spot.row} h 1" }
  "M {x} {spot.parent_row} V {F64(spot.row) - 0.6} q 0 0.6 0.6 0.6 h 0.4"
}

view Move(spot: Spot, columns: Int) {
  live progress = game.progress

  <button
    class="plain"
    data-verdict={@progress.told.get(spot.id)?.name}
    aria-label={words.name_move(@progress, spot.id)}
    aria-current={if @progress.here == spot.id { "step" } else { "false" }}
    aria-pressed={game.subject.move() == spot.id}
    disabled={not game.can_recall(spot.id)}
    style.left="{across(F64(spot.column), columns)}%"
    style.top="{down(spot.row)}px"
    on.click={
      game.recall(spot.id)
      game.show_stair()
    }
  >
    "{@progress.dream.turn(spot.id).move}"
  </button>
  if @progress.dream.position(spot.id).winner() is some(winner) {
    <span
      class="sign {winner.name}"
      role="img"
      aria-label={if winner == :sleepers { "Slept till morning" } else { "Jolted awake" }}
      style.left="{across(F64(spot.column) + 0.85, columns)}%"
      style.top="{down(spot.row)}px"
    >
      <Icon name={if winner == :sleepers { icons.sun } else { icons.zap }}/>
    </span>
  }
}

view Legend() {
  <p class="legend">
    <span>"Each mark is a move, numbered by the step that it left."</span>
    for told in Verdict.all {
      <span data-verdict={told.name}>{words.verdict(told)}</span>
    }
  </p>
}
