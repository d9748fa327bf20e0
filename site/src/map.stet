// The branching map of the player's attempts at this dream.
import browser
import icons { Icon }
import ./game
import ./playback
import ./rules/chart { Spot }
import ./rules/dream { Verdict, start }
import ./rules/nights { Night }
import ./saving
import ./showing
import ./words

const row_height = 34
const least_column_width = 30

// A mark that's scrolled to has this much room round it, for its outline.
const margin = 8.0

pub view DreamMap() {
  live spots = chart.spots(showing.progress.dream)
  live rows = (@spots.map(spot => spot.row).max() else 0) + 1

  live longest = @spots.map(spot => spot.column).max() else 0

  // There's a column for the start, and one for the sign of how an attempt ended.
  live columns = max(@longest + 2, 8)

  // The moment to keep in view: the one that the race has reached or the one that's being looked
  // at, whichever changed last. A loss changes both, and then it's the end of the race.
  var followed = start
  var reached: (Night, Int)? = none

  task follow {
    restart on saving.night, showing.progress.here, showing.subject.move()

    here = showing.progress.here
    @followed = if @reached == (saving.night, here) {
      showing.subject.move() else here
    } else {
      here
    }

    @reached = (saving.night, here)
    await next_draw()
    scroll_to(@followed)
  }

  // The map gets what room the card leaves it.
  fn follow_resizes(scroller: HTMLElement) {
    ResizeObserver(_ => scroll_to(@followed)).observe(scroller)
  }

  <section class="map panel" aria-label="The map">
    <header>
      <h2 class="eyebrow">"Map of this dream"</h2>
      <p class="aside">{showing.progress.jolts().with_noun("jolt", "jolts")}</p>
    </header>
    if @longest > 0 { <Numbers longest={@longest} columns={@columns}/> }
    <div
      id="map-scroller"
      class="scroller"
      on.mount={follow_resizes(element)}
      on.scroll={Window.scroll("map-numbers", event.left.to_int_clamped(0, Int.max_value()), 0)}
    >
      <div
        class="chart"
        style.height="{@rows * row_height}px"
        style.min-width="{@columns * least_column_width}px"
      >
        <Branches spots={@spots} columns={@columns} rows={@rows}/>
        <span
          id="moment-{start}"
          class="sign"
          style.left="{across(0.0, @columns)}%"
          style.top="{down(0)}px"
        >
          <Icon name={icons.moon}/>
        </span>
        for spot in @spots { <Move spot={spot} columns={@columns}/> }
      </div>
      if @spots.is_empty() {
        <p class="aside">"Every way that you try will be drawn here."</p>
      }
    </div>
    if not @spots.is_empty() { <Legend/> }
  </section>
}

// Scrolls the map as little as it can, and never the page, which may be showing the stair.
fn scroll_to(id: Int) {
  scroller = document.get_element_by_id("map-scroller") else return
  mark = document.get_element_by_id("moment-{id}")?.get_bounding_client_rect() else return
  frame = scroller.get_bounding_client_rect()
  scroller.scroll_left += overhang(mark.x - frame.x, mark.width, F64(scroller.client_width))
  scroller.scroll_top += overhang(mark.y - frame.y, mark.height, F64(scroller.client_height))
}

// How far a mark sticks out of its room, which is negative if that's at the near end.
fn overhang(offset: F64, length: F64, room: F64) -> F64 {
  min(offset - margin, max(offset + length + margin - room, 0.0))
}

// These are outside the scroller, so that they can stick to the top of the window when it's the
// page that scrolls. Each mark's label has its number already.
view Numbers(longest: Int, columns: Int) {
  <div id="map-numbers" class="numbers" aria-hidden="true">
    <div style.min-width="{columns * least_column_width}px">
      <small style.left="{across(0.0, columns)}%">"Move"</small>
      for number in 1..=longest {
        <span style.left="{across(F64(number), columns)}%">"{number}"</span>
      }
    </div>
  </div>
}

fn across(column: F64, columns: Int) -> F64 { (column + 0.5) * 100.0 / F64(columns) }

fn down(row: Int) -> Int { row * row_height + row_height / 2 }

view Branches(spots: [Spot], columns: Int, rows: Int) {
  live path = showing.progress.path()

  <svg viewBox="-0.5 -0.5 {columns} {rows}" preserveAspectRatio="none" aria-hidden="true">
    for spot in spots {
      <path class.walked={@path.has(spot.id)} d={line_to(spot)}/>
    }
  </svg>
}

// A line goes straight along its row, or drops from its parent and then turns.
fn line_to(spot: Spot) -> Text {
  x = spot.column - 1
  if spot.row == spot.parent_row { return "M {x} {spot.row} h 1" }
  "M {x} {spot.parent_row} V {F64(spot.row) - 0.6} q 0 0.6 0.6 0.6 h 0.4"
}

view Move(spot: Spot, columns: Int) {
  live progress = showing.progress

  <button
    id="moment-{spot.id}"
    class="plain"
    data-verdict={@progress.told.get(spot.id)?.name}
    aria-label={words.name_move(@progress, spot.id, spot.column)}
    aria-current={if @progress.here == spot.id { "step" } else { "false" }}
    aria-pressed={showing.subject.move() == spot.id}
    disabled={not game.can_recall(spot.id)}
    style.left="{across(F64(spot.column), columns)}%"
    style.top="{down(spot.row)}px"
    on.click={
      game.recall(spot.id)

      // If the page has been scrolled, the card comes back, and the stair outranks it.
      Window.scroll_to("story")
      playback.show_stair()
    }
  >
    "{@progress.dream.turn(spot.id).move}"
  </button>
  if @progress.dream.position(spot.id).winner() is some(winner) {
    <span
      class="sign {winner.name}"
      role="img"
      aria-label={if winner == :sleepers { "Slept till morning" } else { "Jolted awake" }}
      style.left="{across(F64(spot.column) + 0.85, columns)}%"
      style.top="{down(spot.row)}px"
    >
      <Icon name={if winner == :sleepers { icons.sun } else { icons.zap }}/>
    </span>
  }
}

view Legend() {
  <p class="legend">
    <span>"Each mark is a move, numbered by the step that it left."</span>
    for told in Verdict.all {
      <span data-verdict={told.name}>{words.verdict(told)}</span>
    }
  </p>
}
