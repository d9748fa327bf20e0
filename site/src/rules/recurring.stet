// Which places on a night's map come back as recurring dreams.
import ./dream { can_win }
import ./nights { Night }
import ./progress { Progress }
import ./stair { Position, Step }

// `route` is the player's moves from the night's start. `rank` tells apart a night's dreams that
// have the same move number, and counts from 1.
pub type Recurring {
  pub readonly night: Night,
  pub readonly route: List<Step>,
  pub readonly rank: Int,
  pub readonly position: Position,
  // Its night has to be finished first, or its lesson could give that race away.
  pub readonly is_on_hold: Bool,
}
  claim @position.turn == :sleepers and not @position.is_over() and can_win(@position)

pub fn Recurring.first_move(self) -> Int { @route.size + 1 }

// What its results are saved under, such as "1:44". A moment's id wouldn't do, since another place
// can get that once a damaged night is mended.
pub fn Recurring.id(self) -> Text { "{@night}:{@route.map(step => "{step}").join("")}" }

// A night's dreams, by move number and then in the order that they were found.
pub fn of_night(night: Night, progress: Progress) -> List<Recurring> {
  spec found = places(progress)
  claim result.size == found.size
  claim every i in 0..result.size {
    result[i].night == night
      and result[i].position == progress.dream.position(found[i])
      and result[i].route.size == progress.dream.path(found[i]).size
  }

  claim every it in result { it.is_on_hold == (progress.phase() is :dreaming | :guessing) }

  is_on_hold = progress.phase() is :dreaming | :guessing
  var dreams = List<Recurring>()
  for place in places(progress) {
    route = progress.dream.path(place).map(id => progress.dream.turn(id).move)
    rank = dreams.count(it => it.route.size == route.size) + 1
    position = progress.dream.position(place)
    dreams.push(Recurring { night, route, rank, position, is_on_hold })
  }

  dreams
}

fn places(progress: Progress) -> List<Int> {
  // Once the night is won, they're just the places with a missed step that's been found, each once.
  claim progress.is_won() or result.is_empty()
  claim every place in result {
    any id, verdict in progress.told {
      verdict == :missed and progress.dream.turn(id).parent == place
    }
  }

  claim not progress.is_won() or every id, verdict in progress.told {
    verdict != :missed or result.has(progress.dream.turn(id).parent)
  }

  claim every place in result { result.count(other => other == place) == 1 }

  if not progress.is_won() { return [] }
  var found = List<Int>()
  for id, verdict in progress.told {
    place = progress.dream.turn(id).parent
    if verdict == :missed and not found.has(place) { found.push(place) }
  }

  found.sorted_by(place => progress.dream.path(place).size)
}
