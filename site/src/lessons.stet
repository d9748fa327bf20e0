// The lesson that's on show, whether it ends a recurring dream or is a won night's list of moves.
import ./playback
import ./reruns
import ./rules/lesson { Lesson }
import ./rules/progress { Progress }
import ./rules/solver { Solver }
import ./showing

// A recurring dream's lesson takes the place of the memory of its move.
pub live current: Lesson? = match reruns.earned {
  some(earned) if showing.subject == :memory(earned.id) => earned
  else => of_memory(showing.progress, try @recalled)
}

// Whether a night's move has a lesson that's kept back for the sake of the race in hand.
pub live is_waiting =
  @recalled is some(id) and lesson.is_earned(showing.progress, id) and @current is none

// The night's move that's being looked back at, until its refutation sets the figures moving.
live recalled: Int? = match showing.subject {
  :memory(id) if showing.is_night and not playback.is_busy => id
  else => none
}

// A live value can't change the game's solver, so this has one of its own.
fn of_memory(night: Progress, id: Int) -> Lesson? {
  var fresh = Solver()
  lesson.of_memory(night, id, edit fresh)
}
