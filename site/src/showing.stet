// What's on show: the open night or a recurring dream, and which moment of it.
import ./reruns
import ./rules/progress { Progress }
import ./rules/refutation { Refutation }
import ./saving

// What the stair and the story are showing: the race as it stands, one of the moves so far, or the
// refutation of a missed step. Moves that are tried in a refutation aren't kept.
pub type Subject = present | memory(id: Int) | refuting(id: Int, line: Refutation)

// The move that's being looked at.
pub fn Subject.move(self) -> Int? {
  match self {
    :present => none
    :memory(id) | :refuting(id, _) => id
  }
}

// Whether it's the open night, and not a recurring dream.
pub live is_night = reruns.dream is none

// This is a move behind while that move is playing out.
pub var progress = saving.night_progress
pub var subject = first_subject(@progress)

pub live phase = @progress.phase()

pub live position = match @subject {
  :present => @progress.position()
  :memory(id) => @progress.dream.before(id)
  :refuting(_, line) => line.position
}

pub fn show(take next: Progress) {
  @subject = first_subject(next)
  @progress = next
}

// Leaves the subject as it is.
pub fn show_in_place(take next: Progress) { @progress = next }

pub fn look_at(take chosen: Subject) { @subject = chosen }

// Where the player has something to do next.
fn first_subject(progress: Progress) -> Subject {
  if reruns.earned is some(it) { return :memory(it.id) }
  if progress.position().winner() != :shadows { return :present }
  :memory(progress.found_step() else progress.suspects()[0])
}

// The number of the move that led to a moment. A recurring dream keeps its night's numbers.
pub fn move_number(id: Int) -> Int {
  (reruns.dream?.route.size else 0) + @progress.dream.path(id).size
}
