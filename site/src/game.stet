// The page's state, and all that the player can do to it.
import ./paint/brush
import ./paint/layout { Layout }
import ./paint/route { Arrow }
import ./paint/scene { Scene }
import ./paint/sky
import ./rules/dream { start }
import ./rules/nights { Night }
import ./rules/progress { Deed, Progress }
import ./rules/refutation { Refutation }
import ./rules/solver { Solver }
import ./rules/stair { Position, Step }
import ./theater

// What the stair and the story are showing: the race as it stands, one of the moves so far, or the
// refutation of a missed step. Moves that are tried in a refutation aren't kept.
pub type Subject = present | memory(id: Int) | refuting(id: Int, line: Refutation)

// The move that's being looked at.
pub fn Subject.move(self) -> Int? {
  match self {
    :present => none
    :memory(id) | :refuting(id, _) => id
  }
}

pub var night: Night = 1
pub var progress = first_progress()
pub var subject = Subject.present
var solver = Solver()

// The step that the pointer or the focus is on.
var pointed: Step? = none

pub live is_busy = perform.running
pub live phase = @progress.phase()
pub live plan = Layout.of(@progress.dream.position(start))

pub live position = match @subject {
  :present => @progress.position()
  :memory(id) => @progress.dream.before(id)
  :refuting(_, line) => line.position
}

pub live choices: List<Step> = if @is_busy or @subject is :memory(_) {
  []
} else {
  @position.moves()
}

pub live scene = match theater.playing {
  some(frame) => Scene {
    layout: @plan,
    position: frame.position,
    motion: frame.motion,
    arrow: frame.arrow,
  }
  none => Scene {
    layout: @plan,
    position: @position,
    choices: @choices,
    warned: if @subject == :present { @progress.known_slips() } else { [] },
    arrow: arrow(),
  }
}

pub live weather = match @phase {
  :dreaming => sky.dream
  :guessing | :awake => sky.bedroom
  :morning => sky.morning
}

fn arrow() -> Arrow? {
  if @subject is :memory(id) {
    color = if @progress.told.get(id) == :missed { brush.alarm } else { brush.candlelight }
    return Arrow { from: @progress.dream.turn(id).move, color }
  }

  from = try @pointed
  if @choices.has(from) { Arrow { from, color: brush.candlelight } } else { none }
}

fn first_progress() -> Progress {
  var first = Solver()
  Progress(nights.dream_for(1, edit first))
}

pub fn point_at(step: Step?) { @pointed = step }

// Moves a sleepwalker, in the race or in a refutation, whichever is showing.
pub fn move(from: Step) {
  if not @choices.has(from) { return }
  @pointed = none
  match @subject {
    :refuting(id, line) => perform(:refute(id, line.position, from))
    else => perform(:race(from))
  }
}

pub fn show_refutation(id: Int) {
  interrupt()
  perform(:refute(id, @progress.dream.before(id), @progress.dream.turn(id).move))
}

pub fn play_out() { perform(:play_out) }

// All that takes time on the stair goes through one action, so that no two things overlap.
type Cue = race(from: Step) | refute(id: Int, position: Position, from: Step) | play_out

action perform(cue: Cue) {
  skip if running

  match cue {
    :race(from) => await race(from)
    :refute(id, position, from) => await refute(id, position, from)
    :play_out => {
      while @subject is :refuting(id, line) and line.stubbornest() is some(from) {
        await refute(id, line.position, from)
        await sleep(400ms)
      }
    }
  }
}

fn interrupt() {
  perform.stop()
  theater.clear()
}

// The new progress is held back until the move has played out, so that the words don't run ahead of
// the picture.
fn race(from: Step) {
  before = @progress.position()
  next = after(:play(from))
  await theater.play_turn(before, from, next.dream.turn(next.here).reply)
  if next.position().winner() == :shadows { await theater.collapse(next.position()) }
  show(next)
  theater.clear()
}

fn refute(id: Int, position: Position, from: Step) {
  line = refutation.refute(position, from, edit @solver) else panic("only a losing move is refuted")
  await theater.play_turn(position, from, line.reply)
  @subject = :refuting(id, line)
  theater.clear()
}

fn after(deed: Deed) -> Progress {
  var next = @progress
  next.apply(deed, edit @solver)
  next
}

// Shows some progress, at the point where the player has something to do next.
fn show(take progress: Progress) {
  open_question = progress.found_step() else progress.suspects().first()
  @subject = match open_question {
    some(id) if progress.position().is_over() => :memory(id)
    else => :present
  }

  @progress = progress
}

// While guessing, only the attempt that was lost is open.
pub fn can_recall(id: Int) -> Bool { @phase != :guessing or @progress.path().has(id) }

pub fn recall(id: Int) {
  // A move of the race itself has to finish.
  if (@is_busy and @subject == :present) or not can_recall(id) { return }
  interrupt()
  @subject = :memory(id)
}

pub fn stop_recalling() {
  interrupt()
  show(@progress)
}

// Recalls an earlier or a later move of the latest attempt.
pub fn recall_neighbor(offset: Int) {
  :memory(id) = @subject else return
  path = @progress.path()
  index = path.find(id) else return
  if path.get(index + offset) is some(neighbor) { recall(neighbor) }
}

pub fn guess(id: Int) { @progress = after(:guess(id)) }

pub fn give_up() { show(after(:give_up)) }

// Goes back into the dream, to just before this move.
pub fn resume(id: Int) {
  interrupt()
  show(after(:resume(@progress.dream.turn(id).parent)))
}
