// The page's state, and all that the player can do to it.
import ./reruns
import ./rules/lesson { Lesson }
import ./rules/nights { Night }
import ./rules/progress { Deed, Progress }
import ./rules/recurring { Recurring }
import ./rules/refutation { Refutation }
import ./rules/solver { Solver }
import ./rules/stair { Step }
import ./saving
import ./sound
import ./surveys
import ./theater

// What the stair and the story are showing: the race as it stands, one of the moves so far, or the
// refutation of a missed step. Moves that are tried in a refutation aren't kept.
pub type Subject = present | memory(id: Int) | refuting(id: Int, line: Refutation)

// The move that's being looked at.
pub fn Subject.move(self) -> Int? {
  match self {
    :present => none
    :memory(id) | :refuting(id, _) => id
  }
}

live other_tabs = saving.diary_watch(on.change: catch_up())

var solver = Solver()

// Whether it's the open night that's on show, and not a recurring dream.
pub live is_night = reruns.dream is none

// The night or the recurring dream that's on show, but for a move that's still playing out.
pub var progress = saving.night_progress
pub var subject = first_subject(@progress)

pub live is_busy = perform.running
pub live phase = @progress.phase()

pub live position = match @subject {
  :present => @progress.position()
  :memory(id) => @progress.dream.before(id)
  :refuting(_, line) => line.position
}

// A recurring dream's lesson takes the place of the memory of its move.
pub live dream_lesson: Lesson? = if reruns.earned is some(it) and @subject == :memory(it.id) {
  it
} else {
  none
}

// The night's move that's being looked back at, until its refutation sets the figures moving.
live recalled: Int? = if @is_night and not @is_busy and @subject is :memory(id) { id } else { none }

pub live night_lesson: Lesson? = lesson_of_memory(@progress, try @recalled)

// Whether it has a lesson that's kept back for the sake of the race in hand.
pub live is_lesson_waiting =
  @recalled is some(id) and lesson.is_earned(@progress, id) and @night_lesson is none

// A live value can't change the page's solver, so this has one of its own.
fn lesson_of_memory(shown: Progress, id: Int) -> Lesson? {
  var fresh = Solver()
  lesson.of_memory(shown, id, edit fresh)
}

pub live choices: List<Step> = if @is_busy or @subject is :memory(_) {
  []
} else {
  @position.moves()
}

// The number of the move that led to a moment. A recurring dream keeps its night's numbers.
pub fn move_number(id: Int) -> Int {
  (reruns.dream?.route.size else 0) + @progress.dream.path(id).size
}

// Moves a sleepwalker, in the race or in a refutation, whichever is showing.
pub fn move(from: Step) {
  if not @choices.has(from) { return }
  match @subject {
    :refuting(id, line) => perform(:refute(id, line.after(from, edit @solver)))
    else => perform(:race(from))
  }
}

pub fn show_refutation(id: Int) {
  line = refutation.of_missed_step(@progress, id, edit @solver) else return
  interrupt()
  perform(:refute(id, line))
}

pub fn play_out() { perform(:play_out) }

// All that takes time on the stair goes through one action, so that no two things overlap.
type Cue = race(from: Step) | refute(id: Int, line: Refutation) | play_out

action perform(cue: Cue) {
  skip if running

  show_stair()
  match cue {
    :race(from) => await race(from)
    :refute(id, line) => await refute(id, line)
    :play_out => {
      while @subject is :refuting(id, line) and line.stubbornest() is some(from) {
        await refute(id, line.after(from, edit @solver))
        await sleep(400ms)
      }
    }
  }
}

fn interrupt() {
  perform.stop()
  theater.clear()
}

// The new progress is held back until the move has played out, so that the words don't run ahead of
// the picture.
fn race(from: Step) {
  before = @progress.position()
  next = record(:play(from)) else return
  await theater.play_turn(before, from, next.dream.turn(next.here).reply)
  match next.position().winner() {
    some(:shadows) => await theater.collapse(next.position())
    some(:sleepers) => {
      sound.sunrise()

      // The lesson is about to take them out of bed again.
      if not @is_night { await sleep(700ms) }
    }
    none => {}
  }

  show(next)
  theater.clear()
}

fn refute(id: Int, line: Refutation) {
  await theater.play_turn(line.before, line.move, line.reply)
  @subject = :refuting(id, line)
  theater.clear()
}

// Saves a deed, and returns the progress that it makes. If another tab got there first, this shows
// that tab's deeds instead, and gives none.
fn record(deed: Deed) -> Progress? {
  if not @progress.allows(deed) { panic("the page offers only deeds that are allowed") }
  if not @is_night { return record_in_rerun(deed) }
  var next = @progress
  next.apply(deed, edit @solver)
  if saving.record(next) { return next }
  show_night()
  none
}

fn record_in_rerun(deed: Deed) -> Progress {
  next = reruns.apply(deed, edit @solver)
  if deed is :play(_) and next.position().winner() is some(winner) {
    reruns.finish(winner == :sleepers)
  }

  next
}

pub fn open_night(chosen: Night) {
  interrupt()
  show_stair()
  reruns.leave()
  if chosen != saving.night { @solver = Solver() }
  saving.open_night(chosen)
  show_night()
}

pub fn open_dream(chosen: Recurring) {
  catch_up()
  if not surveys.can_dream(chosen) { return }
  interrupt()
  show_stair()
  @solver = Solver()
  show(reruns.begin(chosen, edit @solver))
}

pub fn back_to_night() {
  interrupt()
  show_stair()
  reruns.leave()
  show_night()
}

// Follows another tab. A recurring dream isn't disturbed, and its night is shown afterward.
fn catch_up() {
  if saving.catch_up() and @is_night {
    interrupt()
    show_night()
  }
}

fn show_night() {
  theater.clear()
  show(saving.night_progress)
}

fn show(take next: Progress) {
  @subject = first_subject(next)
  @progress = next
}

// Where the player has something to do next.
fn first_subject(progress: Progress) -> Subject {
  if reruns.earned is some(it) { return :memory(it.id) }
  if progress.position().winner() != :shadows { return :present }
  :memory(progress.found_step() else progress.suspects()[0])
}

// While guessing, only the attempt that was lost is open.
pub fn can_recall(id: Int) -> Bool { @phase != :guessing or @progress.path().has(id) }

pub fn recall(id: Int) {
  // A move of the race itself has to finish.
  if (@is_busy and @subject == :present) or not can_recall(id) { return }
  interrupt()
  @subject = :memory(id)
}

pub fn stop_recalling() {
  interrupt()
  show(@progress)
}

// Recalls an earlier or a later move of the latest attempt.
pub fn recall_neighbor(offset: Int) {
  :memory(id) = @subject else return
  path = @progress.path()
  index = path.find(id) else return
  if path.get(index + offset) is some(neighbor) { recall(neighbor) }
}

// The guessed move stays on show, whether or not it was the one.
pub fn guess(id: Int) { @progress = record(:guess(id)) else return }

pub fn give_up() { show(record(:give_up) else return) }

// Goes back into the dream, to just before this move.
pub fn resume(id: Int) {
  interrupt()
  show_stair()
  show(record(:resume(@progress.dream.turn(id).parent)) else return)
}

// On a phone, the stair may have been scrolled away to reach a button.
pub fn show_stair() { Window.scroll_into_view("stair") }
