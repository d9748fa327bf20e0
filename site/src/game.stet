// All that the player can do.
import ./playback { interrupt, show_stair }
import ./reruns
import ./rules/nights { Night }
import ./rules/progress { Deed, Progress }
import ./rules/recurring { Recurring }
import ./rules/refutation { Refutation }
import ./rules/solver { Solver }
import ./rules/stair { Step }
import ./saving
import ./showing { look_at, show }
import ./surveys

live other_tabs = saving.diary_watch(on.change: catch_up())

var solver = Solver()

pub live choices: List<Step> = if playback.is_busy or showing.subject is :memory(_) {
  []
} else {
  showing.position.moves()
}

// Moves a sleepwalker, in the race or in a refutation, whichever is showing.
pub fn move(from: Step) {
  if not @choices.has(from) { return }
  if showing.subject is :refuting(id, line) {
    playback.perform(:refute(id, line.after(from, edit @solver)))
  } else if record(:play(from)) is some(next) {
    playback.perform(:race(next))
  } else {
    // The stair has another tab's moves in place of this one.
    show_stair()
  }
}

// The guessed move stays on show, whether or not it was the one.
pub fn guess(id: Int) { showing.show_in_place(record(:guess(id)) else return) }

pub fn give_up() { show(record(:give_up) else return) }

// Goes back into the dream, to just before this move.
pub fn resume(id: Int) {
  interrupt()
  show_stair()
  show(record(:resume(showing.progress.dream.turn(id).parent)) else return)
}

// Does a deed, and returns the progress that it makes. If another tab got there first, this shows
// that tab's deeds instead, and gives none.
fn record(deed: Deed) -> Progress? {
  if not showing.progress.allows(deed) { panic("the page offers only deeds that are allowed") }
  if not showing.is_night { return record_in_rerun(deed) }
  var next = showing.progress
  next.apply(deed, edit @solver)
  if saving.record(next) { return next }
  show(saving.night_progress)
  none
}

fn record_in_rerun(deed: Deed) -> Progress {
  next = reruns.apply(deed, edit @solver)
  if deed is :play(_) and next.position().winner() is some(winner) {
    reruns.finish(winner == :sleepers)
  }

  next
}

// While guessing, only the attempt that was lost is open.
pub fn can_recall(id: Int) -> Bool {
  showing.phase != :guessing or showing.progress.path().has(id)
}

pub fn recall(id: Int) {
  // A move of the race itself has to finish.
  if (playback.is_busy and showing.subject == :present) or not can_recall(id) { return }
  interrupt()
  look_at(:memory(id))
}

// Recalls an earlier or a later move of the latest attempt.
pub fn recall_neighbor(offset: Int) {
  :memory(id) = showing.subject else return
  path = showing.progress.path()
  index = path.find(id) else return
  if path.get(index + offset) is some(neighbor) { recall(neighbor) }
}

pub fn stop_recalling() {
  interrupt()
  show(showing.progress)
}

pub fn show_refutation(id: Int) {
  line = refutation.of_missed_step(showing.progress, id, edit @solver) else return
  interrupt()
  playback.perform(:refute(id, line))
}

// Plays the refutation to its end, by the tries that hold out longest.
pub fn play_out() {
  :refuting(id, first) = showing.subject else return
  var line = first, rest = List<Refutation>()
  while line.stubbornest() is some(from) {
    line = line.after(from, edit @solver)
    rest.push(line)
  }

  playback.perform(:play_out(id, rest))
}

pub fn open_night(chosen: Night) {
  if chosen != saving.night { @solver = Solver() }
  saving.open_night(chosen)
  back_to_night()
}

pub fn open_dream(chosen: Recurring) {
  catch_up()
  if not surveys.can_dream(chosen) { return }
  interrupt()
  show_stair()
  @solver = Solver()
  show(reruns.begin(chosen, edit @solver))
}

pub fn back_to_night() {
  interrupt()
  show_stair()
  reruns.leave()
  show(saving.night_progress)
}

// Follows another tab. A recurring dream isn't disturbed, and its night is shown afterward.
fn catch_up() {
  if saving.catch_up() and showing.is_night {
    interrupt()
    show(saving.night_progress)
  }
}
