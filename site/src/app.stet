import widgets/toasts
import ./calendar { Calendar }
import ./dream_list { DreamList }
import ./game
import ./map { DreamMap }
import ./rules/diary
import ./rules/dream { Dream }
import ./rules/lesson
import ./rules/progress { Progress }
import ./rules/refutation { Refutation }
import ./rules/rerun { Rerun }
import ./rules/solver { Solver }
import ./rules/stair { Step }
import ./showing
import ./sound { BrowserSpeaker, Speaker }
import ./stage { Backdrop, Stage }
import ./story { Story }
import ./theater

with Speaker = BrowserSpeaker {}

// The page keeps quiet because it doesn't know. Whatever a view, a drawing or a sound calls, at any
// depth, it reaches the solver and the verdicts only by starting a dream, doing a deed, refuting a
// missed step that's been found, or asking for a lesson, which never judges a race that's
// unsettled.
claim never uses Solver.outcome except [
  diary.replay,
  Rerun.new,
  Progress.apply,
  refutation.of_missed_step,
  Refutation.after,
  lesson.of,
  lesson.of_memory,
]

claim never uses Dream.verdict except [Progress.apply]

// Nor may it try deeds out on the side, to see what it would be told.
claim never uses Progress.apply except [game.record, diary.replay]

view Page() {
  <main class="dark" class.jolted={theater.jolt.running} on.keydown={press(event)}>
    <Backdrop/>
    <header>
      <h1>"The Step That Woke You"</h1>
      <div class="row"><Calendar/><sound.Switch/></div>
      <DreamList/>
    </header>
    <Stage/>
    <div class="side-panels">
      <Story/>
      if showing.is_night { <DreamMap/> }
    </div>
    <toasts.ToastList/>
  </main>
}

// A step's number moves from that step, and the arrows look back through the moves.
fn press(event: KeyEvent) {
  if event.ctrl or event.meta or event.alt { return }
  match event.key {
    "ArrowLeft" => game.recall_neighbor(-1)
    "ArrowRight" => game.recall_neighbor(1)
    else => {
      number = event.key.to_int() else return
      if not event.repeat and Step.of(number) is some(from) { game.move(from) }
    }
  }
}
