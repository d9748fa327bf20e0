import ./calendar { Calendar }
import ./game
import ./map { DreamMap }
import ./rules/stair { Step }
import ./sound
import ./stage { Backdrop, Stage }
import ./story { Story }
import ./theater

view Page() {
  <main class="dark" class.jolted={theater.jolt.running} on.keydown={press(event)}>
    <Backdrop/>
    <header>
      <h1>"The Step That Woke You"</h1>
      <div class="row"><Calendar/><sound.Switch/></div>
    </header>
    <Stage/>
    <div class="side-panels"><Story/><DreamMap/></div>
  </main>
}

// A step's number moves from that step, and the arrows look back through the moves.
fn press(event: KeyEvent) {
  if event.ctrl or event.meta or event.alt { return }
  match event.key {
    "ArrowLeft" => game.recall_neighbor(-1)
    "ArrowRight" => game.recall_neighbor(1)
    else => {
      number = event.key.to_int() else return
      if not event.repeat and Step.of(number) is some(from) { game.move(from) }
    }
  }
}
