// Plays moves out in the theater, and only then puts their result on show, so that the words don't
// run ahead of the picture.
import ./rules/progress { Progress }
import ./rules/refutation { Refutation }
import ./showing
import ./sound
import ./theater

// The race's latest move, one turn of a refutation, or all the turns that a refutation has left.
pub type Cue =
  | race(next: Progress)
  | refute(id: Int, line: Refutation)
  | play_out(id: Int, lines: List<Refutation>)

pub live is_busy = perform.running

// All that takes time on the stair goes through one action, so that no two things overlap.
pub action perform(cue: Cue) {
  skip if running

  show_stair()
  match cue {
    :race(next) => await race(next)
    :refute(id, line) => await refute(id, line)
    :play_out(id, lines) => for line in lines {
      await refute(id, line)
      await sleep(400ms)
    }
  }
}

pub fn interrupt() {
  perform.stop()
  theater.clear()
}

fn race(next: Progress) {
  turn = next.dream.turn(next.here)
  await theater.play_turn(next.dream.before(next.here), turn.move, turn.reply)
  match next.position().winner() {
    some(:shadows) => await theater.collapse(next.position())
    some(:sleepers) => {
      sound.sunrise()

      // The lesson is about to take them out of bed again.
      if not showing.is_night { await sleep(700ms) }
    }
    none => {}
  }

  showing.show(next)
  theater.clear()
}

fn refute(id: Int, line: Refutation) {
  await theater.play_turn(line.before, line.move, line.reply)
  showing.look_at(:refuting(id, line))
  theater.clear()
}

// On a phone, the stair may have been scrolled away to reach a button.
pub fn show_stair() { Window.scroll_into_view("stair") }
