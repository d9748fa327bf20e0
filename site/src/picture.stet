// What the canvases should show, given the state of the game.
import ./game
import ./lessons
import ./paint/brush
import ./paint/forks { Fork }
import ./paint/layout { Layout }
import ./paint/route { Arrow }
import ./paint/scene { Scene }
import ./paint/sky
import ./playback
import ./reruns
import ./rules/dream { start }
import ./rules/stair { Step }
import ./saving
import ./showing
import ./theater

// The step that the pointer or the focus is on.
var pointed: Step? = none

pub fn point_at(step: Step?) { @pointed = step }

// A button that's removed or disabled never hears the pointer leave.
task forget_pointed {
  restart on playback.is_busy, saving.night, reruns.dream

  @pointed = none
}

pub live plan = Layout.of(showing.progress.dream.position(start))

pub live scene = match theater.playing {
  some(frame) => Scene {
    layout: @plan,
    position: frame.position,
    motion: frame.motion,
    arrow: frame.arrow,
  }
  none => Scene {
    layout: @plan,
    position: showing.position,
    choices: game.choices,
    warned: if showing.subject == :present { showing.progress.known_slips() } else { [] },
    arrow: arrow(),
    forks: lesson_forks(),
  }
}

pub live weather = match showing.phase {
  _ if not showing.is_night => sky.recurring
  :dreaming => sky.dream
  :guessing | :awake => sky.bedroom
  :morning => sky.morning
}

fn arrow() -> Arrow? {
  if lessons.current is not none { return none }
  if showing.subject is :memory(id) {
    color = if showing.progress.told.get(id) == :missed { brush.alarm } else { brush.candlelight }
    return Arrow { from: showing.progress.dream.turn(id).move, color }
  }

  from = try @pointed
  if game.choices.has(from) { Arrow { from, color: brush.candlelight } } else { none }
}

fn lesson_forks() -> List<Fork> {
  lesson = lessons.current else return []
  lesson.lines.map(line => Fork {
    from: line.move,
    wins: line.winner == :sleepers,
    was_made: line.move == lesson.made,
  })
}
