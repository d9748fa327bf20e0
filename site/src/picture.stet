// What the canvases should show, given the state of the game.
import ./game
import ./paint/brush
import ./paint/forks { Fork }
import ./paint/layout { Layout }
import ./paint/route { Arrow }
import ./paint/scene { Scene }
import ./paint/sky
import ./reruns
import ./rules/dream { start }
import ./rules/stair { Step }
import ./saving
import ./theater

// The step that the pointer or the focus is on.
var pointed: Step? = none

pub fn point_at(step: Step?) { @pointed = step }

// A button that's removed or disabled never hears the pointer leave.
task forget_pointed {
  restart on game.is_busy, saving.night, reruns.dream

  @pointed = none
}

live shown_lesson = if game.is_night { game.night_lesson } else { game.dream_lesson }

pub live plan = Layout.of(game.progress.dream.position(start))

pub live scene = match theater.playing {
  some(frame) => Scene {
    layout: @plan,
    position: frame.position,
    motion: frame.motion,
    arrow: frame.arrow,
  }
  none => Scene {
    layout: @plan,
    position: game.position,
    choices: game.choices,
    warned: if game.subject == :present { game.progress.known_slips() } else { [] },
    arrow: arrow(),
    forks: lesson_forks(),
  }
}

pub live weather = match game.phase {
  _ if not game.is_night => sky.recurring
  :dreaming => sky.dream
  :guessing | :awake => sky.bedroom
  :morning => sky.morning
}

fn arrow() -> Arrow? {
  if @shown_lesson is not none { return none }
  if game.subject is :memory(id) {
    color = if game.progress.told.get(id) == :missed { brush.alarm } else { brush.candlelight }
    return Arrow { from: game.progress.dream.turn(id).move, color }
  }

  from = try @pointed
  if game.choices.has(from) { Arrow { from, color: brush.candlelight } } else { none }
}

fn lesson_forks() -> List<Fork> {
  lesson = @shown_lesson else return []
  lesson.lines.map(line => Fork {
    from: line.move,
    wins: line.winner == :sleepers,
    was_made: line.move == lesson.made,
  })
}
