// How the page puts positions and moves into words.
import ./rules/dream { Dream, Verdict }
import ./rules/lesson { Line }
import ./rules/progress { Progress }
import ./rules/recurring { Recurring }
import ./rules/stair { Position, Step, bed }

// The whole picture, for someone who can't see it.
pub fn describe(position: Position, top: Int) -> Text {
  var parts = List<Text>()
  for step in reverse 1..=top {
    tread = position.treads[step]
    parts.push(
      if tread == :gone {
        "Step {step} is gone."
      } else {
        "Step {step}, {tread.name}: {company(position, step)}."
      }
    )
  }

  parts.push("The bed: {company(position, bed)}.")
  parts.join(" ")
}

fn company(position: Position, step: Int) -> Text {
  var groups = List<Text>()
  sleepers = position.sleepers.count_on(step)
  shadows = position.shadows.count_on(step)
  if sleepers > 0 {
    groups.push(sleepers.with_noun("sleepwalker", "sleepwalkers"))
  }

  if shadows > 0 { groups.push(shadows.with_noun("shadow", "shadows")) }
  if groups.is_empty() { "empty" } else { groups.join(" and ") }
}

// Such as "from step 4 to the bed".
pub fn move(position: Position, from: Step) -> Text {
  to = position.destination(from)
  if to == bed { "from step {from} to the bed" } else { "from step {from} to step {to}" }
}

// Such as "A shadow goes from step 3 to step 2, and step 3 vanishes."
pub fn tell(position: Position, from: Step) -> Text {
  who = if position.turn == :sleepers { "You go" } else { "A shadow goes" }
  ending = if position.vanishes_behind(from) { ", and step {from} vanishes" } else { "" }
  "{who} {move(position, from)}{ending}."
}

// The player's move, and the shadows' answer if there was one.
pub fn tell_turn(position: Position, from: Step, reply: Step?) -> Text {
  answer = reply else return tell(position, from)
  "{tell(position, from)} {tell(position.after(from), answer)}"
}

// Such as "4 → 2" or "4 → bed".
pub fn brief(position: Position, from: Step) -> Text {
  to = position.destination(from)
  if to == bed { "{from} → bed" } else { "{from} → {to}" }
}

// Such as "2 → 1: you're home in 4 moves".
pub fn line(position: Position, taught: Line) -> Text {
  who = if taught.winner == :sleepers { "you're" } else { "shadows" }
  "{brief(position, taught.move)}: {who} home in {taught.moves.with_noun("move", "moves")}"
}

pub table verdict(told: Verdict) -> Str {
  :held     => "still winnable"
  :missed   => "the missed step"
  :too_late => "already lost"
}

// Names a move for a button, with all that the player has been told of it.
pub fn name_move(progress: Progress, id: Int, number: Int) -> Text {
  dream = progress.dream
  name = "Move {number}, {move(dream.before(id), dream.turn(id).move)}"
  if progress.told.get(id) is some(told) { "{name}: {verdict(told)}" } else { name }
}

// Such as "Night 2, move 4 (2)".
pub fn name_dream(dream: Recurring) -> Text {
  name = "Night {dream.night}, move {dream.first_move()}"
  if dream.rank == 1 { name } else { "{name} ({dream.rank})" }
}

pub fn place_in(dream: Recurring, number: Int) -> Text {
  "Recurring dream · night {dream.night}, move {number}"
}

// The turn that led to a moment.
pub fn recount(dream: Dream, id: Int) -> Text {
  tell_turn(dream.before(id), dream.turn(id).move, dream.turn(id).reply)
}

// What a move changed for the figures that didn't move. These are facts to think about, and the
// solver has no opinion on which of them mattered.
pub fn side_effects(position: Position, from: Step) -> List<Text> {
  var notes = List<Text>()
  to = position.destination(from)
  if to != bed and position.shadows.count_on(to) > 0 {
    notes.push("It landed beside a shadow, and gave it company.")
  }

  if position.vanishes_behind(from) and position.shadows.last > from {
    notes.push("It took step {from} out of a shadow's way.")
  }

  if position.sleepers.count_on(from) > 1 {
    notes.push("It left another sleepwalker with less company.")
  }

  notes
}
