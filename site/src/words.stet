// How the page puts positions and moves into words.
import ./rules/stair { Position, bed }

// The whole picture, for someone who can't see it.
pub fn describe(position: Position, top: Int) -> Text {
  var parts = List<Text>()
  for step in reverse 1..=top {
    tread = position.treads[step]
    parts.push(
      if tread == :gone {
        "Step {step} is gone."
      } else {
        "Step {step}, {tread.name}: {company(position, step)}."
      }
    )
  }

  parts.push("The bed: {company(position, bed)}.")
  parts.join(" ")
}

fn company(position: Position, step: Int) -> Text {
  var groups = List<Text>()
  sleepers = position.sleepers.count_on(step)
  shadows = position.shadows.count_on(step)
  if sleepers > 0 {
    groups.push(sleepers.with_noun("sleepwalker", "sleepwalkers"))
  }

  if shadows > 0 { groups.push(shadows.with_noun("shadow", "shadows")) }
  if groups.is_empty() { "empty" } else { groups.join(" and ") }
}
