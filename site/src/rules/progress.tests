import ./nights

// On the first night, these moves lose, and the third of them is the missed step.
const losing: List<Deed> = [:play(4), :play(4), :play(3), :play(2), :play(2)]

fn after(deeds: [Deed]) -> Progress {
  var solver = Solver()
  var progress = Progress(nights.dream_for(1, edit solver))
  for deed in deeds {
    expect progress.allows(deed)
    progress.apply(deed, edit solver)
  }

  progress
}

test "nothing is told of a slip, even when the race has been lost" {
  expect after(losing[..3]).phase() == :dreaming and after(losing[..3]).told.is_empty()
  expect after(losing).phase() == :guessing and after(losing).told.is_empty()
  expect after(losing).suspects() == [1, 2, 3, 4, 5]
}

test "a wrong guess clears the moves on one side of it" {
  expect after(losing + [:guess(2)]).suspects() == [3, 4, 5]
  expect after(losing + [:guess(4)]).suspects() == [1, 2, 3]
  expect after(losing + [:guess(4), :guess(2)]).suspects() == [3]
}

test "the right guess ends the search, and so does giving up" {
  found = after(losing + [:guess(5), :guess(3)])
  expect found.phase() == :awake and found.found_step() == 3 and found.guesses == 2
  shown = after(losing + [:guess(5), :give_up])
  expect shown.phase() == :awake and shown.found_step() == 3 and shown.guesses == 0
}

test "a dream resumes at the missed step or before it, and only once that's found" {
  expect not after(losing + [:guess(2)]).can_resume(2)
  found = after(losing + [:guess(3)])
  expect List.filled_by(6, id => found.can_resume(id)) == [true, true, true, false, false, false]
}

test "a second attempt branches off, and only its new moves are suspects" {
  progress = after(losing + [:guess(3), :resume(2), :play(2), :play(1), :play(3), :play(2)])
  expect progress.path() == [1, 2, 6, 7, 8, 9] and progress.jolts() == 2
  expect progress.suspects() == [6, 7, 8, 9]
}

test "the same slip again needs no guessing" {
  progress = after(losing + [:guess(3), :resume(2)] + losing[2..])
  expect progress.phase() == :awake and progress.dream.moments.size == 6
}

test "a win shows that every move on the way held" {
  progress = after([:play(4), :play(4), :play(2), :play(3), :play(1), :play(1)])
  expect progress.phase() == :morning and progress.is_won() and progress.jolts() == 0
  expect progress.path().all(id => progress.told.get(id) == :held)
}

type EarlyNight = Int where 1 <= it <= 5

test "however one plays, each loss has one missed step to find and resume from" (
  night: EarlyNight,
  choices: [u8; 60],
) {
  var solver = Solver()
  var progress = Progress(nights.dream_for(night, edit solver))
  for choice in choices {
    moments = List.filled_by(progress.dream.moments.size, id => id)
    options: List<Deed> = match progress.phase() {
      :dreaming => progress.position().moves().map(from => Deed.play(from))
      :guessing => progress.suspects().map(id => Deed.guess(id))
      else => moments.filter(id => progress.can_resume(id)).map(id => Deed.resume(id))
    }

    progress.apply(options[Int(choice) % options.size], edit solver)

    missed = progress.path().filter(id => progress.dream.verdict(id) == :missed)
    if progress.phase() == :guessing {
      expect missed.size == 1 and progress.suspects().has(missed[0])
    } else if progress.phase() == :awake {
      expect missed.size == 1 and progress.found_step() == missed[0]
      expect progress.can_resume(progress.dream.turn(missed[0]).parent)
    }
  }
}
