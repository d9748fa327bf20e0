// Where each night's dream begins. The first twelve were chosen by hand, and the rest are made up
// from the night's number, so that they're the same for everyone.
import random
import ./dream { Dream }
import ./sketch
import ./solver { Solver }
import ./stair { Position, Step, Tread, Trio, bed, top_step }

pub type Night = Int where it >= 1

data Chosen { title: Text, sketch: Text }

const chosen: List<Chosen> = [
  Chosen { title: "The Short Way Down", sketch: "=wwss ~w =s ~" },
  Chosen { title: "Company on the Stairs", sketch: "=s =w ~ww ~ss =" },
  Chosen { title: "Someone Behind You", sketch: "=s ~wws =w ~s ~" },
  Chosen { title: "The Thinning Floor", sketch: "=ws =wwss ~ ~ ~" },
  Chosen { title: "A Cold Banister", sketch: "=s ~w ~ ~wws =s =" },
  Chosen { title: "The Crowded Landing", sketch: "=wwss = = ~ws = ~" },
  Chosen { title: "One More Than You Counted", sketch: "=wwss ~w ~s ~ =" },
  Chosen { title: "Fog in the Hall", sketch: "=s ~w =w ~ws ~s ~" },
  Chosen { title: "The House Grows Taller", sketch: "=s = ~w ~ww ~ss = =" },
  Chosen { title: "In Step", sketch: "=s ~w ~ws ~ws = = ~" },
  Chosen { title: "Almost Morning", sketch: "=s ~wws =w =s ~ = ~" },
  Chosen { title: "The Step That Wasn't There", sketch: "=ws ~s ~w =w ~s = ~" },
]

pub const chosen_count = chosen.size

pub fn title(night: Night) -> Str { chosen.get(night - 1)?.title else "A Stray Dream" }

pub fn after(night: Night) -> Night? { Night(try night.checked_add(1)) }

pub fn dream_for(night: Night, edit solver: Solver) -> Dream {
  choice = chosen.get(night - 1) else return stray_dream(night, edit solver)
  position = sketch.read(choice.sketch) else panic("a chosen sketch can be read")
  dream.begin(position, edit solver) else panic("a chosen dream can be won")
}

const stray_height = 6

// A dream that random moves win more often than one time in this many is too easy.
const least_odds = 8

fn stray_dream(night: Night, edit solver: Solver) -> Dream {
  var rng = random.new(night)
  loop {
    position = scatter(edit rng)
    found = dream.begin(position, edit solver) else continue
    if found.odds >= least_odds and beats_haste(position, edit solver) { return found }
  }
}

// Saved maps depend on these draws. Stet promises that `float` and `below` give the same numbers in
// every release, and doesn't promise that of `chance` or `between`.
fn scatter(edit rng: random.Rng) -> Position {
  var treads = [Tread.gone; top_step + 1]
  for step in bed..=stray_height {
    treads[step] = if bed < step < stray_height and rng.float() < 0.5 { :mist } else { :stone }
  }

  stair.set_up(scatter_trio(edit rng), scatter_trio(edit rng), treads, :sleepers)
    else panic("every step that's used is there")
}

fn scatter_trio(edit rng: random.Rng) -> Trio {
  steps = List.filled_by(3, _ => Step(2 + rng.below(stray_height - 1)))
  Trio.of(steps[0], steps[1], steps[2])
}

// Whether a player who always takes the longest move loses.
fn beats_haste(start: Position, edit solver: Solver) -> Bool {
  var position = start
  while position.moves().max_by(from => position.crowd(from)) is some(longest) {
    move = if position.turn == :sleepers { longest } else { solver.best_move(position) }
    position = position.after(move)
  }

  position.winner() == :shadows
}
