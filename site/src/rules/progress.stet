// The player's way through one dream: where they are, and what the page has told them so far.
import json { Json }
import ./dream { Dream, Verdict, can_win, keeps_branches, start }
import ./solver { Solver }
import ./stair { Position, Step }

pub type Phase = dreaming | guessing | awake | morning

pub type Progress {
  pub readonly dream: Dream,
  pub readonly here: Int,
  // The page shows a verdict only if it's in here.
  pub readonly told: Map<Int, Verdict>,
  // How many guesses the player has made since the last jolt.
  pub readonly guesses: Int,
  // All that the player has done to get this far.
  pub readonly deeds: List<Deed>,
}
  claim @dream.has(@here)
  // All that the player is told is true. So a move is called the missed step only if it changes the
  // result with best play.
  claim every id, verdict in @told {
    id != start and @dream.has(id) and @dream.is_true(id, verdict)
  }
  // Whoever is told that the race could be won before a move knows that of the way there too.
  claim every id, verdict in @told {
    verdict == :too_late or @dream.turn(id).parent == start or @told.has(@dream.turn(id).parent)
  }
  // Nothing changes or removes an earlier branch, or takes back what's been told.
  claim every method { keeps_branches((old self).dream, @dream) }
  claim every method {
    every id, verdict in (old self).told { @told.get(id) == verdict }
  }

pub fn Progress.new(take dream: Dream) -> Progress {
  Progress { dream, here: start, told: Map(), guesses: 0, deeds: [] }
}

pub fn Progress.position(self) -> Position { @dream.position(@here) }

pub fn Progress.path(self) -> List<Int> { @dream.path(@here) }

// The missed step of this attempt, once the player has found it.
pub fn Progress.found_step(self) -> Int? {
  claim if result is some(id) { @told.get(id) == :missed }
  claim result
    == (if @dream.missed_step(@here) is some(id) and @told.has(id) { some(id) } else { none })

  @path().first_where(id => @told.get(id) == :missed)
}

pub fn Progress.phase(self) -> Phase {
  // The dream goes on just until the race is over, and only a win brings the morning.
  claim (result == :dreaming) == not @position().is_over()
  claim (result == :morning) == (@position().is_over() and can_win(@position()))

  match @position().winner() {
    none => :dreaming
    some(:sleepers) => :morning
    some(:shadows) => if @found_step() is none { :guessing } else { :awake }
  }
}

// The moves that could still be the missed step, for all that the player has been told.
pub fn Progress.suspects(self) -> List<Int> {
  claim every id in result { id != start and @dream.has(id) }

  // While a guess is owed, the missed step is among them.
  claim @phase() != :guessing or any id in result { @dream.is_true(id, :missed) }

  if @phase() != :guessing { return [] }
  @path().filter(id => not @told.has(id))
}

// The moves from here that the player has already found to be missed steps.
pub fn Progress.known_slips(self) -> List<Step> {
  @position()
    .moves()
    .filter(from => @dream.child(@here, from) is some(id) and @told.get(id) == :missed)
}

fn Progress.play(edit self, move: Step, edit solver: Solver) {
  require @position().can_move(move)
  claim @here != start and @dream.turn(@here).parent == old @here
  claim @dream.turn(@here).move == move

  // The page keeps quiet about a slip for as long as the race goes on.
  claim @position().is_over() or identical(@told, old @told)
  claim @phase() != :guessing or identical(@told, old @told)
  claim every id, verdict in @told { verdict != :missed or (old @told).has(id) }

  @here = @dream.grow(@here, move, edit solver)
  @guesses = 0
  if @phase() is :morning | :awake { @tell(@path()) }
}

fn Progress.guess(edit self, id: Int) {
  require @suspects().has(id)
  claim identical(@dream, old @dream) and @here == old @here
  claim @told.has(id)
  claim if @dream.is_true(id, :missed) { @found_step() == id }
  claim every other, verdict in @told {
    verdict != :missed or (old @told).has(other) or other == id
  }

  claim every other, _ in @told {
    (old @told).has(other) or follows_from(@dream, @here, id, other)
  }

  cleared = cleared_by(@dream, @here, id)
  @guesses += 1
  @tell(cleared)
}

// A wrong guess still narrows the search, since it clears every move on one side of it.
fn cleared_by(dream: Dream, here: Int, guess: Int) -> List<Int> {
  proved require dream.has(here) and dream.path(here).has(guess)
  claim result.has(guess) and can_tell(dream, result)
  claim every id in result { id == guess or not dream.is_true(id, :missed) }
  claim if dream.is_true(guess, :missed) { dream.missed_step(here) == guess }
  claim every id in result { follows_from(dream, here, guess, id) }

  path = dream.path(here)
  spec missed = dream.missed_step(here)
  prove every id in path { dream.is_true(id, :missed) == (missed == id) }
  prove dream.is_true(guess, :held) == (missed is not some(slip) or guess < slip)
  prove dream.is_true(guess, :too_late) == (missed is some(slip) and guess > slip)
  match dream.verdict(guess) {
    :held => path.filter(id => id <= guess)
    :missed => path
    :too_late => path.filter(id => id >= guess)
  }
}

// Whether a player who's told what their guess was worth can tell what this move was worth too.
spec fn follows_from(dream: Dream, here: Int, guess: Int, id: Int) -> Bool {
  dream.path(here).has(id)
    and (id <= guess or not dream.is_true(guess, :held))
    and (id >= guess or not dream.is_true(guess, :too_late))
}

// Whether these are all moves, and each that could still have won comes with the way to it.
spec fn can_tell(dream: Dream, ids: [Int]) -> Bool {
  every id in ids {
    id != start
      and dream.has(id)
      and (dream.is_true(id, :too_late)
        or dream.turn(id).parent == start
        or ids.has(dream.turn(id).parent))
  }
}

fn Progress.give_up(edit self) {
  require @phase() == :guessing
  claim identical(@dream, old @dream) and @here == old @here
  claim @found_step() is not none

  @guesses = 0
  @tell(@path())
}

fn Progress.tell(edit self, ids: [Int]) {
  require ids.all(id => id != start and @dream.has(id))
  proved require can_tell(@dream, ids)
  claim every id in ids { @told.has(id) }
  claim every id, _ in @told { ids.has(id) or (old @told).has(id) }
  claim identical(self, Progress { ..old self, told: @told })

  for id in ids { @told[id] = @dream.verdict(id) }
}

// A dream resumes only where the player already knows that it can be won. Offering more would
// either start them from a lost race, or give a slip away.
pub fn Progress.can_resume(self, id: Int) -> Bool {
  claim if result { @dream.has(id) and can_win(@dream.position(id)) }

  @phase() != :guessing
    and (id == start or @told.get(id) == :held)
    and not @dream.position(id).is_over()
}

// Unless a guess is owed, the dream resumes just before any missed step that's been found.
pub proof fn resumes_at_missed_step(progress: Progress, id: Int) {
  require progress.told.get(id) == :missed and progress.phase() != :guessing
  claim progress.can_resume(progress.dream.turn(id).parent)

  parent = progress.dream.turn(id).parent
  prove can_win(progress.dream.position(parent))
  prove parent == start or progress.told.get(parent) == :held
}

fn Progress.resume(edit self, id: Int) {
  require @can_resume(id)
  claim @position() == (old @dream).position(id) and can_win(@position())
  claim identical(self, Progress { ..old self, here: id })

  @here = id
}

// How many different ways the player has lost this dream.
pub fn Progress.jolts(self) -> Int {
  @dream.moments.count(moment => moment.position.winner() == :shadows)
}

pub fn Progress.is_won(self) -> Bool {
  @dream.moments.any(moment => moment.position.winner() == :sleepers)
}

// All that a player can do in a dream. A saved dream is a list of these.
pub type Deed = play(Int) | guess(Int) | give_up | resume(Int)
pub Deed is Json

pub fn Progress.allows(self, deed: Deed) -> Bool {
  match deed {
    :play(move) => @position().can_move(move)
    :guess(id) => @suspects().has(id)
    :give_up => @phase() == :guessing
    :resume(id) => @can_resume(id)
  }
}

// Does the deed if it's allowed, and otherwise nothing.
pub fn Progress.apply(edit self, deed: Deed, edit solver: Solver) {
  claim if deed is :play(_) and not @position().is_over() { identical(@told, old @told) }
  claim (old self).allows(deed) or identical(self, old self)
  claim if (old self).allows(deed) { @deeds == old @deeds + [deed] }
  claim if deed is :resume(id) and (old self).can_resume(id) {
    @position() == (old @dream).position(id)
  }

  // A legal move is played, from where the player was.
  claim if deed is :play(move) and (old self).position().can_move(move) {
    @here != start and @dream.turn(@here).parent == old @here and @dream.turn(@here).move == move
  }

  // A loss tells nothing while its missed step is still to be found.
  claim if deed is :play(_) and @phase() == :guessing { identical(@told, old @told) }

  // A missed step is given away only by guessing that very move, or by giving up.
  claim every id, verdict in @told {
    verdict != :missed or (old @told).has(id) or deed == :guess(id) or deed == :give_up
  }

  // Nor is it given away by ruling the others out, or by resuming.
  claim if deed is :guess(guess) {
    every id, _ in @told {
      (old @told).has(id) or follows_from(@dream, @here, guess, id)
    }
  }

  claim if deed is :resume(_) { identical(@told, old @told) }

  // The right guess ends the search, and so does giving up.
  claim if deed is :guess(id) and (old self).suspects().has(id) and @dream.is_true(id, :missed) {
    @phase() == :awake and @found_step() == id
  }

  claim if deed == :give_up and (old self).phase() == :guessing { @phase() == :awake }

  if not @allows(deed) { return }
  match deed {
    :play(move) => @play(Step(move), edit solver)
    :guess(id) => @guess(id)
    :give_up => @give_up()
    :resume(id) => @resume(id)
  }

  @deeds.push(deed)
}
