// One race of a recurring dream. It has a tree of its own, so it can't touch its night's map, and
// knows nothing of what the player was told there.
import ./dream { can_win, start }
import ./progress { Deed, Progress }
import ./recurring { Recurring }
import ./solver { Solver }

pub type Rerun { pub readonly of: Recurring, pub readonly progress: Progress }
  claim @progress.dream.position(start) == @of.position

pub fn Rerun.new(take of: Recurring, edit solver: Solver) -> Rerun {
  claim result.of == of
  claim result.progress.position() == of.position and can_win(result.progress.position())
  claim result.progress.phase() == :dreaming and result.progress.told.is_empty()

  tree = dream.begin(of.position, edit solver) else panic("a recurring dream can be won")
  Rerun { of, progress: Progress(tree) }
}

// Does the deed as a night would, except that there's no resuming.
pub fn Rerun.apply(edit self, deed: Deed, edit solver: Solver) {
  require deed is not :resume(_)
  claim @of == old @of

  // Nothing is told for as long as the race goes on.
  claim @progress.position().is_over() or identical(@progress.told, old @progress.told)

  @progress.apply(deed, edit solver)
}
