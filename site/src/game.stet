// The page's state.
import ./paint/layout { Layout }
import ./paint/scene { Scene }
import ./rules/dream { start }
import ./rules/nights { Night }
import ./rules/progress { Progress }
import ./rules/solver { Solver }

pub var night: Night = 1
pub var progress = first_progress()

pub live scene = Scene {
  layout: Layout.of(@progress.dream.position(start)),
  position: @progress.position(),
}

fn first_progress() -> Progress {
  var solver = Solver()
  Progress(nights.dream_for(1, edit solver))
}
