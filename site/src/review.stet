// The story's cards for looking back: guessing the missed step, and recalling any move.
import ./game
import ./rules/progress { Progress }
import ./words

pub view Guessing(id: Int) {
  live progress = game.progress

  <p class="eyebrow">"You jolt awake"</p>
  <h2>"Which step woke you?"</h2>
  <p class="aside">"The race was yours until one move threw it away. Look back through them."</p>
  <Moves chosen={id}/>
  <p class="reading">
    match @progress.told.get(id) {
      some(:held) => <b class="held">
        "Not this one. You could still win after it, so look later."
      </b>
      some(_) => <b class="too_late">"Not this one. The race was already lost, so look earlier."</b>
      none => "{words.recount(@progress.dream, id)}"
    }
  </p>
  <div class="row">
    <button class="primary" disabled={@progress.told.has(id)} on.click={game.guess(id)}>
      "It was move {@progress.dream.path(id).size}"
    </button>
    <button class="ghost" on.click={game.give_up()}>"Just show me"</button>
  </div>
}

// The moves of the attempt that was just lost.
view Moves(chosen: Int) {
  live progress = game.progress

  <div class="moves" role="group" aria-label="Your moves">
    for index, id in @progress.path() key id {
      <button
        class="plain"
        data-verdict={@progress.told.get(id)?.name}
        aria-label={words.name_move(@progress, id)}
        aria-pressed={id == chosen}
        on.click={game.recall(id)}
      >
        <b>"{index + 1}"</b>
        <small>{words.brief(@progress.dream.before(id), @progress.dream.turn(id).move)}</small>
      </button>
    }
  </div>
}

pub view Memory(id: Int) {
  live progress = game.progress

  <p class="eyebrow">{heading(@progress, id)}</p>
  <h2>"Move {@progress.dream.path(id).size} is the step that woke you."</h2>
  <p>{words.recount(@progress.dream, id)}</p>
  <p class="aside">"Before it, you could force a win. After it, nothing could save you."</p>
}

fn heading(progress: Progress, id: Int) -> Text {
  if progress.found_step() != id or progress.guesses == 0 { return "Looking back" }
  if progress.guesses == 1 {
    "Found at the first guess"
  } else {
    "Found in {progress.guesses} guesses"
  }
}
