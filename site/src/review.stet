// The story's cards for looking back: guessing the missed step, recalling a move, and seeing
// it refuted.
import ./game
import ./lessons
import ./lines { Lines }
import ./picture
import ./playback
import ./rules/progress { Progress }
import ./rules/refutation { Refutation }
import ./showing
import ./words

pub view Guessing(id: Int) {
  live progress = showing.progress

  <p class="eyebrow">"You jolt awake"</p>
  <h2>"Which step woke you?"</h2>
  <ListOr>
    <p class="aside wide-only">
      "The race was yours until one move threw it away. Look back through them."
    </p>
  </ListOr>
  <Moves chosen={id}/>
  <p class="reading">
    match @progress.told.get(id) {
      some(:held) => <b class="held">
        "Not this one. You could still win after it, so look later."
      </b>
      some(_) => <b class="too_late">"Not this one. The race was already lost, so look earlier."</b>
      none => "{words.recount(@progress.dream, id)}"
    }
  </p>
  <div class="row">
    <button class="primary" disabled={@progress.told.has(id)} on.click={game.guess(id)}>
      "It was move {showing.move_number(id)}"
    </button>
    <button class="ghost" on.click={game.give_up()}>"Just show me"</button>
  </div>
}

// The moves of the attempt that was just lost.
view Moves(chosen: Int) {
  live progress = showing.progress

  <div class="moves" role="group" aria-label="Your moves">
    for id in @progress.path() key id {
      <button
        class="plain"
        data-verdict={@progress.told.get(id)?.name}
        aria-label={words.name_move(@progress, id, showing.move_number(id))}
        aria-pressed={id == chosen}
        on.click={game.recall(id)}
      >
        <b>"{showing.move_number(id)}"</b>
        <small>{words.brief(@progress.dream.before(id), @progress.dream.turn(id).move)}</small>
      </button>
    }
  </div>
}

// Any move but a missed step that's been found.
pub view Memory(id: Int) {
  live progress = showing.progress
  live number = showing.move_number(id)

  <p class="eyebrow">"Looking back"</p>
  <h2>
    match @progress.told.get(id) {
      some(:held) => "Move {@number} held."
      some(_) => "Move {@number} came too late."
      none => "Move {@number} is still a mystery."
    }
  </h2>
  <ListOr><p>{words.recount(@progress.dream, id)}</p></ListOr>
  <Remark>
    match @progress.told.get(id) {
      some(:held) => "The race was still yours after it."
      some(_) if showing.is_night => "The race was already lost, so the dream can't resume here."
      some(_) => "The race was already lost."
      none => "You'll learn what it was worth when you finish a race that includes it."
    }
  </Remark>
  <div class="row">
    // A recurring dream can't be resumed.
    if showing.is_night and @progress.can_resume(@progress.dream.turn(id).parent) {
      <button on.click={game.resume(id)}>"Resume the dream here"</button>
    }
    <Back/>
  </div>
}

pub view MissedStep(id: Int) {
  live progress = showing.progress
  live before = @progress.dream.before(id)
  live move = @progress.dream.turn(id).move
  live is_latest = showing.phase == :awake and @progress.found_step() == id

  <p class="eyebrow">
    if @is_latest { {praise(@progress.guesses)} } else { "Looking back" }
  </p>
  <h2>"Move {showing.move_number(id)} is the step that woke you."</h2>
  <ListOr>
    <p>{words.tell(@before, @move)}</p>
    <Remark>"Before it, you could force a win. After it, nothing could save you."</Remark>
  </ListOr>
  for note in words.side_effects(@before, @move) {
    <p class="note">{note}</p>
  }
  <div class="row">
    <button class="primary" autofocus={@is_latest} on.click={game.show_refutation(id)}>
      "See the refutation"
    </button>
    if showing.is_night {
      <button on.click={game.resume(id)}>"Resume the dream here"</button>
    }
    if not @is_latest { <Back/> }
  </div>
}

pub view Refuting(id: Int, line: Refutation) {
  <p class="eyebrow">"The refutation of move {showing.move_number(id)}"</p>
  <h2>
    if line.position.is_over() { "The shadows are home first." } else { "Now every try loses." }
  </h2>
  <p>{words.tell_turn(line.before, line.move, line.reply)}</p>
  <div class="tries" role="group" aria-label="Your tries">
    for option in line.tries {
      <button
        disabled={playback.is_busy}
        on.pointerenter={picture.point_at(option.move)}
        on.pointerleave={picture.point_at(none)}
        on.click={game.move(option.move)}
      >
        <b>"Try {words.brief(line.position, option.move)} "</b>
        <span>"shadows home in {option.shadow_moves.with_noun("move", "moves")}"</span>
      </button>
    }
  </div>
  <div class="row">
    if showing.is_night {
      <button class="primary" on.click={game.resume(id)}>"Resume the dream"</button>
    }
    if line.position.is_over() {
      <button class="ghost" on.click={game.show_refutation(id)}>"See it again"</button>
    } else {
      <button class="ghost" disabled={playback.is_busy} on.click={game.play_out()}>
        "Play it out"
      </button>
    }
    <Back/>
  </div>
}

// The list of a move's choices, if it has one, takes the place of the card's account of it.
view ListOr(children: view()) {
  if lessons.current is some(lesson) { <Lines lesson={lesson}/> } else { children() }
}

// A remark on a move gives way to saying why its list is waiting.
view Remark(children: view()) {
  <p class="aside">
    if lessons.is_waiting {
      "This race has moved on from here, so your other moves stay hidden until it's over."
    } else {
      children()
    }
  </p>
}

view Back() {
  <button class="ghost" on.click={game.stop_recalling()}>
    match showing.phase {
      :dreaming => "Back to the race"
      :guessing | :awake => "Back to the missed step"
      :morning => if showing.is_night { "Back to the morning" } else { "Back to the lesson" }
    }
  </button>
}

// Nothing was guessed if the player gave up, or had already found this step.
pub fn praise(guesses: Int) -> Text {
  match guesses {
    0 => "Wide awake"
    1 => "Found at the first guess"
    else => "Found in {guesses} guesses"
  }
}
