// The card beside the stair, which says what's happening and what can be done next.
must only panic explicitly

import icons { Icon }
import ./game
import ./lessons
import ./playback
import ./reruns
import ./review { Guessing, Memory, MissedStep, Refuting }
import ./rules/dream { start }
import ./rules/nights
import ./rules/stair { bed }
import ./saving
import ./showing
import ./teaching { Teaching }
import ./words

pub view Story() {
  <section id="story" class="story panel" aria-label="The story" aria-live="polite" tabindex="-1">
    match showing.subject {
      // A recurring dream's lesson has a card of its own.
      _ if not showing.is_night and lessons.current is some(lesson) => <Teaching lesson={lesson}/>
      :memory(id) if showing.phase == :guessing => <Guessing id={id}/>
      :memory(id) if showing.progress.told.get(id) == :missed => <MissedStep id={id}/>
      :memory(id) => <Memory id={id}/>
      :refuting(id, line) => <Refuting id={id} line={line}/>
      :present if showing.phase == :morning => <Morning/>
      :present => <Dreaming/>
    }
    if not showing.is_night {
      <button class="leave ghost" on.click={game.back_to_night()}>
        <Icon name={icons.arrow_left}/>
        "Back to night {saving.night}"
      </button>
    }
  </section>
}

view Dreaming() {
  live progress = showing.progress
  live slips = @progress.known_slips()
  live number = showing.move_number(@progress.here) + 1

  <p class="eyebrow">
    match reruns.dream {
      some(recurring) => "{words.place_in(recurring, @number)}"
      none => "Dreaming · move {@number}"
    }
  </p>
  <h2>"Get your sleepwalkers to bed first."</h2>
  <p class="reading">
    if not @slips.is_empty() {
      "You've been here before, and it can still be won. Moving from step "
      <b class="missed">{@slips.map(from => "{from}").join(" or ")}</b>
      " is what woke you."
    } else if @progress.here == start {
      "This race can be won. Choose a glowing step to move a sleepwalker from it."
    } else {
      {words.recount(@progress.dream, @progress.here)}
    }
  </p>
  <ul class="rules">
    <li>
      "A figure goes down "
      <b>"one step for each figure on its landing"</b>
      ", itself and the shadows included."
    </li>
    <li>
      <b>"Mist vanishes"</b> " when its last figure leaves, and nobody counts that step again."
    </li>
    <li>"The shadows never miss a chance, and " <b>"nothing will tell you when you slip."</b></li>
  </ul>
}

view Morning() {
  live progress = showing.progress
  live stranded = 3 - @progress.position().shadows.count_on(bed)

  // On a phone, the button's focus would scroll "Not saved" away just as the player may leave.
  task keep_warning_in_view {
    await next_draw()
    if saving.is_unsaved { playback.show_stair() }
  }

  <p class="eyebrow">"Night {saving.night} is won"</p>
  <h2>"You sleep till morning."</h2>
  <p>
    "All three are tucked in after {@progress.path().size} moves, and the sun finds "
    "{@stranded.with_noun("shadow", "shadows")} still on the stair."
  </p>
  <dl class="tally">
    <div><dt>"Jolts tonight"</dt><dd>"{@progress.jolts()}"</dd></div>
    <div><dt>"Random moves win about"</dt><dd>"1 in {@progress.dream.odds}"</dd></div>
  </dl>
  <p class="aside">"Choose a move on the map to look back, or to try another way from there."</p>
  <div class="row">
    if nights.after(saving.night) is some(next) {
      <button class="primary" autofocus on.click={game.open_night(next)}>
        "On to night {next}"
      </button>
    }
  </div>
}
