// The card that ends a recurring dream, with its lesson.
import ./dream_list { Standing }
import ./dreams
import ./game
import ./lines { Lines }
import ./reruns
import ./review
import ./rules/lesson { Lesson }
import ./showing
import ./words

pub view Teaching(lesson: Lesson) {
  live number = showing.move_number(lesson.id)
  live is_won = showing.phase == :morning
  live played = reruns.dream?.id()

  // Another tab may have put it on hold since it began.
  live current = dreams.all.first_where(it => it.id() == @played)
  live next = dreams.due.first_where(it => it.id() != @played)

  if @is_won {
    <p class="eyebrow">
      if reruns.dream is some(dream) { {words.place_in(dream, @number)} }
    </p>
    <h2>"This time you sleep till morning."</h2>
  } else {
    <p class="eyebrow">{review.praise(showing.progress.guesses)}</p>
    <h2>"Move {@number} is the step that woke you."</h2>
  }
  <Lines lesson={lesson}/>
  if @current is some(dream) {
    <p class="standing aside">
      if reruns.has_counted { "That race counted. " } else { "That was practice. " }
      <Standing dream={dream}/>
    </p>
  }
  <div class="row">
    if @next is some(dream) {
      <button class="primary" on.click={game.open_dream(dream)}>"Next dream"</button>
    }
    if @current is some(dream) {
      <button disabled={dream.is_on_hold} on.click={game.open_dream(dream)}>
        "Dream it again"
      </button>
    }
    if not @is_won {
      <button class="ghost" on.click={game.show_refutation(lesson.id)}>"See the refutation"</button>
    }
  </div>
}
