// The button that counts the recurring dreams that are due, and the dialog that lists them all.
import icons { Icon }
import ./chooser { Chooser }
import ./dreams
import ./game
import ./results
import ./rules/recurring { Recurring }
import ./rules/schedule
import ./words

pub view DreamList() {
  var is_open = false
  live count = if dreams.is_looking or dreams.due.is_empty() {
    ""
  } else {
    " · {dreams.due.size} due"
  }

  fn choose(dream: Recurring) {
    @is_open = false
    game.open_dream(dream)
  }

  <button class="recurring ghost" aria-haspopup="dialog" on.click={@is_open = true}>
    <Icon name={icons.repeat}/>
    "Recurring dreams{@count}"
  </button>
  if @is_open {
    <Chooser title="Your recurring dreams" on.close={@is_open = false}>
      <p class="aside">
        if dreams.is_looking {
          "Still looking through your nights…"
        } else if dreams.all.is_empty() {
          "None yet. Find a step that woke you, and win that night. The step then comes back here."
        } else {
          "Each begins just before a step that woke you. Three wins in a row, each when it's due, "
          "lay it to rest."
        }
      </p>
      <div class="dreams choices">
        for dream in dreams.all key dream.id() { <Card dream={dream} on.choose={choose(dream)}/> }
      </div>
    </Chooser>
  }
}

view Card(dream: Recurring, on.choose) {
  <button
    class="plain"
    class.due={results.is_due(dream)}
    disabled={dream.is_on_hold}
    on.click={on.choose()}
  >
    <Icon name={icons.repeat}/>
    <b>"{words.name_dream(dream)} "</b>
    <small><Standing dream={dream}/></small>
  </button>
}

pub view Standing(dream: Recurring) {
  <span>"{results.wins(dream)} of {schedule.wins_to_rest}"</span>
  " · "
  <span>
    match results.standing(dream) {
      _ if dream.is_on_hold => "Finish night {dream.night} first"
      :due => "Due"
      :due_in(1) => "Due tomorrow"
      :due_in(days) => "Due in {days} days"
      :at_rest => "Laid to rest"
    }
  </span>
}
