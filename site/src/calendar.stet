// The button that names the night, and the dialog for choosing another.
import icons { Icon }
import widgets/dialog
import ./game
import ./rules/diary { Entry }
import ./rules/nights { Night }

pub view Calendar() {
  var is_open = false

  fn choose(night: Night) {
    @is_open = false
    game.open_night(night)
  }

  <button class="night ghost" aria-haspopup="dialog" on.click={@is_open = true}>
    "Night {game.night} · {nights.title(game.night)}"
    <Icon name={icons.chevron_down}/>
  </button>
  if @is_open {
    <dialog.Dialog class="chooser" aria-label="Choose a night" on.close={@is_open = false}>
      <header>
        <h2>"Choose a night"</h2>
        <button class="ghost icon" aria-label="Close" on.click={@is_open = false}>
          <Icon name={icons.x}/>
        </button>
      </header>
      <p class="aside">"Every one can be won, and each keeps its own map."</p>
      <div class="nights choices">
        for night in game.history.nights_on_offer() key night {
          <Card night={night} entry={game.history.entry(night)} on.choose={choose(night)}/>
        }
      </div>
    </dialog.Dialog>
  }
}

view Card(night: Night, entry: Entry, on.choose) {
  <button
    class="plain"
    class.won={entry.is_won}
    aria-current={night == game.night}
    autofocus={night == game.night}
    on.click={on.choose()}
  >
    <Icon name={if entry.is_won { icons.sun } else { icons.moon }}/>
    <b>"{night}. {nights.title(night)} "</b>
    <small>{standing(entry)}</small>
  </button>
}

fn standing(entry: Entry) -> Text {
  jolts = entry.jolts.with_noun("jolt", "jolts")
  if entry.deeds.is_empty() { return "Not yet dreamed" }
  if entry.is_won and entry.jolts == 0 { return "Won without a jolt" }
  if entry.is_won { return "Won, with {jolts}" }
  if entry.jolts == 0 { "Still dreaming" } else { "{jolts} so far" }
}
