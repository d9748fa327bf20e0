// The button that names the night, and the dialog for choosing another.
import icons { Icon }
import ./chooser { Chooser }
import ./game
import ./rules/diary { Entry }
import ./rules/nights { Night }
import ./saving

pub view Calendar() {
  var is_open = false

  fn choose(night: Night) {
    @is_open = false
    game.open_night(night)
  }

  <button class="night ghost" aria-haspopup="dialog" on.click={@is_open = true}>
    "Night {saving.night} · {nights.title(saving.night)}"
    <Icon name={icons.chevron_down}/>
  </button>
  if @is_open {
    <Chooser title="Choose a night" on.close={@is_open = false}>
      <p class="aside">"Every one can be won, and each keeps its own map."</p>
      <div class="nights choices">
        for night in saving.history.nights_on_offer() key night {
          <Card night={night} entry={saving.history.entry(night)} on.choose={choose(night)}/>
        }
      </div>
    </Chooser>
  }
}

view Card(night: Night, entry: Entry, on.choose) {
  <button
    class="plain"
    class.won={entry.is_won}
    aria-current={night == saving.night}
    autofocus={night == saving.night}
    on.click={on.choose()}
  >
    <Icon name={if entry.is_won { icons.sun } else { icons.moon }}/>
    <b>"{night}. {nights.title(night)} "</b>
    <small>{standing(entry)}</small>
  </button>
}

fn standing(entry: Entry) -> Text {
  jolts = entry.jolts.with_noun("jolt", "jolts")
  if entry.deeds.is_empty() { return "Not yet dreamed" }
  if entry.is_won and entry.jolts == 0 { return "Won without a jolt" }
  if entry.is_won { return "Won, with {jolts}" }
  if entry.jolts == 0 { "Still dreaming" } else { "{jolts} so far" }
}
