// Saved diaries and results for a test to put in the storage.
import json
import ../rules/diary { Diary, Entry }
import ../rules/helpers { attempted, march }
import ../rules/ledger { Ledger }
import ../rules/nights { Night }
import ../rules/progress { Deed, Progress }
import ../rules/schedule { Race }
import ../rules/solver { Solver }

// Attempts that leave two recurring dreams, and three. In each, the last one wins.
pub const first_night: List<Str> = ["4 4 3 2 2", "3 4 4 2", "4 4 2 3 1 1"]

pub const second_night: List<Str> = [
  "3 4 2 1 3 2", "4 3 3 1 3 2", "3 3 4 2 2", "3 1 4 3 3", "4 3 3 3 1 1",
]

// A diary with these attempts at each night. The last night is the one that opens.
pub fn diary_after(played: [(Night, List<Str>)]) -> Text {
  var diary = Diary()
  for (night, attempts) in played {
    expect diary.write(night, Entry.of(attempted(night, attempts)))
  }

  json.encode(diary)
}

// A diary in which night 12 has been lost in this many ways, with the latest in the lowest row.
pub fn diary_with_jolts(count: Int) -> Text {
  var solver = Solver(), losses = List<List<Deed>>()
  var progress = Progress(nights.dream_for(12, edit solver))
  find_losses(progress, count, edit solver, edit losses)
  for loss in losses {
    for deed in [Deed.resume(0)] + loss + [Deed.give_up] { progress.apply(deed, edit solver) }
  }

  var diary = Diary()
  expect diary.write(12, Entry.of(progress))
  json.encode(diary)
}

// Adds the ways to lose that begin with these moves, in the order of their rows on a map.
pub fn find_losses(
  progress: Progress,
  count: Int,
  edit solver: Solver,
  edit losses: List<List<Deed>>,
) {
  if progress.position().winner() == :shadows { losses.push(progress.deeds) }
  for from in progress.position().moves() {
    if losses.size == count { return }
    var next = progress
    next.apply(:play(from), edit solver)
    find_losses(next, count, edit solver, edit losses)
  }
}

// The first night was won by 4 4 2 3 1 1, and then its second deed turned into this one. The second
// night, if it's been begun, has the one move 4.
pub fn win_with(second_deed: Str, has_night_2: Bool = false) -> Text {
  `{"latest":1,"entries":[[1,{"deeds":[{"play":4},`
    + second_deed
    + `,{"play":2},{"play":3},{"play":1},{"play":1}],"jolts":0,"is_won":true}]`
    + (if has_night_2 { `,[2,{"deeds":[{"play":4}]}]]}` } else { "]}" })
}

// A saved ledger in which these dreams were won today.
pub fn won_today(ids: [Str]) -> Text {
  var won = Ledger()
  for id in ids { expect won.count(id, Race { day: march(1), is_won: true }) }

  ledger.write(won)
}
