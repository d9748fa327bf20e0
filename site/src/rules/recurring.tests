import ./diary
import ./helpers { at, attempted, plays }
import ./progress { Deed }

fn ids(night: Night, attempts: [Str]) -> List<Text> {
  of_night(night, attempted(night, attempts)).map(it => it.id())
}

const two_losses: List<Str> = ["4 4 3 2 2", "3 4 4 2"]
const win = "4 4 2 3 1 1"

test "missed steps recur once their night is won, by move number" {
  expect ids(1, two_losses).is_empty() and ids(1, [win]).is_empty()
  expect ids(1, two_losses + [win]) == ["1:", "1:44"]
  dreams = of_night(1, attempted(1, [win] + two_losses))
  expect dreams.map(it => it.position) == [at("=wwss ~w =s ~"), at("=s ~w =w ~s")]
}

test "two missed steps from one place are one dream, and those of one number are ranked" {
  attempts = ["3 4 2 1 3 2", "4 3 3 1 3 2", "3 3 4 2 2", "3 1 4 3 3", "4 3 3 3 1 1"]
  dreams = of_night(2, attempted(2, attempts))
  expect dreams.map(it => it.id()) == ["2:3", "2:342", "2:433"]
  expect dreams.map(it => (it.first_move(), it.rank)) == [(2, 1), (4, 1), (4, 2)]
}

test "the order is that of finding the missed steps, and not of making them" {
  attempts = ["3 4 2 1", "4 3 3 1 3 2", "4 3 3 3 1 1", "3 4 2 1 3 2"]
  expect ids(2, attempts[..3]) == ["2:433"]
  expect ids(2, attempts) == ["2:433", "2:342"]
}

test "a night's dreams are on hold from when it's resumed until its missed step is found" {
  won = attempted(1, two_losses + [win]).deeds
  more = [Deed.resume(0)] + plays("4 3 4 2 2") + [Deed.give_up]
  for count in 0..=more.size {
    holds = of_night(1, diary.replay(1, won + more[..count])).map(it => it.is_on_hold)
    expect holds == List.filled(if count == more.size { 3 } else { 2 }, 0 < count < more.size)
  }
}
