import ./helpers { march }

fn win(day: Int) -> Race { Race { day: march(day), is_won: true } }

fn loss(day: Int) -> Race { Race { day: march(day), is_won: false } }

fn stands(races: [Race], today: Int) -> (Int, Standing) {
  var record = Record()
  for race in races { _ = record.count(race) }
  (record.wins(), record.standing(march(today)))
}

test "wins put a dream off and then lay it to rest, and practice changes nothing" {
  expect stands([], 1) == (0, :due)
  expect stands([win(1), loss(1), win(1)], 1) == (1, :due_in(1))
  expect stands([win(1)], 2) == (1, :due)
  expect stands([win(1), win(4)], 4) == (2, :due_in(3))
  expect stands([win(1), win(4), win(6)], 6) == (2, :due_in(1))
  expect stands([win(1), win(4), win(7), loss(900)], 900) == (3, :at_rest)
  expect stands([win(1), win(4), loss(7)], 7) == (0, :due)
}

test "a clock that's set back gives no early win" {
  expect stands([win(1), win(0)], 0) == (1, :due_in(2))
  expect stands([win(1), loss(2)], -400) == (0, :due)
}

test "a record whose wins came too soon can't be read" {
  expect json.try_decode<Record>(json.fill(`{"races":?}`, [win(1), win(2)])) is not none
  expect json.try_decode<Record>(json.fill(`{"races":?}`, [win(1), win(2), win(4)])) is none
}

test "it agrees with a count of wins and a day that's due" (steps: List<(u8, u8)>) {
  var record = Record(), today = 1, wins = 0, due = 1
  for (gap, luck) in steps {
    today += gap % 5
    is_won = luck % 4 > 0
    counts = wins < 3 and today >= due
    if counts {
      wins = if is_won { wins + 1 } else { 0 }
      due = today + [0, 1, 3, 0][wins]
    }

    expect record.count(Race { day: march(today), is_won }) == counts and record.wins() == wins
    expect record.standing(march(today))
      == (if wins == 3 { :at_rest } else if today >= due { :due } else { :due_in(due - today) })
  }
}
