// When a recurring dream is due.
import json { Json }
import time { Date }

pub const wins_to_rest = 3

pub data Race { day: Date, is_won: Bool }
pub Race is Json

pub type Standing = due | due_in(days: Int) | at_rest

// The races that have counted for one dream, in order. Its wins are worked out from them, so even a
// saved record can't hold a win that came too soon.
pub type Record { pub readonly races: List<Race> }
  claim every i in 0..@races.size { standing_after(@races[..i], @races[i].day) == :due }

pub Record is Json

pub fn Record.new() -> Record {
  claim result.races.is_empty()
  claim every day: Date { result.standing(day) == :due }

  Record { races: [] }
}

// The wins since the last loss.
pub fn Record.wins(self) -> Int { wins_after(@races) }

pub fn Record.standing(self, today: Date) -> Standing { standing_after(@races, today) }

// Returns false, and changes nothing, if the race was only practice.
pub fn Record.count(edit self, race: Race) -> Bool {
  claim result == ((old self).standing(race.day) == :due)
  claim if result { @races == old @races + [race] } else { identical(self, old self) }
  claim if result {
    @wins() == (if race.is_won { (old self).wins() + 1 } else { 0 })
  }

  claim if result and not race.is_won {
    every day: Date { @standing(day) == :due }
  }

  claim if result and race.is_won {
    every day: Date {
      (@standing(day) == :due)
        == ((@wins() == 1 and days_between(race.day, day) >= 1)
          or (@wins() == 2 and days_between(race.day, day) >= 3))
    }
  }

  if @standing(race.day) != :due { return false }
  @races.push(race)
  true
}

// A dream is at rest just if its last three races were wins, and they were far enough apart.
pub proof fn rest_is_earned(record: Record, today: Date) {
  spec races = record.races
  spec last = races.size - 1
  claim (record.standing(today) == :at_rest)
    == (last >= 2 and races[last - 2].is_won and races[last - 1].is_won and races[last].is_won)
  claim if record.standing(today) == :at_rest {
    races[last - 1].day.day_number() >= races[last - 2].day.day_number() + 1
      and races[last].day.day_number() >= races[last - 1].day.day_number() + 3
  }
}

fn wins_after(races: [Race]) -> Int {
  if not was_won(races, 1) { return 0 }
  if not was_won(races, 2) { return 1 }
  if not was_won(races, 3) { 2 } else { 3 }
}

// Whether there's a race this far from the end, and it was won.
fn was_won(races: [Race], back: Int) -> Bool { races.get(races.size - back)?.is_won else false }

fn standing_after(races: [Race], today: Date) -> Standing {
  wait = match wins_after(races) {
    0 => return :due
    1 => 1
    2 => 3
    else => return :at_rest
  }

  left = wait - days_between(races[races.size - 1].day, today)
  if left > 0 { :due_in(left) } else { :due }
}

fn days_between(from: Date, to: Date) -> Int { Int(to.day_number()) - from.day_number() }
