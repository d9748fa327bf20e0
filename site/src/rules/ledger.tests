import ./helpers { march }

// A ledger of these races, each with its dream, its day in March and whether it was won.
fn of(races: [(Str, Int, Bool)]) -> Ledger {
  var ledger = Ledger()
  for (id, day, is_won) in races { expect ledger.count(id, Race { day: march(day), is_won }) }
  ledger
}

fn sample() -> Ledger {
  of([("1:", 1, true), ("2:", 1, false), ("2:", 1, true), ("2:", 2, true), ("2:342", 4, true)])
}

test "a ledger reads back, however it's spaced" {
  ledger = each(Ledger(), sample())
  text = each(write(ledger), json.pretty(write(ledger)))
  expect read(text) == ledger and not is_damaged(text)
}

// Like saves.tests, this pins what people have saved, so its text must never change.
test "the first release's records can be read" {
  text = `[{"dream":"1:44","checksum":532159544,"record":{"races":[{"day":"2027-03-01","is_won":true}]}}]`
  expect read(text) == of([("1:44", 1, true)])
}

test "wherever a ledger is cut or has a bad character, it's noticed, and just that dream is new" {
  whole = sample()
  text = write(whole)
  junk: Str? = each(none, "", "x", " ", "1", "2", "\"", ",", ":", "[", "]", "\{", "}")
  for at in 0..text.size {
    damaged = if junk is some(bad) { "{text[..at]}{bad}{text[at + 1..]}" } else { "{text[..at]}" }
    if damaged == text { continue }
    expect is_damaged(damaged)
    for id, record in whole.records {
      row = json.encode(Row.of(id, record))
      begins = text.find_bytes(row) else panic("the row is in the text")
      is_sound = begins + row.size <= at or (at < begins and junk is not none)
      expect read(damaged).record(id) == (if is_sound { record } else { Record() })
    }
  }
}

test "joining takes the records that go further, and leaves those that went another way" {
  var ours = of([("1:", 1, true), ("2:", 1, true), ("3:", 1, true), ("3:", 2, true)])
  ours.take_in(of([
    ("1:", 1, true), ("1:", 2, false), ("2:", 1, false), ("2:", 1, false), ("3:", 1, true),
    ("4:", 1, true),
  ]))

  expect ["1:", "2:", "3:", "4:"].map(id => ours.record(id).wins()) == [0, 1, 2, 1]
}
