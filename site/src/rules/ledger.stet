// The saved records of the recurring dreams. They're kept apart from the diary, so that nothing
// that happens to them can cost a night a move.
import crc
import json { Json }
import ./schedule { Race, Record }

// Each record is under its dream's id.
pub type Ledger { records: Map<Text, Record> = Map() }
  // No race that has counted is ever dropped or changed.
  claim every method { keeps_races(old @records, @records) }

pub Ledger is Json

spec fn keeps_races(before: Map<Text, Record>, after: Map<Text, Record>) -> Bool {
  every id, was in before {
    after.get(id) is some(now)
      and was.races.size <= now.races.size
      and every i in 0..was.races.size { now.races[i] == was.races[i] }
  }
}

pub fn Ledger.new() -> Ledger { Ledger {} }

pub fn Ledger.record(self, id: Str) -> Record { @records.get(id) else Record() }

// Returns false, and changes nothing, if the race was only practice.
pub fn Ledger.count(edit self, id: Str, race: Race) -> Bool {
  claim result == ((old self).record(id).standing(race.day) == :due)
  claim if result { @record(id).races == (old self).record(id).races + [race] }
  claim result or identical(self, old self)
  claim every other: Text { other == id or @record(other) == (old self).record(other) }

  var record = @record(id)
  if not record.count(race) { return false }
  @records[id] = record
  true
}

// Takes each record that goes further in another ledger. Where the two have gone different ways,
// this one's stands.
pub fn Ledger.take_in(edit self, other: Ledger) {
  for id, theirs in other.records {
    invariant keeps_races(old @records, @records)

    ours = @record(id).races
    if ours.size < theirs.races.size and theirs.races[..ours.size] == ours { @records[id] = theirs }
  }
}

// A record as it's saved. Without the checksum, a wrong digit could move a win to another day, or
// give it to another dream.
data Row { dream: Text, checksum: u32, record: Record }
Row is Json { is_saved = true }

fn Row.of(dream: Str, record: Record) -> Row {
  races = record.races.map(race => "{race.day} {race.is_won}").join(" ")
  Row { dream, checksum: crc.crc32(0, "{dream} {races}"), record }
}

pub fn write(ledger: Ledger) -> Text {
  json.encode(ledger.records.map((id, record) => Row.of(id, record)))
}

// Picks the sound rows out one by one, so that damage to one costs no other. A row is like
// {"dream":"1:44","checksum":7,"record":{"races":[{"day":"2027-03-01","is_won":true}]}}.
pub fn read(text: Str) -> Ledger {
  (opening, ending) = (`{"dream":`, "]}}")
  var records = Map<Text, Record>()
  for piece in without_spaces(text).split_text(opening) {
    (middle, some(_)) = piece.cut_text(ending) else continue
    row = json.try_decode<Row>("{opening}{middle}{ending}") else continue
    if row == Row.of(row.dream, row.record) { records[row.dream] = row.record }
  }

  Ledger { records }
}

pub fn is_damaged(text: Str) -> Bool { write(read(text)) != without_spaces(text) }

fn without_spaces(text: Str) -> Text { text.words().list().join("") }
