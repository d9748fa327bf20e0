// Reads a diary from its saved text, which may be damaged.
import json
import ./diary { Diary, Entry, replay }
import ./nights { Night }
import ./progress { Deed }

// Reads a saved diary, or as much as can be read of a damaged one, so that damage to one night
// costs no other.
pub fn read(text: Str) -> Diary? {
  claim if json.try_decode<Diary>(text) is some(whole) and not whole.is_empty() { result == whole }

  whole = json.try_decode<Diary>(text) else return salvage(text)

  // A diary also reads as empty if the name of its list of nights is damaged.
  if whole.is_empty() { salvage(text) else whole } else { whole }
}

// Whether any of a saved text can't be read. That includes a name that no diary has, which `read`
// passes over, with whatever was saved under it.
pub fn is_damaged(text: Str) -> Bool {
  _ = json.decode_strict<Diary>(text) catch _ { return true }
  false
}

// Damaged text may not be JSON, so this picks the nights out of it one by one. A saved diary is
// like {"latest":2,"entries":[[1,{"deeds":[{"play":4},"give_up"],"jolts":0}],[2,{"deeds":[]}]]}.
fn salvage(text: Str) -> Diary? {
  var copies = Map<Night, List<Text>>()
  for (night, saved) in split_nights(text) { copies.get_or_insert(night, []).push(saved) }
  var found = Diary()
  for night, texts in copies {
    if texts is [only] {
      _ = found.write(night, read_entry(night, only))
    } else {
      rivals = texts.map(saved => Rival.of(night, saved))
      _ = found.write(night, rivals[best(rivals)].entry)
    }
  }

  if found.is_empty() { return none }
  if text.cut_text(`"latest":`).1 is some(rest) and read_night(rest.cut(',').0) is some(night) {
    found.latest = night
  }

  found
}

// One of the copies of a night that's there more than once, as when another's number is damaged.
// It's whole if its deeds can all be read, and are all allowed on that night.
data Rival { entry: Entry, is_whole: Bool, replayed: Int }

fn Rival.of(night: Night, saved: Str) -> Rival {
  deeds = read_entry(night, saved).deeds
  played = Entry.of(replay(night, deeds))
  (list, after) = split_deeds(saved)
  is_whole = after is not none and json.try_decode<List<Deed>>("[{list}]") == played.deeds

  // Its saved counts may be another night's.
  Rival { entry: Entry { ..played, deeds }, is_whole, replayed: played.deeds.size }
}

// Which of them stands.
fn best(rivals: [Rival]) -> Int {
  require not rivals.is_empty()
  claim 0 <= result < rivals.size

  // A whole copy is never lost to a damaged one.
  claim rivals[result].is_whole == rivals.any(rival => rival.is_whole)

  // Among its like, none goes further, and none before it goes as far.
  claim every index, rival in rivals {
    rival.is_whole != rivals[result].is_whole
      or rival.replayed < rivals[result].replayed
      or (rival.replayed == rivals[result].replayed and index >= result)
  }

  var found = 0
  for index, rival in rivals {
    leader = rivals[found]
    if (rival.is_whole, rival.replayed) > (leader.is_whole, leader.replayed) { found = index }
  }

  found
}

// Each night, with all the text between its number and the next night. Nothing else in a diary
// begins with a bracket, a number and a comma.
fn split_nights(text: Str) -> List<(Night, Text)> {
  var found = List<(Night, Text)>()
  for piece in text.split('[') {
    (number, after) = piece.cut(',')
    if read_night(number) is some(night) and after is some(rest) and rest.trim().starts_with("\{") {
      found.push((night, rest))
    } else if not found.is_empty() {
      found[found.size - 1].1.add("[{piece}")
    }
  }

  found
}

fn read_night(saved: Str) -> Night? { Night.of(try saved.trim().to_int()) }

fn read_entry(night: Night, saved: Str) -> Entry {
  up_to_last_brace = saved.cut_last(']').0.cut_last('}').0
  json.try_decode<Entry>(up_to_last_brace + "}") else cut_at_unreadable_deed(night, saved)
}

// The inside of an entry's list of deeds, and what follows if the list is closed.
fn split_deeds(entry: Str) -> (Str, Str?) { (entry.cut('[').1 else "").cut(']') }

// Keeps the deeds before the first that can't be read. Any after it were done from an unknown
// position.
fn cut_at_unreadable_deed(night: Night, entry: Str) -> Entry {
  list = split_deeds(entry).0
  var deeds = List<Deed>()
  for item in list.split(',') { deeds.push(json.try_decode<Deed>(item) else break) }
  Entry { ..Entry.of(replay(night, deeds)), deeds }
}
