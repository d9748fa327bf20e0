// What's saved between visits. A night is kept as the list of what the player did, and is played
// again to restore it, so a saved file can't hold a false verdict or an impossible position.
import json { Json }
import ./dream { keeps_branches }
import ./nights { Night }
import ./progress { Deed, Progress }
import ./solver { Solver }

// `jolts` and `is_won` are there so that the nights can be listed without solving them all.
pub data Entry { deeds: List<Deed> = [], jolts: Int = 0, is_won: Bool = false }
Entry is Json

pub fn Entry.of(progress: Progress) -> Entry {
  // The counts are of the whole map, wherever on it the player is now.
  spec moments = progress.dream.moments
  claim result.deeds == progress.deeds
  claim result.is_won == (any moment in moments { moment.position.winner() == :sleepers })
  claim result.jolts == moments.count(moment => moment.position.winner() == :shadows)

  Entry { deeds: progress.deeds, jolts: progress.jolts(), is_won: progress.is_won() }
}

// Every deed keeps the earlier branches, so none can take a win away.
pub proof fn won_stays_won(before: Progress, after: Progress) {
  require keeps_branches(before.dream, after.dream) and Entry.of(before).is_won
  claim Entry.of(after).is_won
}

pub type Diary { pub latest: Night = 1, entries: Map<Night, Entry> = Map() }
  // No deed that's been written is ever dropped or changed.
  claim every method { keeps_deeds(old @entries, @entries) }

pub Diary is Json

spec fn keeps_deeds(before: Map<Night, Entry>, after: Map<Night, Entry>) -> Bool {
  every night, written in before {
    after.get(night) is some(now)
      and written.deeds.size <= now.deeds.size
      and every i in 0..written.deeds.size { now.deeds[i] == written.deeds[i] }
  }
}

pub fn Diary.new() -> Diary { Diary {} }

pub fn Diary.entry(self, night: Night) -> Entry { @entries.get(night) else Entry {} }

// Whether these deeds include all that's written for the night. They don't if another tab has
// played on.
pub fn Diary.is_covered_by(self, night: Night, deeds: [Deed]) -> Bool {
  written = @entry(night).deeds
  written.size <= deeds.size and deeds[..written.size] == written
}

// Whether it has every deed of another diary, and opens on the same night.
pub fn Diary.has_all_of(self, other: Diary) -> Bool {
  @latest == other.latest
    and other.entries.all((night, _) => other.is_covered_by(night, @entry(night).deeds))
}

// Returns false, and writes nothing, if that would erase anything.
pub fn Diary.write(edit self, night: Night, entry: Entry) -> Bool {
  claim result == (old self).is_covered_by(night, entry.deeds)
  claim if result { @entry(night) == entry } else { identical(self, old self) }
  claim every other: Night { (old self).is_covered_by(other, @entry(other).deeds) }
  claim every other: Night { other == night or @entry(other) == (old self).entry(other) }

  // One more deed is always accepted.
  claim if entry.deeds.size > 0
      and entry.deeds[..entry.deeds.size - 1] == (old self).entry(night).deeds {
    result
  }

  if not @is_covered_by(night, entry.deeds) { return false }
  @entries[night] = entry
  @latest = night
  true
}

// Takes each night that another diary has played further. Where the two have gone different ways,
// this one's stands.
pub fn Diary.take_in(edit self, other: Diary) {
  claim every night, entry in other.entries {
    if (old self).is_covered_by(night, entry.deeds) {
      @entry(night) == entry
    } else {
      @entry(night) == (old self).entry(night)
    }
  }

  for night, entry in other.entries {
    invariant every each_night, theirs in other.entries {
      if not _rest.has(each_night) and (old self).is_covered_by(each_night, theirs.deeds) {
        @entry(each_night) == theirs
      } else {
        @entry(each_night) == (old self).entry(each_night)
      }
    }

    _ = @write(night, entry)
  }

  @latest = other.latest
}

// The chosen nights, the stray ones that have been visited, and one stray night that hasn't.
pub fn Diary.nights_on_offer(self) -> List<Night> {
  var offered = Set.of(List.filled_by(nights.chosen_count, index => Night(index + 1)))
  for night in @entries.keys() + [@latest] { offered.add(night) }
  var fresh: Night = nights.chosen_count + 1
  while offered.has(fresh) { fresh += 1 }
  offered.add(fresh)
  offered.keys().sorted()
}

// The nights on which a missed step may have been found, in order. This needs no solving.
pub fn Diary.nights_with_guesses(self) -> List<Night> {
  @entries.keys()
    .filter(night => @entries[night].deeds.any(deed => deed is :guess(_) | :give_up))
    .sorted()
}

// A deed that isn't allowed is damage, and any after it were done from an unknown position.
pub fn replay(night: Night, deeds: [Deed]) -> Progress {
  // Nothing is skipped or made up, and it stops only at a deed that isn't allowed.
  claim result.deeds.size <= deeds.size and result.deeds == deeds[..result.deeds.size]
  claim if deeds.get(result.deeds.size) is some(next) { not result.allows(next) }

  var solver = Solver()
  var progress = Progress(nights.dream_for(night, edit solver))
  for index, deed in deeds {
    invariant progress.deeds == deeds[..index]

    if not progress.allows(deed) { break }
    progress.apply(deed, edit solver)
  }

  progress
}

// The diary with each of these nights cut short at its first deed that isn't allowed. Finding that
// means solving the night, which is too slow to do for them all whenever a diary is read.
pub fn mended(diary: Diary, damaged: Set<Night>) -> Diary {
  claim result.latest == diary.latest
  claim every night: Night {
    damaged.has(night) or result.entry(night) == diary.entry(night)
  }

  claim every night: Night { result.is_covered_by(night, diary.entry(night).deeds) }

  var entries = diary.entries
  for night in damaged {
    written = diary.entries.get(night) else continue
    entries[night] = Entry.of(replay(night, written.deeds))
  }

  Diary { latest: diary.latest, entries }
}

// Reads a saved diary, or as much as can be read of a damaged one, so that damage to one night
// costs no other.
pub fn read(text: Str) -> Diary? {
  claim if json.try_decode<Diary>(text) is some(whole) and not whole.entries.is_empty() {
    result == whole
  }

  whole = json.try_decode<Diary>(text) else return salvage(text)

  // A diary also reads as empty if the name of its list of nights is damaged.
  if whole.entries.is_empty() { salvage(text) else whole } else { whole }
}

// Whether any of a saved text can't be read. That includes a name that no diary has, which `read`
// passes over, with whatever was saved under it.
pub fn is_damaged(text: Str) -> Bool {
  _ = json.decode_strict<Diary>(text) catch _ { return true }
  false
}

// Damaged text may not be JSON, so this picks the nights out of it one by one. A saved diary is
// like {"latest":2,"entries":[[1,{"deeds":[{"play":4},"give_up"],"jolts":0}],[2,{"deeds":[]}]]}.
fn salvage(text: Str) -> Diary? {
  var copies = Map<Night, List<Text>>()
  for (night, saved) in split_nights(text) { copies.get_or_insert(night, []).push(saved) }
  var diary = Diary {}
  for night, texts in copies {
    if texts is [only] {
      _ = diary.write(night, read_entry(night, only))
    } else {
      rivals = texts.map(saved => Rival.of(night, saved))
      _ = diary.write(night, rivals[best(rivals)].entry)
    }
  }

  if diary.entries.is_empty() { return none }
  if text.cut_text(`"latest":`).1 is some(rest) and read_night(rest.cut(',').0) is some(night) {
    diary.latest = night
  }

  diary
}

// One of the copies of a night that's there more than once, as when another's number is damaged.
// It's whole if its deeds can all be read, and are all allowed on that night.
data Rival { entry: Entry, is_whole: Bool, replayed: Int }

fn Rival.of(night: Night, saved: Str) -> Rival {
  deeds = read_entry(night, saved).deeds
  played = Entry.of(replay(night, deeds))
  (list, after) = cut_deeds(saved)
  is_whole = after is not none and json.try_decode<List<Deed>>("[{list}]") == played.deeds

  // Its saved counts may be another night's.
  Rival { entry: Entry { ..played, deeds }, is_whole, replayed: played.deeds.size }
}

// Which of them stands.
fn best(rivals: [Rival]) -> Int {
  require not rivals.is_empty()
  claim 0 <= result < rivals.size

  // A whole copy is never lost to a damaged one.
  claim rivals[result].is_whole == rivals.any(rival => rival.is_whole)

  // Among its like, none goes further, and none before it goes as far.
  claim every index, rival in rivals {
    rival.is_whole != rivals[result].is_whole
      or rival.replayed < rivals[result].replayed
      or (rival.replayed == rivals[result].replayed and index >= result)
  }

  var found = 0
  for index, rival in rivals {
    leader = rivals[found]
    if (rival.is_whole, rival.replayed) > (leader.is_whole, leader.replayed) { found = index }
  }

  found
}

// Each night, with all the text between its number and the next night. Nothing else in a diary
// begins with a bracket, a number and a comma.
fn split_nights(text: Str) -> List<(Night, Text)> {
  var found = List<(Night, Text)>()
  for piece in text.split('[') {
    (number, after) = piece.cut(',')
    if read_night(number) is some(night) and after is some(rest) and rest.trim().starts_with("\{") {
      found.push((night, rest))
    } else if not found.is_empty() {
      found[found.size - 1].1.add("[{piece}")
    }
  }

  found
}

fn read_night(saved: Str) -> Night? { Night.of(try saved.trim().to_int()) }

fn read_entry(night: Night, saved: Str) -> Entry {
  up_to_last_brace = saved.cut_last(']').0.cut_last('}').0
  json.try_decode<Entry>(up_to_last_brace + "}") else mend(night, saved)
}

// The inside of an entry's list of deeds, and what follows if the list is closed.
fn cut_deeds(entry: Str) -> (Str, Str?) { (entry.cut('[').1 else "").cut(']') }

// Keeps the deeds before the first that can't be read. Any after it were done from an unknown
// position.
fn mend(night: Night, entry: Str) -> Entry {
  list = cut_deeds(entry).0
  var deeds = List<Deed>()
  for item in list.split(',') { deeds.push(json.try_decode<Deed>(item) else break) }
  Entry { ..Entry.of(replay(night, deeds)), deeds }
}
