// What's saved between visits. A night is kept as the list of what the player did, and is played
// again to restore it, so a saved file can't hold a false verdict or an impossible position.
import json { Json }
import ./dream { keeps_branches }
import ./nights { Night }
import ./progress { Deed, Progress }
import ./solver { Solver }

// `jolts` and `is_won` are there so that the nights can be listed without solving them all.
pub data Entry { deeds: List<Deed> = [], jolts: Int = 0, is_won: Bool = false }
Entry is Json

pub fn Entry.of(progress: Progress) -> Entry {
  // The counts are of the whole map, wherever on it the player is now.
  spec moments = progress.dream.moments
  claim result.deeds == progress.deeds
  claim result.is_won == (any moment in moments { moment.position.winner() == :sleepers })
  claim result.jolts == moments.count(moment => moment.position.winner() == :shadows)

  Entry { deeds: progress.deeds, jolts: progress.jolts(), is_won: progress.is_won() }
}

// Every deed keeps the earlier branches, so none can take a win away.
pub proof fn won_stays_won(before: Progress, after: Progress) {
  require keeps_branches(before.dream, after.dream) and Entry.of(before).is_won
  claim Entry.of(after).is_won
}

pub type Diary { pub latest: Night = 1, entries: Map<Night, Entry> = Map() }
  // No deed that's been written is ever dropped or changed.
  claim every method { keeps_deeds(old @entries, @entries) }

pub Diary is Json

spec fn keeps_deeds(before: Map<Night, Entry>, after: Map<Night, Entry>) -> Bool {
  every night, written in before {
    after.get(night) is some(now)
      and written.deeds.size <= now.deeds.size
      and every i in 0..written.deeds.size { now.deeds[i] == written.deeds[i] }
  }
}

pub fn Diary.new() -> Diary { Diary {} }

// Whether it has no nights.
pub fn Diary.is_empty(self) -> Bool { @entries.is_empty() }

pub fn Diary.entry(self, night: Night) -> Entry { @entries.get(night) else Entry {} }

// Whether these deeds include all that's written for the night. They don't if another tab has
// played on.
pub fn Diary.is_covered_by(self, night: Night, deeds: [Deed]) -> Bool {
  written = @entry(night).deeds
  written.size <= deeds.size and deeds[..written.size] == written
}

// Whether it has every deed of another diary, and opens on the same night.
pub fn Diary.has_all_of(self, other: Diary) -> Bool {
  @latest == other.latest
    and other.entries.all((night, _) => other.is_covered_by(night, @entry(night).deeds))
}

// Returns false, and writes nothing, if that would erase anything.
pub fn Diary.write(edit self, night: Night, entry: Entry) -> Bool {
  claim result == (old self).is_covered_by(night, entry.deeds)
  claim if result { @entry(night) == entry } else { identical(self, old self) }
  claim every other: Night { other == night or @entry(other) == (old self).entry(other) }

  // One more deed is always accepted.
  claim if entry.deeds.size > 0
      and entry.deeds[..entry.deeds.size - 1] == (old self).entry(night).deeds {
    result
  }

  if not @is_covered_by(night, entry.deeds) { return false }
  @entries[night] = entry
  @latest = night
  true
}

// Takes each night that another diary has played further. Where the two have gone different ways,
// this one's stands.
pub fn Diary.take_in(edit self, other: Diary) {
  claim every night, entry in other.entries {
    if (old self).is_covered_by(night, entry.deeds) {
      @entry(night) == entry
    } else {
      @entry(night) == (old self).entry(night)
    }
  }

  for night, entry in other.entries {
    invariant every each_night, theirs in other.entries {
      if not _rest.has(each_night) and (old self).is_covered_by(each_night, theirs.deeds) {
        @entry(each_night) == theirs
      } else {
        @entry(each_night) == (old self).entry(each_night)
      }
    }

    _ = @write(night, entry)
  }

  @latest = other.latest
}

// The chosen nights, the stray ones that have been visited, and one stray night that hasn't.
pub fn Diary.nights_on_offer(self) -> List<Night> {
  var offered = Set.of(List.filled_by(nights.chosen_count, index => Night(index + 1)))
  for night in @entries.keys() + [@latest] { offered.add(night) }
  var fresh: Night = nights.chosen_count + 1
  while offered.has(fresh) { fresh += 1 }
  offered.add(fresh)
  offered.keys().sorted()
}

// The nights on which a missed step may have been found, in order. This needs no solving.
pub fn Diary.nights_with_guesses(self) -> List<Night> {
  @entries.keys()
    .filter(night => @entries[night].deeds.any(deed => deed is :guess(_) | :give_up))
    .sorted()
}

// A deed that isn't allowed is damage, and any after it were done from an unknown position.
pub fn replay(night: Night, deeds: [Deed]) -> Progress {
  // Nothing is skipped or made up, and it stops only at a deed that isn't allowed.
  claim result.deeds.size <= deeds.size and result.deeds == deeds[..result.deeds.size]
  claim if deeds.get(result.deeds.size) is some(next) { not result.allows(next) }

  var solver = Solver()
  var progress = Progress(nights.dream_for(night, edit solver))
  for index, deed in deeds {
    invariant progress.deeds == deeds[..index]

    if not progress.allows(deed) { break }
    progress.apply(deed, edit solver)
  }

  progress
}

// The diary with each of these nights cut short at its first deed that isn't allowed. Finding that
// means solving the night, which is too slow to do for them all whenever a diary is read.
pub fn cut_at_forbidden_deeds(diary: Diary, damaged: Set<Night>) -> Diary {
  claim result.latest == diary.latest
  claim every night: Night {
    damaged.has(night) or result.entry(night) == diary.entry(night)
  }

  claim every night: Night { result.is_covered_by(night, diary.entry(night).deeds) }

  var entries = diary.entries
  for night in damaged {
    written = diary.entries.get(night) else continue
    entries[night] = Entry.of(replay(night, written.deeds))
  }

  Diary { latest: diary.latest, entries }
}
