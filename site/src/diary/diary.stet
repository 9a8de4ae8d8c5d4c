// The travel diary. An entry holds only its landmark's plot, and the name and position are looked
// up from that, so the diary can't disagree with the window.
import json { Json }
import ../gaze { Side }
import ../land/plots { Plot }
import ./reappearance_watch { absence_chains }

// Where the train was, the hour since the journey's first midnight, and the distance in meters.
pub data Sighting { chain: Size, hour: Int, side: Side, distance: Int }
Sighting is Json

// `arrival` is the chain where the train stopped, if the landmark turned out to have a station.
pub data Entry {
  key plot: Plot,
  noted: Sighting,
  again: List<Sighting> = [],
  arrival: Size? = none,
}

Entry is Json

pub fn Entry.last_chain(self) -> Int { @again.last()?.chain else @noted.chain }

// A church that was noted from its own platform has no arrival to look forward to.
pub fn Entry.awaits_arrival(self, chain: Int) -> Bool { @arrival is none and @noted.chain < chain }

pub type Diary { pub readonly entries: List<Entry> }
  // No landmark has two entries.
  // allow(slow-guard): each entry takes a tap, so a diary has hundreds at most.
  claim every later in 0..@entries.size {
    every earlier in 0..later { @entries[earlier].plot != @entries[later].plot }
  }
  // Only crossing out ever loses anything that she has written, whatever methods are added later.
  // Restoring may bring back an earlier first sighting, so it has claims of its own.
  claim every method except [cross_out, restore] { loses_nothing(old self, self) }

spec fn loses_nothing(before: Diary, after: Diary) -> Bool {
  before.entries.size <= after.entries.size and every i, was in before.entries {
    now = after.entries[i]
    now.plot == was.plot
      and now.noted == was.noted
      and was.again.size <= now.again.size
      and now.again[..was.again.size] == was.again
      and (was.arrival is none or now.arrival == was.arrival)
  }
}

pub Diary is Json

pub fn Diary.new() -> Diary { Diary { entries: [] } }

pub fn Diary.has(self, plot: Plot) -> Bool { @entries.any(entry => entry.plot == plot) }

pub fn Diary.entry(self, plot: Plot) -> Entry? { @entries.first_where(entry => entry.plot == plot) }

// Returns false if the landmark is in the diary already.
pub fn Diary.add(edit self, entry: Entry) -> Bool {
  claim result == not old @has(entry.plot)
  claim @entries == if result { old @entries + [entry] } else { old @entries }

  if @has(entry.plot) { return false }
  @entries.push(entry)
  true
}

// Whether the diary has the same first sightings, and differs at most in one landmark's entry.
spec fn differs_only_in(before: Diary, after: Diary, plot: Plot) -> Bool {
  before.entries.size == after.entries.size and every i in 0..before.entries.size {
    after.entries[i].plot == before.entries[i].plot
      and after.entries[i].noted == before.entries[i].noted
      and (before.entries[i].plot == plot or after.entries[i] == before.entries[i])
  }
}

// Records that a landmark has reappeared. Returns false if it was never noted, or if this isn't a
// quarter of a mile past its last sighting, as can happen in a second tab.
pub fn Diary.see_again(edit self, plot: Plot, sighting: Sighting) -> Bool {
  claim differs_only_in(old self, self, plot)

  // One reappearance is never written down twice, however often that stretch is ridden.
  claim result == any was in old @entries {
    was.plot == plot and sighting.chain - (was.again.last() else was.noted).chain >= 20
  }

  claim every i, was in old @entries {
    if result and was.plot == plot {
      @entries[i].again == was.again + [sighting] and @entries[i].arrival == was.arrival
    } else {
      @entries[i] == was
    }
  }

  at = @entries.find_where(entry => entry.plot == plot) else return false
  if sighting.chain - @entries[at].last_chain() < absence_chains { return false }
  @entries[at].again.push(sighting)
  true
}

// Records that the train has stopped at a church's town. Returns false unless the church was noted
// on the way there, and this is news.
pub fn Diary.arrive(edit self, plot: Plot, chain: Size) -> Bool {
  claim differs_only_in(old self, self, plot)
  claim result == any was in old @entries {
    was.plot == plot and was.arrival is none and was.noted.chain < chain
  }

  claim every i, was in old @entries {
    if result and was.plot == plot {
      @entries[i].arrival == chain and @entries[i].again == was.again
    } else {
      @entries[i] == was
    }
  }

  at = @entries.find_where(entry => entry.plot == plot) else return false
  if not @entries[at].awaits_arrival(chain) { return false }
  @entries[at].arrival = chain
  true
}

pub fn Diary.cross_out(edit self, plot: Plot) -> Entry? {
  claim not @has(plot)
  claim every entry in old @entries { entry.plot == plot or @entries.has(entry) }
  claim every entry in @entries { (old @entries).has(entry) }

  // The whole entry is handed back, so that Undo can restore it.
  claim match result {
    some(entry) => entry.plot == plot and (old @entries).has(entry)
    none => @entries == old @entries
  }

  @entries.remove(try @entries.find_where(entry => entry.plot == plot))
}

// Whether an entry has the earlier of two first sightings, and all that either recorded afterward.
spec fn unites(whole: Entry, one: Entry, other: Entry) -> Bool {
  whole.plot == one.plot
    and (whole.noted == one.noted or whole.noted == other.noted)
    and whole.noted.chain == min(one.noted.chain, other.noted.chain)
    and whole.arrival == (if one.arrival is none { other.arrival } else { one.arrival })
    and is_permutation(whole.again, one.again + other.again)
    and every i in 1..whole.again.size { whole.again[i - 1].chain <= whole.again[i].chain }
}

// Puts back an entry that was crossed out, even if its landmark has been noted afresh since.
pub fn Diary.restore(edit self, entry: Entry) {
  claim if old @has(entry.plot) {
    @entries.size == old @entries.size
  } else {
    @entries == old @entries + [entry]
  }

  claim every i, was in old @entries {
    if was.plot == entry.plot { unites(@entries[i], entry, was) } else { @entries[i] == was }
  }

  at = @entries.find_where(other => other.plot == entry.plot) else return @entries.push(entry)
  edit kept = @entries[at]
  if entry.noted.chain <= kept.noted.chain { kept.noted = entry.noted }
  if entry.arrival is not none { kept.arrival = entry.arrival }
  kept.again.extend(entry.again)
  kept.again.sort_by(sighting => sighting.chain)
}

pub fn Diary.newest_first(self) -> List<Entry> {
  claim is_permutation(result, @entries)
  claim every i in 1..result.size { result[i - 1].noted.chain >= result[i].noted.chain }

  @entries.reversed().sorted_by(entry => -entry.noted.chain)
}

// Each line has its own country, and so its own diary.
pub data Shelf { diaries: Map<Int, Diary> = Map() }
Shelf is Json

pub fn Shelf.open(edit self, line: Int) -> edit Diary { @diaries.get_or_insert(line, Diary()) }
