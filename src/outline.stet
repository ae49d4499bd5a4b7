// How many readings there are in some stretch of time, and which are the lowest and the highest.
import ./batch { Reading }
import ./timeline { Entries, Entry }

// The earliest reading wins a tie.
pub data Outline { count: Int, lowest: Reading, highest: Reading }

pub fn Outline.new(readings: [Reading]) -> Outline {
  require readings.size > 0
  claim every number: Int { result.describes(timeline.numbered(number, readings)) }

  var lowest = readings[0], highest = readings[0]
  for reading in readings {
    if is_lower(reading, lowest) { lowest = reading }
    if is_higher(reading, highest) { highest = reading }
  }

  Outline { count: readings.size, lowest, highest }
}

// Returns the outline of both sets of readings. There may be no earlier ones.
pub fn join(earlier: Outline?, later: Outline) -> Outline {
  claim every first: Entries, second: Entries {
    if is_outline_of(earlier, first.all) and later.describes(second.all) {
      result.describes(first.all + second.all)
    }
  }

  so_far = earlier else return later
  Outline {
    count: so_far.count + later.count,
    lowest: if is_lower(later.lowest, so_far.lowest) { later.lowest } else { so_far.lowest },
    highest: if is_higher(later.highest, so_far.highest) { later.highest } else { so_far.highest },
  }
}

fn is_lower(one: Reading, other: Reading) -> Bool {
  one.load < other.load or (one.load == other.load and one.at < other.at)
}

fn is_higher(one: Reading, other: Reading) -> Bool {
  one.load > other.load or (one.load == other.load and one.at < other.at)
}

pub spec fn Outline.describes(self, entries: [Entry]) -> Bool {
  opaque
  @count == entries.size
    and entries.any(entry => entry.at == @lowest.at and entry.load == @lowest.load)
    and entries.any(entry => entry.at == @highest.at and entry.load == @highest.load)
    and every entry in entries {
      @lowest.load <= entry.load <= @highest.load
        and (entry.load > @lowest.load or entry.at >= @lowest.at)
        and (entry.load < @highest.load or entry.at >= @highest.at)
    }
}

// There's no outline of no readings.
pub spec fn is_outline_of(outline: Outline?, entries: [Entry]) -> Bool {
  if outline is some(found) { found.describes(entries) } else { entries.is_empty() }
}
