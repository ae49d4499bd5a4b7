// What a cable's figures have to be, in terms of one plain list of all its readings. Claims compare
// the code with this, and none of it runs.
part proofs/timeline

import ./batch { Reading }
import ./rainflow { Load }

// A reading, and the number of the batch that it came in.
pub spec data Entry { batch: Int, at: Moment, load: Load }

// This lets an `every` cover more entries than a List could hold.
pub spec data Entries { all: List<Entry> }

pub spec fn numbered(batch: Int, readings: [Reading]) -> [Entry] {
  readings.map(reading => Entry { batch, at: reading.at, load: reading.load })
}

pub spec fn loads(entries: [Entry]) -> [Load] { entries.map(entry => entry.load) }

pub spec fn last_batch(entries: [Entry]) -> Int { entries.last()?.batch else 0 }

// Whether a batch is missing between these entries and the next.
pub spec fn skips_batch(earlier: [Entry], next: Entry) -> Bool {
  next.batch > last_batch(earlier) + 1
}

pub spec fn has_no_hole(entries: [Entry]) -> Bool {
  every at in 1..entries.size { entries[at].batch <= entries[at - 1].batch + 1 }
}

// Whether the time between two successive readings was monitored.
pub spec fn is_watched(earlier: Entry, next: Entry, max_gap: Duration) -> Bool {
  next.batch <= earlier.batch + 1 and next.at - earlier.at <= max_gap
}

// How much of the time from the first entry to the last was monitored.
pub spec fn monitored_micros(entries: [Entry], max_gap: Duration) -> Int {
  if entries.size < 2 { return 0 }
  (earlier, last) = (entries[entries.size - 2], entries[entries.size - 1])
  monitored_micros(entries[..entries.size - 1], max_gap)
    + if is_watched(earlier, last, max_gap) { last.at.micros() - earlier.at.micros() } else { 0 }
}
