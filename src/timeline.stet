// What a cable's figures have to be, in terms of one plain list of all its readings. Claims compare
// the code with this, and none of it runs.
part proofs/timeline, proofs/counted

import ./batch { Reading }
import ./endurance { Measure }
import ./rainflow { Load }
import ./span { Span }

// A reading, and the number of the batch that it came in.
pub spec data Entry { batch: Int, at: Moment, load: Load }

// This lets an `every` cover more entries than a List could hold.
pub spec data Entries { all: List<Entry> }

pub spec fn numbered(batch: Int, readings: [Reading]) -> [Entry] {
  readings.map(reading => Entry { batch, at: reading.at, load: reading.load })
}

pub spec fn loads(entries: [Entry]) -> [Load] { entries.map(entry => entry.load) }

pub spec fn last_batch(entries: [Entry]) -> Int { entries.last()?.batch else 0 }

// Whether a batch is missing between these entries and the next.
pub spec fn skips_batch(earlier: [Entry], next: Entry) -> Bool {
  next.batch > last_batch(earlier) + 1
}

pub spec fn has_no_hole(entries: [Entry]) -> Bool {
  every at in 1..entries.size { entries[at].batch <= entries[at - 1].batch + 1 }
}

// Whether the time between two successive readings was monitored.
pub spec fn is_watched(earlier: Entry, next: Entry, max_gap: Duration) -> Bool {
  next.batch <= earlier.batch + 1 and next.at - earlier.at <= max_gap
}

// How much of the time from the first entry to the last was monitored.
pub spec fn monitored_micros(entries: [Entry], max_gap: Duration) -> Int {
  if entries.size < 2 { return 0 }
  (earlier, last) = (entries[entries.size - 2], entries[entries.size - 1])
  monitored_micros(entries[..entries.size - 1], max_gap)
    + if is_watched(earlier, last, max_gap) { last.at.micros() - earlier.at.micros() } else { 0 }
}

pub spec fn is_in_order(entries: [Entry]) -> Bool {
  every at in 1..entries.size { entries[at - 1].at < entries[at].at }
}

pub spec fn up_to(entries: [Entry], time: Moment) -> [Entry] {
  entries.filter(entry => entry.at <= time)
}

// The loads since the latest missing batch.
pub spec fn last_run(entries: [Entry]) -> [Load] {
  last = entries.last() else return []
  earlier = entries[..entries.size - 1]
  if skips_batch(earlier, last) { [last.load] } else { last_run(earlier) + [last.load] }
}

// The half cycles of the runs before that one.
pub spec fn ended_half_cycles(entries: [Entry]) -> [Int] {
  last = entries.last() else return []
  earlier = entries[..entries.size - 1]
  ended_half_cycles(earlier)
    + if skips_batch(earlier, last) { rainflow.half_cycles(last_run(earlier)) } else { [] }
}

// The size of each half cycle. Each run of batches with none missing is counted by itself.
pub spec fn half_cycles(entries: [Entry]) -> [Int] {
  ended_half_cycles(entries) + rainflow.half_cycles(last_run(entries))
}

// The batches `first` to `last`, which haven't arrived.
pub spec data Hole { first: Int, last: Int }

pub spec fn holes_before(earlier: [Entry], next: Entry) -> [Hole] {
  if skips_batch(earlier, next) {
    [Hole { first: last_batch(earlier) + 1, last: next.batch - 1 }]
  } else {
    []
  }
}

pub spec fn holes(entries: [Entry]) -> [Hole] {
  last = entries.last() else return []
  holes(entries[..entries.size - 1]) + holes_before(entries[..entries.size - 1], last)
}

pub spec fn is_covered(spans: [Span], time: Moment) -> Bool {
  any span in spans { span.from <= time <= span.until }
}

pub spec fn excluded(entries: [Entry], spans: [Span]) -> [Entry] {
  entries.filter(entry => is_covered(spans, entry.at))
}

// What a gauge would have sent if it had never taken the excluded readings. A batch has arrived
// even if all of it is excluded, so the batches are numbered anew: each run with none missing
// becomes one even-numbered batch, and each hole becomes the odd one between.
pub spec fn counted(entries: [Entry], spans: [Span]) -> [Entry] {
  last = entries.last() else return []
  counted(entries[..entries.size - 1], spans)
    + if is_covered(spans, last.at) {
      []
    } else {
      [Entry { ..last, batch: 2 * holes(entries).size }]
    }
}

// All of a cable's readings, and the two kinds that they're made of.
pub spec data History { saved: List<Entry>, counted: List<Entry>, excluded: List<Entry> }

pub spec fn history(entries: [Entry], spans: [Span]) -> History {
  History { saved: entries, counted: counted(entries, spans), excluded: excluded(entries, spans) }
}

// The holes that may hide a reading at or before `time`.
pub spec fn holes_by(entries: [Entry], time: Moment) -> [Hole] {
  last = entries.last() else return []
  earlier = entries[..entries.size - 1]
  is_too_late = earlier.last() is some(previous) and previous.at >= time
  holes_by(earlier, time) + if is_too_late { [] } else { holes_before(earlier, last) }
}

// How much of all the time up to `time` was monitored.
pub spec fn monitored_micros_by(entries: [Entry], max_gap: Duration, time: Moment) -> Int {
  if entries.size < 2 { return 0 }
  (earlier, last) = (entries[entries.size - 2], entries[entries.size - 1])
  share = max(0, min(last.at.micros(), time.micros()) - earlier.at.micros())
  monitored_micros_by(entries[..entries.size - 1], max_gap, time)
    + if is_watched(earlier, last, max_gap) { share } else { 0 }
}

// Whether the time just before `time` is between two readings that vouch for it.
pub spec fn is_monitored_at(entries: [Entry], max_gap: Duration, time: Moment) -> Bool {
  any next in 1..entries.size {
    entries[next - 1].at < time <= entries[next].at
      and is_watched(entries[next - 1], entries[next], max_gap)
  }
}

// How much of the time after `from`, up to `until`, wasn't monitored.
pub spec fn unmonitored_micros(
  entries: [Entry],
  max_gap: Duration,
  from: Moment,
  until: Moment,
) -> Int {
  (until.micros() - from.micros())
    - (monitored_micros_by(entries, max_gap, until) - monitored_micros_by(entries, max_gap, from))
}

// What the readings up to `time` come to.
pub spec fn cost_by(
  entries: [Entry],
  limits: endurance.Table,
  measure: Measure,
  time: Moment,
) -> Int {
  limits.cost_of_all(measure, half_cycles(up_to(entries, time)))
}

// The same readings give the same counts at any time, however they were split into batches.
pub proof fn splitting_makes_no_difference(one: [Entry], other: [Entry], time: Moment) {
  require is_in_order(one), has_no_hole(one), has_no_hole(other), one.size == other.size
  require every at, entry in one { entry.at == other[at].at and entry.load == other[at].load }
  claim half_cycles(up_to(one, time)) == half_cycles(up_to(other, time))

  last = one.last() else return
  if last.at > time {
    splitting_makes_no_difference(one[..one.size - 1], other[..other.size - 1], time)
  } else {
    all_are_by(one, 0s, time)
    all_are_by(other, 0s, time)
    run_extends([], one)
    run_extends([], other)
    prove loads(one) == loads(other)
  }
}

// What comes before a missing batch and what comes after it are counted as if the other weren't
// there.
pub proof fn no_cycle_spans_a_hole(before: [Entry], after: [Entry]) {
  require after.size > 0, skips_batch(before, after[0])
  claim half_cycles(before + after) == half_cycles(before) + half_cycles(after)

  hole_parts_the_runs(before, after)
}

// With no batch missing, the counts are those of a gauge that never took the excluded readings,
// however either of them split its batches.
pub proof fn excluded_readings_make_no_difference(
  entries: [Entry],
  spans: [Span],
  other: [Entry],
  time: Moment,
) {
  spec kept = entries.filter(entry => not is_covered(spans, entry.at))

  require is_in_order(entries), has_no_hole(entries), has_no_hole(other), other.size == kept.size
  require every at, entry in kept { entry.at == other[at].at and entry.load == other[at].load }

  claim half_cycles(up_to(counted(entries, spans), time)) == half_cycles(up_to(other, time))

  one_run_is_one_batch(entries, spans)
  splitting_makes_no_difference(counted(entries, spans), other, time)
}

// With no exclusions, numbering the batches anew changes no figure.
pub proof fn as_received_is_as_saved(entries: [Entry], max_gap: Duration, time: Moment) {
  require is_in_order(entries)
  claim half_cycles(up_to(counted(entries, []), time)) == half_cycles(up_to(entries, time))
  claim monitored_micros_by(counted(entries, []), max_gap, time)
    == monitored_micros_by(entries, max_gap, time)

  numbering_keeps_the_runs(entries, max_gap, time)
  last = entries.last() else return
  if last.at > time {
    as_received_is_as_saved(entries[..entries.size - 1], max_gap, time)
  } else {
    counted_is_in_order(entries, [])
    all_are_by(entries, 0s, time)
    all_are_by(counted(entries, []), 0s, time)
  }
}

pub proof fn excluding_never_adds_monitored_time(
  entries: [Entry],
  spans: [Span],
  max_gap: Duration,
  time: Moment,
) {
  require is_in_order(entries), is_monitored_at(counted(entries, spans), max_gap, time)
  claim is_monitored_at(entries, max_gap, time)

  gaps_only_widen(entries, spans, max_gap, time)
}

// Whatever is excluded, the readings on each side of a missing batch are still counted apart.
pub proof fn excluding_never_closes_a_hole(before: [Entry], after: [Entry], spans: [Span]) {
  spec all = counted(before + after, spans)
  spec earlier = counted(before, spans)

  require after.size > 0, skips_batch(before, after[0])

  claim earlier.is_prefix_of(all)
    and half_cycles(all) == half_cycles(earlier) + half_cycles(all[earlier.size..])

  hole_keeps_its_place(before, after, spans)
  numbers_follow_the_holes(before, spans)
  if all.size > earlier.size { no_cycle_spans_a_hole(earlier, all[earlier.size..]) }
}
