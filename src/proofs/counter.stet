// What it means for a count to agree with a cable's timeline.
part of counter

// Whether every part of the snapshot is what these readings come to at its time.
pub spec fn Snapshot.describes(
  self,
  entries: [Entry],
  max_gap: Duration,
  limits: endurance.Table,
) -> Bool {
  seen = timeline.up_to(entries, @at)
  @first_at == seen.first()?.at
    and @last_at == seen.last()?.at
    and @monitored.micros() == timeline.monitored_micros_by(entries, max_gap, @at)
    and limits.rates(@rating, timeline.half_cycles(seen))
    and outline.is_outline_of(@outline, seen)
    and lists_holes(@missing, timeline.holes_by(entries, @at))
}

pub spec fn lists_holes(missing: [Numbers], holes: [Hole]) -> Bool {
  missing.size == min(holes.size, 100) and every at, numbers in missing {
    numbers.first == holes[at].first and numbers.last == holes[at].last
  }
}

pub spec fn Piece.covers(self, entries: [Entry], max_gap: Duration) -> Bool {
  @stretch.sums_up(entries, max_gap)
    and @outline.describes(entries)
    and @batches.first == entries[0].batch
    and @batches.last == timeline.last_batch(entries)
}

pub spec fn Counter.has_settings(self, max_gap: Duration, limits: endurance.Table) -> Bool {
  @max_gap == max_gap and identical(@meter.limits, limits)
}

// Whether it has counted just these readings.
pub spec fn Counter.follows(self, entries: [Entry]) -> Bool {
  @first_at == entries.first()?.at
    and @last_at == entries.last()?.at
    and @last_batch == timeline.last_batch(entries)
    and lists_holes(@missing, timeline.holes(entries))
    and @monitored.micros() == timeline.monitored_micros(entries, @max_gap)
    and @meter.counts(timeline.ended_half_cycles(entries), timeline.last_run(entries))
    and outline.is_outline_of(@outline, entries)
}

// Whether `upcoming` is the entry that comes after those that were `seen`.
pub spec fn is_next(entries: [Entry], seen: [Entry], upcoming: Upcoming?) -> Bool {
  seen.is_prefix_of(entries)
    and if upcoming is some(next) {
      seen.size < entries.size
        and next.batch == entries[seen.size].batch
        and next.at == entries[seen.size].at
    } else {
      seen.size == entries.size
    }
}

// The same, where those that were seen are all those up to `time`.
pub spec fn is_cut(entries: [Entry], seen: [Entry], time: Moment, upcoming: Upcoming?) -> Bool {
  timeline.is_in_order(entries)
    and is_next(entries, seen, upcoming)
    and timeline.splits_at(entries, seen.size, time)
}
