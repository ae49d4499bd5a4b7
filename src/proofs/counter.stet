// What it means for a count to agree with a cable's timeline.
part of counter

// Whether every part of the snapshot is what these readings come to at its time.
pub spec fn Snapshot.describes(
  self,
  history: History,
  max_gap: Duration,
  limits: endurance.Table,
) -> Bool {
  seen = timeline.up_to(history.counted, @at)
  @first_at == seen.first()?.at
    and @last_at == seen.last()?.at
    and @monitored.micros() == timeline.monitored_micros_by(history.counted, max_gap, @at)
    and limits.rates(@rating, timeline.half_cycles(seen))
    and outline.is_outline_of(@outline, seen)
    and Intake { at: @at, missing: @missing, excluded: @excluded }.describes(history)
}

pub spec fn Counter.has_settings(self, max_gap: Duration, limits: endurance.Table) -> Bool {
  @max_gap == max_gap and identical(@meter.limits, limits)
}

// Whether it has counted just these readings, which are numbered as in `timeline.counted`.
pub spec fn Counter.follows(self, entries: [Entry]) -> Bool {
  @first_at == entries.first()?.at
    and @last_at == entries.last()?.at
    and 2 * @run == timeline.last_batch(entries)
    and @monitored.micros() == timeline.monitored_micros(entries, @max_gap)
    and @meter.counts(timeline.ended_half_cycles(entries), timeline.last_run(entries))
    and outline.is_outline_of(@outline, entries)
}

// Whether those that were `seen` are all the entries up to `time`, and `upcoming` is the next. It
// may be none if the time before the next wasn't monitored.
pub spec fn is_cut(
  entries: [Entry],
  seen: [Entry],
  time: Moment,
  upcoming: NextCounted?,
  max_gap: Duration,
) -> Bool {
  timeline.is_in_order(entries)
    and seen.is_prefix_of(entries)
    and timeline.splits_at(entries, seen.size, time)
    and if upcoming is some(next) {
      seen.size < entries.size
        and 2 * next.run == entries[seen.size].batch
        and next.at == entries[seen.size].at
    } else {
      seen.size == entries.size
        or seen.size == 0
        or not timeline.is_watched(entries[seen.size - 1], entries[seen.size], max_gap)
    }
}
