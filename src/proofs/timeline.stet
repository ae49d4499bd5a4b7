// How a timeline's figures follow from those of its parts.
part of timeline

pub proof fn monitored_time_adds_up(first: [Entry], second: [Entry], max_gap: Duration) {
  require first.size > 0, second.size > 0
  claim monitored_micros(first + second, max_gap)
    == monitored_micros(first, max_gap)
      + monitored_micros(second, max_gap)
      + if is_watched(first[first.size - 1], second[0], max_gap) {
        second[0].at.micros() - first[first.size - 1].at.micros()
      } else {
        0
      }

  if second.size > 1 {
    monitored_time_adds_up(first, second[..second.size - 1], max_gap)
  }
}

// What a run of readings adds to those before it.
pub proof fn run_extends(first: [Entry], run: [Entry]) {
  require run.size > 0, has_no_hole(run)
  claim holes(first + run) == holes(first) + holes_before(first, run[0])
  claim if skips_batch(first, run[0]) {
    last_run(first + run) == loads(run) and ended_half_cycles(first + run) == half_cycles(first)
  } else {
    last_run(first + run) == last_run(first) + loads(run)
      and ended_half_cycles(first + run) == ended_half_cycles(first)
  }

  earlier = run[..run.size - 1]
  if run.size > 1 { run_extends(first, earlier) }
}

// Whether the first `count` entries are those up to `time`.
pub spec fn splits_at(entries: [Entry], count: Int, time: Moment) -> Bool {
  0 <= count <= entries.size
    and (count == 0 or entries[count - 1].at <= time)
    and (count == entries.size or entries[count].at > time)
}

proof fn all_are_by(entries: [Entry], max_gap: Duration, time: Moment) {
  require is_in_order(entries), splits_at(entries, entries.size, time)
  claim up_to(entries, time) == entries and holes_by(entries, time) == holes(entries)
  claim monitored_micros_by(entries, max_gap, time) == monitored_micros(entries, max_gap)

  if entries.size > 0 { all_are_by(entries[..entries.size - 1], max_gap, time) }
}

// Of the readings after `time`, only the first makes any difference.
pub proof fn only_next_matters(entries: [Entry], count: Int, max_gap: Duration, time: Moment) {
  require is_in_order(entries), splits_at(entries, count, time)

  spec seen = entries[..count]
  claim up_to(entries, time) == seen
  claim holes_by(entries, time)
    == holes(seen)
      + if count < entries.size and seen.last()?.at != time {
        holes_before(seen, entries[count])
      } else {
        []
      }

  claim monitored_micros_by(entries, max_gap, time)
    == monitored_micros(seen, max_gap)
      + if 0 < count < entries.size and is_watched(entries[count - 1], entries[count], max_gap) {
        time.micros() - entries[count - 1].at.micros()
      } else {
        0
      }

  if count < entries.size {
    earlier = entries[..entries.size - 1]
    only_next_matters(earlier, count, max_gap, time)
    prove every at in count..entries.size { entries[at].at > time }
  }
}

proof fn another_entry_never_costs_less(
  entries: [Entry],
  next: Entry,
  limits: endurance.Table,
  measure: Measure,
) {
  require measure is :wear | :half_cycles | :beyond
  claim limits.cost_of_all(measure, half_cycles(entries + [next]))
    >= limits.cost_of_all(measure, half_cycles(entries))

  // Rainflow's lemma holds for any cost that rises with the size.
  endurance.larger_cycles_never_cost_less(limits, measure)
  run = if skips_batch(entries, next) { [] } else { last_run(entries) }
  rainflow.another_load_never_costs_less(run, next.load, size => limits.cost(measure, size))
}

pub proof fn cost_never_falls(
  entries: [Entry],
  limits: endurance.Table,
  measure: Measure,
  from: Moment,
  until: Moment,
) {
  require is_in_order(entries), from <= until, measure is :wear | :half_cycles | :beyond
  claim 0 <= cost_by(entries, limits, measure, from) <= cost_by(entries, limits, measure, until)

  last = entries.last() else return
  earlier = entries[..entries.size - 1]
  cost_never_falls(earlier, limits, measure, from, until)
  another_entry_never_costs_less(up_to(earlier, until), last, limits, measure)
  if last.at <= from {
    all_are_by(earlier, 0s, from)
    all_are_by(earlier, 0s, until)
  }
}

// No time before the first reading is monitored, and none counts twice.
pub proof fn monitored_time_is_bounded(entries: [Entry], max_gap: Duration, time: Moment) {
  require is_in_order(entries)
  claim if entries.first() is some(first) and first.at <= time {
    up_to(entries, time).first()?.at == first.at
      and 0
        <= monitored_micros_by(entries, max_gap, time)
        <= min(time, entries[entries.size - 1].at).micros() - first.at.micros()
  } else {
    up_to(entries, time).is_empty() and monitored_micros_by(entries, max_gap, time) == 0
  }

  if entries.size > 0 {
    monitored_time_is_bounded(entries[..entries.size - 1], max_gap, time)
  }
}

// One moment that wasn't monitored is enough to show in the total.
pub proof fn no_lapse_is_hidden(
  entries: [Entry],
  max_gap: Duration,
  from: Moment,
  lapse: Moment,
  until: Moment,
) {
  require is_in_order(entries), from < lapse <= until, not is_monitored_at(entries, max_gap, lapse)
  claim unmonitored_micros(entries, max_gap, from, until) > 0

  if entries.size > 0 { lapse_is_left_out(entries, max_gap, from, lapse, until) }
}

proof fn lapse_is_left_out(
  entries: [Entry],
  max_gap: Duration,
  from: Moment,
  lapse: Moment,
  until: Moment,
) {
  require is_in_order(entries), from < lapse <= until, not is_monitored_at(entries, max_gap, lapse)
  require entries.size > 0

  spec end = entries[entries.size - 1].at
  claim monitored_micros_by(entries, max_gap, until)
      - monitored_micros_by(entries, max_gap, from)
      + (if lapse <= end { 1 } else { 0 })
    <= min(until, end).micros() - min(from, end).micros()

  if entries.size > 1 {
    lapse_is_left_out(entries[..entries.size - 1], max_gap, from, lapse, until)
  }
}

proof fn hole_parts_the_runs(before: [Entry], after: [Entry]) {
  require after.size > 0, skips_batch(before, after[0])
  claim last_run(before + after) == last_run(after)
  claim ended_half_cycles(before + after) == half_cycles(before) + ended_half_cycles(after)

  earlier = after[..after.size - 1]
  if after.size > 1 { hole_parts_the_runs(before, earlier) }
}
