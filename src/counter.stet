// Follows one cable's counted readings through time, and breaks the count wherever a batch is
// missing.
part proofs/counter

import ./arrivals { Intake, Numbers }
import ./endurance { Measure, Rating }
import ./meter { Meter }
import ./outline { Outline }
import ./rainflow
import ./stretch { monitored_between, Stretch }
import ./timeline { Entries, Entry, History }

// The earliest reading that will be counted and isn't yet. `Arrivals.run_of` gives its run.
pub data NextCounted { run: Int, at: Moment }

// A cable's totals, from its first reading up to and including the time `at`.
pub data Snapshot {
  at: Moment,
  first_at: Moment?,
  last_at: Moment?,
  monitored: Duration,
  rating: Rating,
  outline: Outline?,

  // These are from the `Intake` at that time.
  missing: List<Numbers>,
  excluded: Int,
}

pub type Counter {
  pub readonly max_gap: Duration,
  first_at: Moment? = none,
  last_at: Moment? = none,
  run: Int = 0,
  monitored: Duration = 0s,
  pub readonly meter: Meter,
  outline: Outline? = none,
}
  claim match (@first_at, @last_at) {
    (some(first), some(last)) => 0s <= @monitored <= last - first
    (none, none) => @monitored == 0s
    else => false
  }

pub fn Counter.new(max_gap: Duration, limits: endurance.Table) -> Counter {
  claim result.has_settings(max_gap, limits) and result.follows([])

  Counter { max_gap, meter: Meter(limits) }
}

pub fn Counter.add(edit self, run: Int, stretch: Stretch, later: Outline) {
  require if @last_at is some(last) { last < stretch.first_at }

  // Reports rest on these: each reading is counted once, in its turn.
  claim @has_settings(old @max_gap, old @meter.limits)
  claim every earlier: Entries, added: Entries {
    if (old self).follows(earlier.all)
        and stretch.sums_up(added.all, @max_gap)
        and later.describes(added.all)
        and every entry in added.all { entry.batch == 2 * run } {
      @follows(earlier.all + added.all)
    }
  } by {
    timeline.run_extends(earlier.all, added.all)
    if earlier.all.size > 0 {
      timeline.monitored_time_adds_up(earlier.all, added.all, @max_gap)
    }

    is_new_run = timeline.skips_batch(earlier.all, added.all[0])
    carried = if is_new_run { [] } else { timeline.last_run(earlier.all) }
    loads = timeline.loads(added.all)
    prove timeline.last_run(earlier.all + added.all) == carried + loads

    // Which peaks stay open is the same whatever they cost.
    rainflow.each_half_cycle_costs_once(carried, loads, stretch.tally, _ => 0)
    prove every measure: Measure {
      @meter.rating.amount(measure)
        == @meter.limits.cost_of_all(measure, timeline.half_cycles(earlier.all + added.all))
    } by {
      rainflow.each_half_cycle_costs_once(
        carried,
        loads,
        stretch.tally,
        size => @meter.limits.cost(measure, size),
      )
    }
  }

  // After a missing batch, the count starts again and the time in between isn't monitored.
  // Otherwise, unfinished cycles are carried over. This holds even if the stretch isn't true.
  claim if run > old @run {
    @meter.open == rainflow.open_after_all([], stretch.tally.open)
      and @monitored == old @monitored + stretch.monitored
  } else {
    @meter.open == rainflow.open_after_all(old @meter.open, stretch.tally.open)
  }

  if run > @run {
    @meter.restart()
  } else if @last_at is some(last) {
    @monitored += monitored_between(last, stretch.first_at, @max_gap)
  }

  @meter.append(stretch.tally)
  @monitored += stretch.monitored
  @outline = outline.join(@outline, later)
  @first_at = @first_at else stretch.first_at
  @last_at = stretch.last_at
  @run = run
}

// Every counted reading up to the intake's time has to have been added, and no later one. A report
// takes two of these for each stage, so keep its work from growing with the history.
pub fn Counter.snapshot(self, intake: Intake, upcoming: NextCounted?) -> Snapshot {
  require if @last_at is some(last) { last <= intake.at }
  require if upcoming is some(next) { intake.at < next.at }

  claim result.at == intake.at
  claim every history: History, seen: Entries {
    if @follows(seen.all)
        and intake.describes(history)
        and is_cut(history.counted, seen.all, intake.at, upcoming, @max_gap) {
      result.describes(history, @max_gap, @meter.limits)
    }
  } by {
    timeline.only_next_matters(history.counted, seen.all.size, @max_gap, intake.at)
  }

  // The time since the last reading depends on what comes next.
  var monitored = @monitored
  if @last_at is some(last) and upcoming is some(next) and @is_monitored_up_to(next) {
    monitored += intake.at - last
  }

  Snapshot {
    at: intake.at,
    first_at: @first_at,
    last_at: @last_at,
    monitored,
    rating: @meter.rating,
    outline: @outline,
    missing: intake.missing,
    excluded: intake.excluded,
  }
}

// Whether the time from the latest reading to this one would be monitored.
pub fn Counter.is_monitored_up_to(self, next: NextCounted) -> Bool {
  @last_at is some(last) and next.run <= @run and monitored_between(last, next.at, @max_gap) > 0s
}
