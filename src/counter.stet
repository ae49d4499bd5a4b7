// Follows one cable through time, and breaks the count wherever a batch is missing.
part proofs/counter

import json { Json }
import ./batch { Reading }
import ./endurance { Measure, Rating }
import ./meter { Meter }
import ./outline { Outline }
import ./rainflow
import ./stretch { monitored_between, Stretch }
import ./timeline { Entries, Entry, Hole }

// The batches `first` to `last`, including both.
pub data Numbers is Json { first: Int, last: Int }

// Readings from batches that follow on from each other. It may begin or end partway through one.
pub data Piece { batches: Numbers, stretch: Stretch, outline: Outline }

// The earliest reading that has arrived and isn't counted yet.
pub data Upcoming { batch: Int, at: Moment }

// A cable's totals, from its first reading up to and including the time `at`.
pub data Snapshot {
  at: Moment,
  first_at: Moment?,
  last_at: Moment?,
  monitored: Duration,
  rating: Rating,
  outline: Outline?,

  // The batches that haven't arrived, and may hold readings up to `at`.
  missing: List<Numbers>,
}

// A cable may have any number of holes, so only the first are listed.
const max_listed_holes = 100

pub type Counter {
  max_gap: Duration,
  first_at: Moment? = none,
  last_at: Moment? = none,
  last_batch: Int = 0,
  missing: List<Numbers> = [],
  monitored: Duration = 0s,
  meter: Meter,
  outline: Outline? = none,
}
  claim match (@first_at, @last_at) {
    (some(first), some(last)) => 0s <= @monitored <= last - first
    (none, none) => @monitored == 0s
    else => false
  }

pub fn Counter.new(max_gap: Duration, limits: endurance.Table) -> Counter {
  claim result.has_settings(max_gap, limits) and result.follows([])

  Counter { max_gap, meter: Meter(limits) }
}

pub fn Counter.add(edit self, piece: Piece) {
  require if @last_at is some(last) { last < piece.stretch.first_at }

  // A silence or a missing batch is never forgotten.
  claim if @is_unbroken() {
    (old self).is_unbroken()
      and piece.stretch.is_unbroken()
      and (old self).leads_to(piece.batches.first, piece.stretch.first_at)
  }

  // After a missing batch, the count starts again and the time in between isn't monitored.
  // Otherwise, unfinished cycles are carried over.
  claim if piece.batches.first > old @last_batch + 1 {
    @meter.open == rainflow.open_after_all([], piece.stretch.tally.open)
      and @monitored == old @monitored + piece.stretch.monitored
      and not @missing.is_empty()
  } else {
    @meter.open == rainflow.open_after_all(old @meter.open, piece.stretch.tally.open)
  }

  // Each reading is counted once, in its turn.
  claim @has_settings(old @max_gap, old @meter.limits)
  claim every earlier: Entries, added: Entries {
    if (old self).follows(earlier.all) and piece.covers(added.all, @max_gap) {
      @follows(earlier.all + added.all)
    }
  } by {
    timeline.run_extends(earlier.all, added.all)
    if earlier.all.size > 0 {
      timeline.monitored_time_adds_up(earlier.all, added.all, @max_gap)
    }

    is_new_run = timeline.skips_batch(earlier.all, added.all[0])
    carried = if is_new_run { [] } else { timeline.last_run(earlier.all) }
    loads = timeline.loads(added.all)
    prove timeline.last_run(earlier.all + added.all) == carried + loads

    // Which peaks stay open is the same whatever they cost.
    rainflow.each_half_cycle_costs_once(carried, loads, piece.stretch.tally, _ => 0)
    prove every measure: Measure {
      @meter.rating.amount(measure)
        == @meter.limits.cost_of_all(measure, timeline.half_cycles(earlier.all + added.all))
    } by {
      rainflow.each_half_cycle_costs_once(
        carried,
        loads,
        piece.stretch.tally,
        size => @meter.limits.cost(measure, size),
      )
    }
  }

  if @hole_before(piece.batches.first) is some(hole) {
    list_hole(edit @missing, hole)
    @meter.restart()
  } else if @last_at is some(last) {
    @monitored += monitored_between(last, piece.stretch.first_at, @max_gap)
  }

  @meter.append(piece.stretch.tally)
  @monitored += piece.stretch.monitored
  @outline = outline.join(@outline, piece.outline)
  @first_at = @first_at else piece.stretch.first_at
  @last_at = piece.stretch.last_at
  @last_batch = piece.batches.last
}

// Every reading up to `at` has to have been added, and no later one. A report takes two of these
// for each stage, so keep its work from growing with the history.
pub fn Counter.snapshot(self, at: Moment, upcoming: Upcoming?) -> Snapshot {
  require if @last_at is some(last) { last <= at }
  require if upcoming is some(next) { at < next.at }

  // The whole time counts as monitored only if there was no break up to the reading that ends it.
  claim if result.first_at is some(first) and result.monitored >= at - first {
    @is_unbroken()
      and (result.last_at == at or (upcoming is some(next) and @leads_to(next.batch, next.at)))
  }

  claim result.at == at
  claim every entries: Entries, seen: Entries {
    if @follows(seen.all) and is_cut(entries.all, seen.all, at, upcoming) {
      result.describes(entries.all, @max_gap, @meter.limits)
    }
  } by {
    timeline.only_next_matters(entries.all, seen.all.size, @max_gap, at)
  }

  var monitored = @monitored, missing = copy @missing

  // The time since the last reading depends on what comes next.
  if @last_at != at and upcoming is some(next) {
    if @hole_before(next.batch) is some(hole) {
      list_hole(edit missing, hole)
    } else if @last_at is some(last) and monitored_between(last, next.at, @max_gap) > 0s {
      monitored += at - last
    }
  }

  Snapshot {
    at,
    first_at: @first_at,
    last_at: @last_at,
    monitored,
    rating: @meter.rating,
    outline: @outline,
    missing,
  }
}

fn Counter.hole_before(self, batch: Int) -> Numbers? {
  if batch > @last_batch + 1 { Numbers { first: @last_batch + 1, last: batch - 1 } } else { none }
}

fn list_hole(edit missing: List<Numbers>, hole: Numbers) {
  if missing.size < max_listed_holes { missing.push(hole) }
}

// All the time from the first reading to the latest was monitored.
spec fn Counter.is_unbroken(self) -> Bool {
  if @first_at is some(first) and @last_at is some(last) {
    @monitored == last - first
  } else {
    true
  }
}

// There's no missing batch and no silence from the latest reading to this one.
spec fn Counter.leads_to(self, batch: Int, at: Moment) -> Bool {
  last = @last_at else return true
  batch <= @last_batch + 1 and at - last <= @max_gap
}
