// Follows one cable through time, and breaks the count wherever a batch is missing.
part proofs/counter

import cost
import json { Json }
import ./batch { Reading }
import ./endurance { Measure, Rating }
import ./rainflow
import ./stretch { monitored_between, Stretch }
import ./timeline { Entries, Entry, Hole }

// The batches `first` to `last`, including both.
pub data Numbers is Json { first: Int, last: Int }

// Readings from batches that follow on from each other. It may begin or end partway through one.
pub data Piece { batches: Numbers, stretch: Stretch }

// The earliest reading that has arrived and isn't counted yet.
pub data Upcoming { batch: Int, at: Moment }

// A cable's totals, from its first reading up to and including the time `at`.
pub data Snapshot {
  at: Moment,
  first_at: Moment?,
  last_at: Moment?,
  monitored: Duration,
  rating: Rating,

  // The batches that haven't arrived, and may hold readings up to `at`.
  missing: List<Numbers>,
}

// A cable may have any number of holes, so only the first are listed.
const max_listed_holes = 100

pub type Counter {
  max_gap: Duration,
  limits: endurance.Table,
  first_at: Moment? = none,
  last_batch: Int = 0,
  missing: List<Numbers> = [],

  // The readings since the latest missing batch.
  current: Stretch? = none,

  // What the earlier stretches came to. Their open swings stay half cycles.
  earlier_rating: Rating,
  earlier_monitored: Duration = 0s,
}
  claim match (@first_at, @current) {
    (some(first), some(current)) => 0s <= @earlier_monitored <= current.first_at - first
    (none, none) => @earlier_monitored == 0s
    else => false
  }

pub fn Counter.new(max_gap: Duration, limits: endurance.Table) -> Counter {
  claim result.has_settings(max_gap, limits) and result.follows([])

  Counter { max_gap, limits, earlier_rating: limits.empty_rating() }
}

pub fn Counter.add(edit self, piece: Piece) {
  require if @current is some(before) { before.last_at < piece.stretch.first_at }

  // A silence or a missing batch is never forgotten.
  claim if @is_unbroken() {
    (old self).is_unbroken()
      and piece.stretch.is_unbroken()
      and (old self).leads_to(piece.batches.first, piece.stretch.first_at)
  }

  // After a missing batch, the count starts again and the time in between isn't monitored.
  claim if piece.batches.first > old @last_batch + 1 {
    identical(@current, some(piece.stretch)) and not @missing.is_empty()
  }

  // Otherwise, unfinished cycles are carried over.
  claim every first: List<Reading>, second: List<Reading> {
    if piece.batches.first <= old @last_batch + 1 and old @current is some(before) {
      if before.counts(first) and piece.stretch.counts(second) {
        @current is some(after) and after.counts(first + second)
      }
    }
  }

  // Each reading is counted once, in its turn.
  claim @has_settings(old @max_gap, old @limits)
  claim every earlier: Entries, added: Entries {
    if (old self).follows(earlier.all) and piece.covers(added.all, @max_gap) {
      @follows(earlier.all + added.all)
    }
  } by {
    timeline.run_extends(earlier.all, added.all)
    if earlier.all.size > 0 {
      timeline.monitored_time_adds_up(earlier.all, added.all, @max_gap)
    }

    if old @current is some(before)
        and @current is some(after)
        and not timeline.skips_batch(earlier.all, added.all[0]) {
      rainflow.joined_tally_counts_all(
        after.tally,
        before.tally,
        piece.stretch.tally,
        timeline.last_run(earlier.all),
        timeline.loads(added.all),
      )
    }
  }

  if @hole_before(piece.batches.first) is some(hole) {
    @earlier_rating = @rating()
    list_hole(edit @missing, hole)
    @earlier_monitored = @monitored()
    @current = piece.stretch
  } else if edit @current is some(current) {
    current.append(piece.stretch, @max_gap)
  } else {
    @current = piece.stretch
  }

  @first_at = @first_at else piece.stretch.first_at
  @last_batch = piece.batches.last
}

// Every reading up to `at` has to have been added, and no later one.
pub fn Counter.snapshot(self, at: Moment, upcoming: Upcoming?) -> Snapshot {
  require if @current is some(current) { current.last_at <= at }
  require if upcoming is some(next) { at < next.at }

  // The whole time counts as monitored only if there was no break up to the reading that ends it.
  claim if result.first_at is some(first) and result.monitored >= at - first {
    @is_unbroken()
      and (result.last_at == at or (upcoming is some(next) and @leads_to(next.batch, next.at)))
  }

  // A report takes two of these for each stage, so each may only copy what it shows: a count for
  // each row of the table, and the holes that are listed. Its work can't grow with the history.
  claim cost.steps() <= 20 + @earlier_rating.by_row.size + 4 * @missing.size

  claim result.at == at
  claim every entries: Entries, seen: Entries {
    if @follows(seen.all) and is_cut(entries.all, seen.all, at, upcoming) {
      result.describes(entries.all, @max_gap, @limits)
    }
  } by {
    timeline.only_next_matters(entries.all, seen.all.size, @max_gap, at)
  }

  last_at = @current?.last_at
  var monitored = @monitored(), missing = copy @missing

  // The time since the last reading depends on what comes next.
  if last_at != at and upcoming is some(next) {
    if @hole_before(next.batch) is some(hole) {
      list_hole(edit missing, hole)
    } else if last_at is some(last) and monitored_between(last, next.at, @max_gap) > 0s {
      monitored += at - last
    }
  }

  Snapshot { at, first_at: @first_at, last_at, monitored, rating: @rating(), missing }
}

fn Counter.hole_before(self, batch: Int) -> Numbers? {
  if batch > @last_batch + 1 { Numbers { first: @last_batch + 1, last: batch - 1 } } else { none }
}

fn list_hole(edit missing: List<Numbers>, hole: Numbers) {
  if missing.size < max_listed_holes { missing.push(hole) }
}

fn Counter.monitored(self) -> Duration { @earlier_monitored + (@current?.monitored else 0s) }

fn Counter.rating(self) -> Rating {
  claim every seen: Entries {
    if @follows(seen.all) { @limits.rates(result, timeline.half_cycles(seen.all)) }
  } by {
    prove every measure: Measure {
      result.amount(measure) == @limits.cost_of_all(measure, timeline.half_cycles(seen.all))
    } by {
      if @current is some(current) {
        rainflow.each_half_cycle_costs_once(
          current.tally,
          timeline.last_run(seen.all),
          size => @limits.cost(measure, size),
        )
      }
    }
  }

  var rating = copy @earlier_rating
  if @current is some(current) { @limits.charge_all(edit rating, current.tally) }
  rating
}

// All the time from the first reading to the latest was monitored.
spec fn Counter.is_unbroken(self) -> Bool {
  if @first_at is some(first) and @current is some(current) {
    @earlier_monitored == current.first_at - first and current.is_unbroken()
  } else {
    true
  }
}

// There's no missing batch and no silence from the latest reading to this one.
spec fn Counter.leads_to(self, batch: Int, at: Moment) -> Bool {
  current = @current else return true
  batch <= @last_batch + 1 and at - current.last_at <= @max_gap
}
