// Follows which of a cable's batches have arrived, and how many of their readings are excluded.
import json { Json }
import ./timeline { Entries, Entry, History, Hole }

// The batches `first` to `last`, including both.
pub data Numbers is Json { first: Int, last: Int }

// The earliest reading that has arrived and isn't added yet, whether or not it's excluded.
pub data Upcoming { batch: Int, at: Moment }

// What has arrived, up to and including the time `at`.
pub data Intake {
  at: Moment,

  // The batches that haven't arrived, and may hold readings up to `at`.
  missing: List<Numbers>,
  excluded: Int,
}

// A cable may have any number of holes, so only the first are listed.
const max_listed_holes = 100

pub type Arrivals {
  last_at: Moment? = none,
  last_batch: Int = 0,
  hole_count: Int = 0,
  missing: List<Numbers> = [],
  excluded: Int = 0,
}

pub fn Arrivals.new() -> Arrivals {
  claim result.follows([], 0)

  Arrivals {}
}

// Adds readings from batches that follow on from each other, of which so many are `excluded`.
pub fn Arrivals.add(edit self, batches: Numbers, last_at: Moment, excluded: Int) {
  claim if batches.first > old @last_batch + 1 { not @missing.is_empty() }
  claim every earlier: Entries, added: Entries {
    if (old self).follows(earlier.all, old @excluded)
        and are_numbers_of(batches, added.all)
        and added.all.last()?.at == last_at {
      @follows(earlier.all + added.all, old @excluded + excluded)
    }
  } by {
    timeline.run_extends(earlier.all, added.all)
  }

  if @hole_before(batches.first) is some(hole) {
    list_hole(edit @missing, hole)
    @hole_count += 1
  }

  @excluded += excluded
  @last_at = last_at
  @last_batch = batches.last
}

// A run is a series of batches with none missing. Its number is how many holes come before it.
pub fn Arrivals.run_of(self, next_batch: Int) -> Int {
  @hole_count + if @hole_before(next_batch) is none { 0 } else { 1 }
}

// Every reading up to `at` has to have been added, and no later one.
pub fn Arrivals.intake(self, at: Moment, upcoming: Upcoming?) -> Intake {
  require if @last_at is some(last) { last <= at }
  require if upcoming is some(next) { at < next.at }
  claim result.at == at and result.excluded == @excluded
  claim every entries: Entries, seen: Entries {
    if @follows(seen.all, @excluded)
        and timeline.is_in_order(entries.all)
        and is_next(entries.all, seen.all, upcoming) {
      lists_holes(result.missing, timeline.holes_by(entries.all, at))
    }
  } by {
    timeline.only_next_matters(entries.all, seen.all.size, 0s, at)
  }

  var missing = copy @missing
  if @last_at != at and upcoming is some(next) and @hole_before(next.batch) is some(hole) {
    list_hole(edit missing, hole)
  }

  Intake { at, missing, excluded: @excluded }
}

fn Arrivals.hole_before(self, batch: Int) -> Numbers? {
  if batch > @last_batch + 1 { Numbers { first: @last_batch + 1, last: batch - 1 } } else { none }
}

fn list_hole(edit missing: List<Numbers>, hole: Numbers) {
  if missing.size < max_listed_holes { missing.push(hole) }
}

// The missing batches go by all the saved readings, so no exclusion changes them.
pub spec fn Intake.describes(self, history: History) -> Bool {
  lists_holes(@missing, timeline.holes_by(history.saved, @at))
    and @excluded == timeline.up_to(history.excluded, @at).size
}

pub spec fn lists_holes(missing: [Numbers], holes: [Hole]) -> Bool {
  missing.size == min(holes.size, 100) and every at, numbers in missing {
    numbers.first == holes[at].first and numbers.last == holes[at].last
  }
}

pub spec fn are_numbers_of(batches: Numbers, entries: [Entry]) -> Bool {
  entries.size > 0
    and timeline.has_no_hole(entries)
    and batches.first == entries[0].batch
    and batches.last == timeline.last_batch(entries)
}

// Whether it has had just these readings, of which so many were `excluded`.
pub spec fn Arrivals.follows(self, entries: [Entry], excluded: Int) -> Bool {
  @last_at == entries.last()?.at
    and @last_batch == timeline.last_batch(entries)
    and @hole_count == timeline.holes(entries).size
    and lists_holes(@missing, timeline.holes(entries))
    and @excluded == excluded
}

// Whether `upcoming` is the entry that comes after those that were `seen`.
pub spec fn is_next(entries: [Entry], seen: [Entry], upcoming: Upcoming?) -> Bool {
  seen.is_prefix_of(entries)
    and if upcoming is some(next) {
      seen.size < entries.size
        and next.batch == entries[seen.size].batch
        and next.at == entries[seen.size].at
    } else {
      seen.size == entries.size
    }
}
