// Takes a cable's saved readings in order. All of them show which batches have arrived, but only
// those that aren't excluded are counted.
import ./arrivals { Arrivals, Intake, is_next, Numbers, Upcoming }
import ./counter { Counter, NextCounted, Snapshot }
import ./endurance
import ./outline { Outline }
import ./span { Span }
import ./stretch { Stretch }
import ./timeline { Entries, Entry, is_covered, is_in_order }

// Readings from batches that follow on from each other. It may begin or end partway through one.
pub data Piece { batches: Numbers, stretch: Stretch, outline: Outline }

pub type Tracker { pub readonly spans: List<Span>, arrivals: Arrivals, counter: Counter }

pub fn Tracker.new(max_gap: Duration, limits: endurance.Table, spans: [Span]) -> Tracker {
  claim result.has_settings(max_gap, limits) and result.spans == spans and result.follows([])

  Tracker { spans, arrivals: Arrivals(), counter: Counter(max_gap, limits) }
}

// Either all of a piece is excluded, or none of it is.
pub fn Tracker.add(edit self, piece: Piece, is_excluded: Bool) {
  spec max_gap = (old self).counter.max_gap
  claim @spans == old @spans and @has_settings(max_gap, old @counter.meter.limits)
  claim every earlier: Entries, added: Entries {
    if (old self).follows(earlier.all)
        and piece.covers(added.all, max_gap)
        and every entry in added.all { is_covered(@spans, entry.at) == is_excluded } {
      @follows(earlier.all + added.all)
    }
  } by {
    if is_excluded {
      timeline.excluded_run_adds_nothing(earlier.all, added.all, @spans)
    } else {
      batch = 2 * (old @arrivals).run_of(piece.batches.first)
      run = timeline.as_batch(added.all, batch)
      prove batch == 2 * timeline.holes(earlier.all + [added.all[0]]).size
      timeline.counted_run_is_one_batch(earlier.all, added.all, @spans)
      prove timeline.loads(run) == timeline.loads(added.all)
      prove piece.stretch.sums_up(run, max_gap)
      prove piece.outline.describes(run)
      prove @counter.follows(timeline.counted(earlier.all, @spans) + run)
    }
  }

  if not is_excluded {
    @counter.add(@arrivals.run_of(piece.batches.first), piece.stretch, piece.outline)
  }

  excluded = if is_excluded { piece.outline.count } else { 0 }
  @arrivals.add(piece.batches, piece.stretch.last_at, excluded)
}

// Every reading up to `at` has to have been added, and no later one.
pub fn Tracker.intake(self, at: Moment, upcoming: Upcoming?) -> Intake {
  claim result.at == at
  claim every entries: Entries, seen: Entries {
    if @follows(seen.all)
        and is_in_order(entries.all)
        and is_next(entries.all, seen.all, upcoming) {
      result.describes(timeline.history(entries.all, @spans))
    }
  } by {
    timeline.excluded_so_far(entries.all, seen.all.size, @spans, at)
  }

  @arrivals.intake(at, upcoming)
}

// Whether `next` is excluded, and a reading after its span could still show that the time since the
// last counted one was monitored.
pub fn Tracker.must_look_past(self, next: Upcoming) -> Bool {
  span.containing(@spans, next.at) is some(gap) and @counter.is_monitored_up_to(NextCounted {
    run: @arrivals.run_of(next.batch),
    at: gap.until,
  })
}

// Any readings that were added after the intake have to be excluded, and there has to be no need to
// look past `upcoming`.
pub fn Tracker.snapshot(self, intake: Intake, upcoming: Upcoming?) -> Snapshot {
  require if upcoming is some(reading) { intake.at < reading.at }
  claim result.at == intake.at
  claim every entries: Entries, seen: Entries {
    if @follows(seen.all)
        and is_in_order(entries.all)
        and is_next(entries.all, seen.all, upcoming)
        and not (upcoming is some(reading) and @must_look_past(reading))
        and intake.describes(timeline.history(entries.all, @spans)) {
      result.describes(
        timeline.history(entries.all, @spans),
        @counter.max_gap,
        @counter.meter.limits,
      )
    }
  } by {
    counted = timeline.counted(entries.all, @spans)
    so_far = timeline.counted(seen.all, @spans)
    timeline.counted_is_in_order(entries.all, @spans)
    timeline.counting_goes_on(entries.all, seen.all.size, @spans)
    if upcoming is some(reading) and is_covered(@spans, reading.at) {
      timeline.later_entries_count_later(entries.all, seen.all.size, @spans)
    } else if upcoming is some(reading) {
      prove entries.all[..seen.all.size + 1] == seen.all + [entries.all[seen.all.size]]
      timeline.counting_goes_on(entries.all, seen.all.size + 1, @spans)
      prove counted[so_far.size].batch == 2 * @arrivals.run_of(reading.batch)
    }
  }

  next = if upcoming is some(reading) and span.containing(@spans, reading.at) is none {
    NextCounted { run: @arrivals.run_of(reading.batch), at: reading.at }
  } else {
    none
  }

  @counter.snapshot(intake, next)
}

pub spec fn Tracker.has_settings(self, max_gap: Duration, limits: endurance.Table) -> Bool {
  @counter.has_settings(max_gap, limits)
}

pub spec fn Piece.covers(self, entries: [Entry], max_gap: Duration) -> Bool {
  @stretch.sums_up(entries, max_gap)
    and @outline.describes(entries)
    and arrivals.are_numbers_of(@batches, entries)
}

// Whether it has had just these readings, and counted those that its spans don't cover.
pub spec fn Tracker.follows(self, entries: [Entry]) -> Bool {
  opaque
  @arrivals.follows(entries, timeline.excluded(entries, @spans).size)
    and @counter.follows(timeline.counted(entries, @spans))
}
