// Takes a cable's saved readings in order. All of them show which batches have arrived, but only
// those that aren't excluded are counted.
import ./arrivals { Arrivals, Intake, is_next, Numbers, Upcoming }
import ./counter { Counter, NextCounted, Snapshot }
import ./endurance
import ./outline { Outline }
import ./span { Span }
import ./stretch { Stretch }
import ./timeline { Entries, Entry }

// Readings from batches that follow on from each other. It may begin or end partway through one.
pub data Piece { batches: Numbers, stretch: Stretch, outline: Outline }

pub type Tracker { pub readonly arrivals: Arrivals, pub readonly counter: Counter }

pub fn Tracker.new(max_gap: Duration, limits: endurance.Table) -> Tracker {
  Tracker { arrivals: Arrivals(), counter: Counter(max_gap, limits) }
}

// Either all of a piece is excluded, or none of it is.
pub fn Tracker.add(edit self, piece: Piece, is_excluded: Bool) {
  if not is_excluded {
    @counter.add(@arrivals.run_of(piece.batches.first), piece.stretch, piece.outline)
  }

  excluded = if is_excluded { piece.outline.count } else { 0 }
  @arrivals.add(piece.batches, piece.stretch.last_at, excluded)
}

// Any readings that were added after the intake have to be excluded, and `upcoming` can't be.
pub fn Tracker.snapshot(self, intake: Intake, upcoming: Upcoming?) -> Snapshot {
  next = upcoming.map(it => NextCounted { run: @arrivals.run_of(it.batch), at: it.at })
  @counter.snapshot(intake, next)
}

pub spec fn Piece.covers(self, entries: [Entry], max_gap: Duration) -> Bool {
  @stretch.sums_up(entries, max_gap)
    and @outline.describes(entries)
    and arrivals.are_numbers_of(@batches, entries)
}

// Whether it has had just these readings, and counted those that the spans don't cover.
pub spec fn Tracker.follows(self, entries: [Entry], spans: [Span]) -> Bool {
  @arrivals.follows(entries, timeline.excluded(entries, spans).size)
    and @counter.follows(timeline.counted(entries, spans))
}
