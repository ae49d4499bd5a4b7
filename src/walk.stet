// Walks through a cable's saved readings to make its report.
import ./access { OpenCable }
import ./archive { Archive }
import ./arrivals { Intake, is_next, Numbers, Upcoming }
import ./counter { Snapshot }
import ./outline { Outline }
import ./schedule { Schedule }
import ./span { Span }
import ./state { State }
import ./stretch { Stretch }
import ./summaries
import ./timeline { Entry }
import ./tracker { Piece, Tracker }
import ./wear

// Leaves out the readings in `spans`.
pub fn report(
  state: State,
  cable: OpenCable,
  spans: [Span],
  schedule: Schedule,
  until: Moment,
) -> wear.Report {
  spec history = timeline.history(cable.archive(state).timeline(), spans)
  spec max_gap = cable.settings.max_gap()
  spec limits = cable.settings.endurance
  claim result.has_periods(schedule, until)

  // Every figure is what the saved readings come to, taken one at a time.
  claim if can_trust(state, cable) { result.describes(history, max_gap, limits) }

  // A figure that has no doubts was monitored at every moment.
  claim if can_trust(state, cable) and result.total.doubts.is_empty() {
    wear.was_monitored(history.counted, max_gap, result.total.from, until)
  } by {
    wear.complete_means_monitored(result.total, history, max_gap, limits)
  }

  claim every stage in result.stages {
    if can_trust(state, cable) and stage.figure.doubts.is_empty() {
      wear.was_monitored(history.counted, max_gap, stage.figure.from, stage.figure.until)
    }
  } by {
    // A lapse would show in the stage's unmonitored time.
    wear.complete_means_monitored(stage.figure, history, max_gap, limits)
  }

  // No stage gives wear back, and together they never have more than the cable.
  claim if can_trust(state, cable) {
    (every stage in result.stages { stage.figure.wear >= 0 })
      and result.stages.sum(stage => stage.figure.wear) <= result.total.wear
  } by {
    wear.stages_share_the_wear(result.stages, history, max_gap, limits, until)
  }

  proof if can_trust(state, cable) {
    archive.timeline_is_in_order(cable.archive(state))
    timeline.counted_is_in_order(history.saved, spans)
  }

  wear.report(schedule, until, snapshots(state, cable, spans, wear.boundaries(schedule, until)))
}

// Goes through the cable's history once, and stops at each of the times and at each end of a span.
// The times have to be in order.
fn snapshots(state: State, cable: OpenCable, spans: [Span], times: [Moment]) -> List<Snapshot> {
  spec history = timeline.history(cable.archive(state).timeline(), spans)
  spec max_gap = cable.settings.max_gap()
  spec limits = cable.settings.endurance
  claim result.map(snapshot => snapshot.at) == times
  claim if can_trust(state, cable) and times.is_sorted() {
    every snapshot in result { snapshot.describes(history, max_gap, limits) }
  }

  var tracker = Tracker(cable.settings.max_gap(), cable.settings.endurance, spans)
  var cursor = Cursor {}, upcoming = first_reading(state, cable)
  var intakes = List<Intake>(), taken = List<Snapshot>()
  spec saved = cable.archive(state)
  proof if can_trust(state, cable) { archive.timeline_is_in_order(saved) }
  while taken.size < times.size {
    invariant every at in 0..intakes.size { intakes[at].at == times[at] }
    invariant every at in 0..taken.size { taken[at].at == times[at] }
    invariant if can_trust(state, cable) {
      cursor.agrees_with(tracker, saved)
        and is_next(saved.timeline(), cursor.passed(saved), upcoming)
    }

    invariant if can_trust(state, cable) {
      every intake in intakes { intake.describes(history) }
    }

    invariant if can_trust(state, cable) {
      every snapshot in taken { snapshot.describes(history, max_gap, limits) }
    }

    time = times.get(intakes.size)
    excluding = if upcoming is some(next) { span.containing(spans, next.at) } else { none }
    must_look_on = upcoming is some(next) and tracker.must_look_past(next)
    if time is some(due) and (upcoming is none or (upcoming is some(next) and due < next.at)) {
      intakes.push(tracker.intake(due, upcoming))
    } else if excluding is some(gap) and (time is not none or must_look_on) {
      // A snapshot waits for the next counted reading, which says whether its time was monitored.
      // After the last time, a long span or a missing batch settles that too.
      end = min(time else gap.until, gap.until)
      proof if can_trust(state, cable) {
        timeline.alike_times_have_alike_entries(
          saved.timeline(),
          cursor.passed(saved).size,
          end,
          spans,
          true,
        )
      }

      upcoming = cursor.pass_until(
        end,
        is_excluded: true,
        state,
        cable,
        edit tracker,
        stops_at_hole: time is none,
      )
    } else if taken.size < intakes.size {
      taken.push(tracker.snapshot(intakes[taken.size], upcoming))
    } else {
      next = upcoming else panic("with no more readings, every time has its intake")
      end = span.before_next(spans, next.at, times[intakes.size])
      proof if can_trust(state, cable) {
        timeline.alike_times_have_alike_entries(
          saved.timeline(),
          cursor.passed(saved).size,
          end,
          spans,
          false,
        )
      }

      upcoming = cursor.pass_until(end, is_excluded: false, state, cable, edit tracker)
    }
  }

  taken
}

fn first_reading(state: State, cable: OpenCable) -> Upcoming? {
  spec saved = cable.archive(state)
  claim is_next(saved.timeline(), [], result)

  (number, stored) = archive.first_from(state.batches, cable.bridge(), cable.name, 1) else {
    proof archive.timeline_ends(saved, 1)
    return none
  }

  proof archive.hole_has_no_entries(saved, 1, number)
  proof archive.timeline_goes_through(saved, number)
  Upcoming { batch: number, at: cable.open(stored).first_at() }
}

// Everything before batch `number` has been passed, along with the first `done` of its readings.
type Cursor { number: Int = 1, done: Size = 0 }

// Adds the readings up to `time`, which are all excluded or all counted. Returns the first reading
// that's left, if one has arrived. With `stops_at_hole`, it adds none after a missing batch.
fn Cursor.pass_until(
  edit self,
  time: Moment,
  is_excluded: Bool,
  state: State,
  cable: OpenCable,
  edit tracker: Tracker,
  stops_at_hole: Bool = false,
) -> Upcoming? {
  spec saved = cable.archive(state)
  spec starts_right = can_trust(state, cable)
    and (old self).agrees_with(old tracker, saved)
    and (old self).is_by(time, saved)
    and (old self).is_alike_until(time, is_excluded, saved, old tracker.spans)
  proved require tracker.has_settings(cable.settings.max_gap(), cable.settings.endurance)
  claim tracker.has_settings(cable.settings.max_gap(), cable.settings.endurance)
  claim tracker.spans == old tracker.spans

  // It adds each reading up to `time` once and in order, and stops there.
  claim if starts_right {
    @agrees_with(tracker, saved)
      and @is_by(time, saved)
      and is_next(saved.timeline(), @passed(saved), result)
      and (stops_at_hole or result is none or (result is some(next) and next.at > time))
  }

  proof if starts_right { archive.timeline_is_in_order(saved) }
  loop {
    invariant if starts_right { @agrees_with(tracker, saved) and @is_by(time, saved) }
    invariant if starts_right { @is_alike_until(time, is_excluded, saved, tracker.spans) }

    if @done == 0 and summaries.largest_from(state, cable, @number, time) is some(piece) {
      spec end = piece.batches.last + 1
      proof if starts_right {
        archive.block_has_its_numbers(saved, @number, end, piece.stretch, cable.settings.max_gap())
        archive.entries_join(saved, 1, @number, end)
        prove piece.covers(saved.entries(@number, end), cable.settings.max_gap())
        prove @passed(saved) + saved.entries(@number, end) == saved.entries(1, end)
        timeline.next_run_is_alike(
          saved.timeline(),
          @passed(saved),
          saved.entries(@number, end),
          time,
          tracker.spans,
          is_excluded,
        )
      }

      tracker.add(piece, is_excluded)
      @number = piece.batches.last + 1
      prove if starts_right { @passed(saved) == saved.entries(1, end) }
      continue
    }

    (number, stored) = archive.first_from(state.batches, cable.bridge(), cable.name, @number) else {
      proof if starts_right { archive.timeline_ends(saved, @number) }
      return none
    }

    rest = cable.open(stored).readings[@done..]
    is_stopping = stops_at_hole and number > @number
    due = if is_stopping { 0 } else { rest.partition_point(reading => reading.at <= time) }
    spec added = timeline.numbered(number, rest[..due])
    proof if starts_right {
      archive.hole_has_no_entries(saved, @number, number)
      archive.timeline_goes_through(saved, number)
      prove saved.entries_of(number) == timeline.numbered(number, cable.open(stored).readings)
      prove saved.entries_before(number, @done + due) == @passed(saved) + added
      timeline.next_run_is_alike(
        saved.timeline(),
        @passed(saved),
        added,
        time,
        tracker.spans,
        is_excluded,
      )
    }

    if due > 0 {
      stretch = Stretch(rest[..due], cable.settings.max_gap())
      piece = Piece {
        batches: Numbers { first: number, last: number },
        stretch,
        outline: Outline(rest[..due]),
      }

      prove piece.covers(added, cable.settings.max_gap())
      tracker.add(piece, is_excluded)
    }

    prove if starts_right { tracker.follows(@passed(saved) + added) }
    if due < rest.size {
      self = Cursor { number, done: @done + due }
      return Upcoming { batch: number, at: rest[due].at }
    }

    prove if starts_right {
      saved.entries_before(number + 1, 0) == saved.entries_before(number, @done + due)
    }

    self = Cursor { number: number + 1 }
  }
}

// Every state that a route can read is valid, and `Viewer.cable` takes a cable from its state.
spec fn can_trust(state: State, cable: OpenCable) -> Bool {
  state.is_valid() and cable.is_from(state)
}

spec fn Cursor.passed(self, saved: Archive) -> [Entry] { saved.entries_before(@number, @done) }

// Whether the tracker has had just the readings that this has passed.
spec fn Cursor.agrees_with(self, tracker: Tracker, saved: Archive) -> Bool {
  @number >= 1
    and (@done == 0 or @done < saved.entries_of(@number).size)
    and tracker.follows(@passed(saved))
}

// Whether it has passed no reading that's later than `time`.
spec fn Cursor.is_by(self, time: Moment, saved: Archive) -> Bool {
  last = @passed(saved).last() else return true
  last.at <= time
}

spec fn Cursor.is_alike_until(
  self,
  time: Moment,
  is_excluded: Bool,
  saved: Archive,
  spans: [Span],
) -> Bool {
  timeline.are_alike(saved.timeline(), @passed(saved).size, time, spans, is_excluded)
}
