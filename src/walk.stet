// Makes a cable's report, by walking through its saved readings once.
//
// A report needs a snapshot of the totals at each stage's start and end, and at its own end.
// Whether the moments just before such a time were monitored depends on the first counted reading
// after it. So at each time the walk notes what has arrived, as an `Intake`, and makes that into a
// snapshot once it has got past any excluded readings that follow.
part proofs/walk

import ./access { OpenCable }
import ./archive
import ./arrivals { Intake, is_next, Upcoming }
import ./counter { Snapshot }
import ./cursor { can_trust, Cursor }
import ./schedule { Schedule }
import ./span { Span }
import ./state { State }
import ./timeline
import ./tracker { Tracker }
import ./wear

// Leaves out the readings in `spans`.
pub fn report(
  state: State,
  cable: OpenCable,
  spans: [Span],
  schedule: Schedule,
  until: Moment,
) -> wear.Report {
  spec history = timeline.history(cable.archive(state).timeline(), spans)
  spec max_gap = cable.settings.max_gap()
  spec limits = cable.settings.endurance
  claim result.has_periods(schedule, until)

  // Every figure is what the saved readings come to, taken one at a time.
  claim if can_trust(state, cable) { result.describes(history, max_gap, limits) }

  // A figure that has no doubts was monitored at every moment.
  claim if can_trust(state, cable) and result.total.doubts.is_empty() {
    wear.was_monitored(history.counted, max_gap, result.total.from, until)
  } by {
    wear.complete_means_monitored(result.total, history, max_gap, limits)
  }

  claim every stage in result.stages {
    if can_trust(state, cable) and stage.figure.doubts.is_empty() {
      wear.was_monitored(history.counted, max_gap, stage.figure.from, stage.figure.until)
    }
  } by {
    // A lapse would show in the stage's unmonitored time.
    wear.complete_means_monitored(stage.figure, history, max_gap, limits)
  }

  // No stage gives wear back, and together they never have more than the cable.
  claim if can_trust(state, cable) {
    (every stage in result.stages { stage.figure.wear >= 0 })
      and result.stages.sum(stage => stage.figure.wear) <= result.total.wear
  } by {
    wear.stages_share_the_wear(result.stages, history, max_gap, limits, until)
  }

  proof if can_trust(state, cable) {
    archive.timeline_is_in_order(cable.archive(state))
    timeline.counted_is_in_order(history.saved, spans)
  }

  wear.report(schedule, until, snapshots(state, cable, spans, wear.boundaries(schedule, until)))
}

// The times have to be in order.
fn snapshots(state: State, cable: OpenCable, spans: [Span], times: [Moment]) -> List<Snapshot> {
  spec history = timeline.history(cable.archive(state).timeline(), spans)
  spec max_gap = cable.settings.max_gap()
  spec limits = cable.settings.endurance
  claim result.map(snapshot => snapshot.at) == times
  claim if can_trust(state, cable) and times.is_sorted() {
    every snapshot in result { snapshot.describes(history, max_gap, limits) }
  }

  var walk = Walk(state, cable, spans), waiting = List<Intake>(), taken = List<Snapshot>()
  proof if can_trust(state, cable) { archive.timeline_is_in_order(cable.archive(state)) }
  for done, time in times {
    invariant taken.map(it => it.at) + waiting.map(it => it.at) == times[..done]
    invariant if can_trust(state, cable) { is_on_course(walk, waiting, taken, state, cable) }

    while walk.upcoming is some(next) and next.at <= time {
      invariant walk.tracker.spans == spans
      invariant taken.map(it => it.at) + waiting.map(it => it.at) == times[..done]
      invariant if can_trust(state, cable) { is_on_course(walk, waiting, taken, state, cable) }

      if span.containing(spans, next.at) is some(excluded) {
        walk.pass_until(min(excluded.until, time), is_excluded: true, state, cable)
      } else {
        // This is the counted reading that the intakes were waiting for.
        taken.append(walk.snapshots_of(waiting.split_off(0), state, cable))
        walk.pass_until(span.before_next(spans, next.at, time), is_excluded: false, state, cable)
      }
    }

    waiting.push(walk.tracker.intake(time, walk.upcoming))
  }

  walk.look_past_end(state, cable)
  taken + walk.snapshots_of(waiting, state, cable)
}

// The tracker has had every reading that the cursor has passed, and `upcoming` is the next.
type Walk { cursor: Cursor, tracker: Tracker, upcoming: Upcoming? }

fn Walk.new(state: State, cable: OpenCable, spans: [Span]) -> Walk {
  claim result.tracker.spans == spans and result.is_in_step(state, cable)

  var cursor = Cursor()
  upcoming = cursor.find_upcoming(state, cable)
  tracker = Tracker(cable.settings.max_gap(), cable.settings.endurance, spans)
  Walk { cursor, tracker, upcoming }
}

// Adds every reading up to `time`. They have to be all excluded or all counted.
fn Walk.pass_until(edit self, time: Moment, is_excluded: Bool, state: State, cable: OpenCable) {
  spec starts_right = (old self).can_pass(time, is_excluded, state, cable)
  claim @tracker.spans == old @tracker.spans
  claim not (@upcoming is some(next) and next.at <= time)
  claim if starts_right { @can_pass(time, is_excluded, state, cable) }

  while @upcoming is some(next) and next.at <= time { @pass_run(time, is_excluded, state, cable) }
}

// A report goes past its end only through excluded readings, to find the next counted one. It stops
// as soon as that one couldn't show that the end was monitored: when a batch is missing before it,
// or a span lasts until more than `max_gap_ms` after the last counted reading.
fn Walk.look_past_end(edit self, state: State, cable: OpenCable) {
  spec starts_right = can_trust(state, cable) and (old self).is_in_step(state, cable)
  claim @tracker.spans == old @tracker.spans and not @must_look_on()
  claim if starts_right { @is_in_step(state, cable) }

  while @upcoming is some(next) and @tracker.must_look_past(next) {
    excluded = span.containing(@tracker.spans, next.at) else panic("only a span is looked past")
    proof if starts_right { archive.timeline_is_in_order(cable.archive(state)) }
    @pass_run(excluded.until, is_excluded: true, state, cable)
  }
}

// Adds the readings up to `time` or the next missing batch, whichever comes first.
fn Walk.pass_run(edit self, time: Moment, is_excluded: Bool, state: State, cable: OpenCable) {
  spec saved = cable.archive(state)
  spec starts_right = (old self).can_pass(time, is_excluded, state, cable)
  claim @tracker.spans == old @tracker.spans

  // It adds each of them once and in order, and none that's after `time`.
  claim if starts_right { @can_pass(time, is_excluded, state, cable) }

  proof if starts_right { archive.timeline_is_in_order(saved) }
  loop {
    invariant if starts_right { @tracker_agrees(state, cable) and @cursor.is_by(time, saved) }
    invariant if starts_right {
      (old @cursor).passed(saved).size <= @cursor.passed(saved).size
    }

    spec earlier = @cursor.passed(saved)
    piece = @cursor.next_piece(state, cable, time) else break
    proof if starts_right {
      added = @cursor.passed(saved)[earlier.size..]
      timeline.next_run_is_alike(
        saved.timeline(),
        earlier,
        added,
        time,
        @tracker.spans,
        is_excluded,
      )
    }

    @tracker.add(piece, is_excluded)
  }

  @upcoming = @cursor.find_upcoming(state, cable)
}

// Any readings that the walk has passed since these intakes have to be excluded ones.
fn Walk.snapshots_of(self, intakes: [Intake], state: State, cable: OpenCable) -> List<Snapshot> {
  spec history = timeline.history(cable.archive(state).timeline(), @tracker.spans)
  claim result.map(it => it.at) == intakes.map(it => it.at)
  claim if can_trust(state, cable)
      and @is_in_step(state, cable)
      and not @must_look_on()
      and every intake in intakes { intake.describes(history) } {
    every snapshot in result {
      snapshot.describes(history, cable.settings.max_gap(), cable.settings.endurance)
    }
  }

  proof if can_trust(state, cable) { archive.timeline_is_in_order(cable.archive(state)) }
  intakes.map(intake => @tracker.snapshot(intake, @upcoming))
}
