// Saves and withdraws a cable's batches, and reads them back for a report.
import server/private_rows { Private }
import ./access { OpenCable }
import ./archive { Archive }
import ./arrivals { Intake, is_next, Numbers, Upcoming }
import ./batch { Batch, BatchNumber }
import ./counter { Snapshot }
import ./outline { Outline }
import ./schedule { Schedule }
import ./span { Span }
import ./state { Note, State, Withdrawal }
import ./stretch { Stretch }
import ./summaries
import ./timeline { Entry }
import ./tracker { Piece, Tracker }
import ./wear

pub type Outcome = saved | repeated
pub type Refusal = number_reused | out_of_order

// Batches may arrive in any order, and more than once.
pub fn add(edit state: State, cable: OpenCable, number: BatchNumber, batch: Batch) -> Outcome {
  claim if succeeds { cable.archive(state).batch(number) == batch }
  claim if fails or result is :repeated { identical(state, old state) }
  claim if succeeds and result is :saved {
    state.batches.differs_only_at(old state.batches, cable.batch_key(number))
  }

  // A batch is refused only if it contradicts one that's saved.
  claim if cable.archive(old state).batch(number) is some(saved) {
    if saved == batch { succeeds and result is :repeated } else { fails :number_reused }
  } else if (old state).is_valid() {
    if cable.archive(old state).has_place_for(number, batch) {
      succeeds and result is :saved
    } else {
      fails :out_of_order
    }
  }

  claim if (old state).is_valid() and cable.is_from(old state) { state.is_valid() }

  if state.batches.get(cable.batch_key(number)) is some(stored) {
    if cable.open(stored) != batch { fail Refusal.number_reused }
    return :repeated
  }

  if not fits_between_neighbors(state, cable, number, batch) { fail Refusal.out_of_order }
  state.batches.insert(cable.batch_key(number), Private(cable.bridge(), batch))
  proof if (old state).has_true_summaries() { summaries_stay_true(old state, state) }
  summaries.add_around(edit state, cable, number)
  :saved
}

// This keeps the order of a cable's batch numbers the same as the order of its readings.
fn fits_between_neighbors(state: State, cable: OpenCable, number: Int, batch: Batch) -> Bool {
  claim if cable.archive(state).is_in_order() {
    result == cable.archive(state).has_place_for(number, batch)
  }

  earlier = archive.last_before(state.batches, cable.bridge(), cable.name, number)
  later = archive.first_from(state.batches, cable.bridge(), cable.name, number + 1)
  if earlier is some((_, stored)) and cable.open(stored).last_at() >= batch.first_at() {
    return false
  }

  if later is some((_, stored)) and batch.last_at() >= cable.open(stored).first_at() {
    return false
  }

  true
}

pub type WithdrawalRefusal = not_saved | not_stray

// Moves a stray into a new record, and returns the record's id.
pub fn withdraw(edit state: State, cable: OpenCable, number: Int, note: Note) -> Int {
  spec saved = cable.archive(old state)
  spec is_highest = every other: Int { other <= number or saved.row(other) is none }
  claim if saved.row(number) is none {
    fails :not_saved
  } else if is_highest and number > 1 and saved.row(number - 1) is none {
    succeeds
  } else {
    fails :not_stray
  }

  claim if fails { identical(state, old state) }

  // The record has the whole batch.
  claim if succeeds {
    saved.batch(number) is some(batch)
      and state.withdrawal(cable.bridge(), cable.name, result) == Withdrawal { number, batch, note }
  }

  // Apart from the record, all that has changed is that the batch is gone.
  claim if succeeds {
    identical(state, State { ..old state, batches: state.batches, withdrawals: state.withdrawals })
      and state.batches.differs_only_at(old state.batches, cable.batch_key(number))
      and cable.archive(state).row(number) is none
  }

  // So a report is of just the readings before it, whichever summaries were saved.
  claim if succeeds { cable.archive(state).timeline() == saved.entries(1, number) } by {
    archive.timeline_ends(cable.archive(state), number)
    archive.same_batches_have_same_entries(saved, cable.archive(state), 1, number)
  }

  claim if (old state).is_valid() { state.is_valid() }

  stored = state.batches.get(cable.batch_key(number)) else fail WithdrawalRefusal.not_saved
  if not state.is_stray(cable.bridge(), cable.name, number) { fail WithdrawalRefusal.not_stray }

  // No summary has to go, since a block that had the stray would have one of its neighbors too.
  prove saved.batch(number - 1) is none and saved.batch(number + 1) is none
  prove every span: Int, first: Int {
    if state.has_true_summaries() and first <= number < first + span {
      state.summary(cable.bridge(), cable.name, span, first) is none
    }
  }

  id = state.withdrawal_count(cable.bridge(), cable.name) + 1
  record = Withdrawal { number, batch: cable.open(stored), note }
  state.withdrawals.insert(cable.record_key(id), Private(cable.bridge(), record))
  state.batches.remove(cable.batch_key(number))
  proof if (old state).has_true_summaries() { summaries_stay_true(old state, state) }
  id
}

// The highest number that's saved, which a replacement gauge has to go on from.
pub fn last_number(state: State, cable: OpenCable) -> Int? {
  state.batches.all().under(cable.key()).reversed().limit(1).keys().first()?.2
}

// Leaves out the readings in `spans`.
pub fn report(
  state: State,
  cable: OpenCable,
  spans: [Span],
  schedule: Schedule,
  until: Moment,
) -> wear.Report {
  spec history = timeline.history(cable.archive(state).timeline(), spans)
  spec max_gap = cable.settings.max_gap()
  spec limits = cable.settings.endurance
  claim result.has_periods(schedule, until)

  // Every figure is what the saved readings come to, taken one at a time.
  claim if can_trust(state, cable) { result.describes(history, max_gap, limits) }

  // A figure that has no doubts was monitored at every moment.
  claim if can_trust(state, cable) and result.total.doubts.is_empty() {
    wear.was_monitored(history.counted, max_gap, result.total.from, until)
  } by {
    wear.complete_means_monitored(result.total, history, max_gap, limits)
  }

  claim every stage in result.stages {
    if can_trust(state, cable) and stage.figure.doubts.is_empty() {
      wear.was_monitored(history.counted, max_gap, stage.figure.from, stage.figure.until)
    }
  } by {
    // A lapse would show in the stage's unmonitored time.
    wear.complete_means_monitored(stage.figure, history, max_gap, limits)
  }

  // No stage gives wear back, and together they never have more than the cable.
  claim if can_trust(state, cable) {
    (every stage in result.stages { stage.figure.wear >= 0 })
      and result.stages.sum(stage => stage.figure.wear) <= result.total.wear
  } by {
    wear.stages_share_the_wear(result.stages, history, max_gap, limits, until)
  }

  proof if can_trust(state, cable) {
    archive.timeline_is_in_order(cable.archive(state))
    timeline.counted_is_in_order(history.saved, spans)
  }

  wear.report(schedule, until, snapshots(state, cable, spans, wear.boundaries(schedule, until)))
}

// Goes through the cable's history once, and stops at each of the times and at each end of a span.
// The times have to be in order.
fn snapshots(state: State, cable: OpenCable, spans: [Span], times: [Moment]) -> List<Snapshot> {
  spec history = timeline.history(cable.archive(state).timeline(), spans)
  spec max_gap = cable.settings.max_gap()
  spec limits = cable.settings.endurance
  claim result.map(snapshot => snapshot.at) == times
  claim if can_trust(state, cable) and times.is_sorted() {
    every snapshot in result { snapshot.describes(history, max_gap, limits) }
  }

  var tracker = Tracker(cable.settings.max_gap(), cable.settings.endurance, spans)
  var cursor = Cursor {}, upcoming = first_reading(state, cable)
  var intakes = List<Intake>(), taken = List<Snapshot>()
  spec saved = cable.archive(state)
  proof if can_trust(state, cable) { archive.timeline_is_in_order(saved) }
  while taken.size < times.size {
    invariant every at in 0..intakes.size { intakes[at].at == times[at] }
    invariant every at in 0..taken.size { taken[at].at == times[at] }
    invariant if can_trust(state, cable) {
      cursor.agrees_with(tracker, saved)
        and is_next(saved.timeline(), cursor.passed(saved), upcoming)
    }

    invariant if can_trust(state, cable) {
      every intake in intakes { intake.describes(history) }
    }

    invariant if can_trust(state, cable) {
      every snapshot in taken { snapshot.describes(history, max_gap, limits) }
    }

    time = times.get(intakes.size)
    excluding = if upcoming is some(next) { span.containing(spans, next.at) } else { none }
    must_look_on = upcoming is some(next) and tracker.must_look_past(next)
    if time is some(due) and (upcoming is none or (upcoming is some(next) and due < next.at)) {
      intakes.push(tracker.intake(due, upcoming))
    } else if excluding is some(gap) and (time is not none or must_look_on) {
      // A snapshot waits for the next counted reading, which says whether its time was monitored.
      // After the last time, a long span or a missing batch settles that too.
      end = min(time else gap.until, gap.until)
      proof if can_trust(state, cable) {
        timeline.alike_times_have_alike_entries(
          saved.timeline(),
          cursor.passed(saved).size,
          end,
          spans,
          true,
        )
      }

      upcoming = cursor.pass_until(
        end,
        is_excluded: true,
        state,
        cable,
        edit tracker,
        stops_at_hole: time is none,
      )
    } else if taken.size < intakes.size {
      taken.push(tracker.snapshot(intakes[taken.size], upcoming))
    } else {
      next = upcoming else panic("with no more readings, every time has its intake")
      end = span.before_next(spans, next.at, times[intakes.size])
      proof if can_trust(state, cable) {
        timeline.alike_times_have_alike_entries(
          saved.timeline(),
          cursor.passed(saved).size,
          end,
          spans,
          false,
        )
      }

      upcoming = cursor.pass_until(end, is_excluded: false, state, cable, edit tracker)
    }
  }

  taken
}

fn first_reading(state: State, cable: OpenCable) -> Upcoming? {
  spec saved = cable.archive(state)
  claim is_next(saved.timeline(), [], result)

  (number, stored) = archive.first_from(state.batches, cable.bridge(), cable.name, 1) else {
    proof archive.timeline_ends(saved, 1)
    return none
  }

  proof archive.hole_has_no_entries(saved, 1, number)
  proof archive.timeline_goes_through(saved, number)
  Upcoming { batch: number, at: cable.open(stored).first_at() }
}

// Everything before batch `number` has been passed, along with the first `done` of its readings.
type Cursor { number: Int = 1, done: Size = 0 }

// Adds the readings up to `time`, which are all excluded or all counted. Returns the first reading
// that's left, if one has arrived. With `stops_at_hole`, it adds none after a missing batch.
fn Cursor.pass_until(
  edit self,
  time: Moment,
  is_excluded: Bool,
  state: State,
  cable: OpenCable,
  edit tracker: Tracker,
  stops_at_hole: Bool = false,
) -> Upcoming? {
  spec saved = cable.archive(state)
  spec starts_right = can_trust(state, cable)
    and (old self).agrees_with(old tracker, saved)
    and (old self).is_by(time, saved)
    and (old self).is_alike_until(time, is_excluded, saved, old tracker.spans)
  proved require tracker.has_settings(cable.settings.max_gap(), cable.settings.endurance)
  claim tracker.has_settings(cable.settings.max_gap(), cable.settings.endurance)
  claim tracker.spans == old tracker.spans

  // It adds each reading up to `time` once and in order, and stops there.
  claim if starts_right {
    @agrees_with(tracker, saved)
      and @is_by(time, saved)
      and is_next(saved.timeline(), @passed(saved), result)
      and (stops_at_hole or result is none or (result is some(next) and next.at > time))
  }

  proof if starts_right { archive.timeline_is_in_order(saved) }
  loop {
    invariant if starts_right { @agrees_with(tracker, saved) and @is_by(time, saved) }
    invariant if starts_right { @is_alike_until(time, is_excluded, saved, tracker.spans) }

    if @done == 0 and summaries.largest_from(state, cable, @number, time) is some(piece) {
      spec end = piece.batches.last + 1
      proof if starts_right {
        archive.block_has_its_numbers(saved, @number, end, piece.stretch, cable.settings.max_gap())
        archive.entries_join(saved, 1, @number, end)
        prove piece.covers(saved.entries(@number, end), cable.settings.max_gap())
        prove @passed(saved) + saved.entries(@number, end) == saved.entries(1, end)
        timeline.next_run_is_alike(
          saved.timeline(),
          @passed(saved),
          saved.entries(@number, end),
          time,
          tracker.spans,
          is_excluded,
        )
      }

      tracker.add(piece, is_excluded)
      @number = piece.batches.last + 1
      prove if starts_right { @passed(saved) == saved.entries(1, end) }
      continue
    }

    (number, stored) = archive.first_from(state.batches, cable.bridge(), cable.name, @number) else {
      proof if starts_right { archive.timeline_ends(saved, @number) }
      return none
    }

    rest = cable.open(stored).readings[@done..]
    is_stopping = stops_at_hole and number > @number
    due = if is_stopping { 0 } else { rest.partition_point(reading => reading.at <= time) }
    spec added = timeline.numbered(number, rest[..due])
    proof if starts_right {
      archive.hole_has_no_entries(saved, @number, number)
      archive.timeline_goes_through(saved, number)
      prove saved.entries_of(number) == timeline.numbered(number, cable.open(stored).readings)
      prove saved.entries_before(number, @done + due) == @passed(saved) + added
      timeline.next_run_is_alike(
        saved.timeline(),
        @passed(saved),
        added,
        time,
        tracker.spans,
        is_excluded,
      )
    }

    if due > 0 {
      stretch = Stretch(rest[..due], cable.settings.max_gap())
      piece = Piece {
        batches: Numbers { first: number, last: number },
        stretch,
        outline: Outline(rest[..due]),
      }

      prove piece.covers(added, cable.settings.max_gap())
      tracker.add(piece, is_excluded)
    }

    prove if starts_right { tracker.follows(@passed(saved) + added) }
    if due < rest.size {
      self = Cursor { number, done: @done + due }
      return Upcoming { batch: number, at: rest[due].at }
    }

    prove if starts_right {
      saved.entries_before(number + 1, 0) == saved.entries_before(number, @done + due)
    }

    self = Cursor { number: number + 1 }
  }
}

// Summaries and outlines stay true through a change that leaves the batches in their blocks alone.
proof fn summaries_stay_true(before: State, after: State) {
  require before.has_true_summaries()
  require identical(after.summaries, before.summaries), identical(after.cables, before.cables)
  require every bridge: Text, name: Text, span: Int, first: Int, number: Int {
    if before.summary(bridge, name, span, first) is not none and first <= number < first + span {
      after.archive(bridge, name).batch(number) == before.archive(bridge, name).batch(number)
    }
  }

  claim after.has_true_summaries()
  claim if before.has_true_outlines() and identical(after.outlines, before.outlines) {
    after.has_true_outlines()
  }

  prove every bridge: Text, name: Text, span: Int, first: Int {
    if before.summary(bridge, name, span, first) is not none {
      before.archive(bridge, name).entries(first, first + span)
        == after.archive(bridge, name).entries(first, first + span)
    }
  } by {
    archive.same_batches_have_same_entries(
      before.archive(bridge, name),
      after.archive(bridge, name),
      first,
      first + span,
    )
  }
}

// Every state that a route can read is valid, and `Viewer.cable` takes a cable from its state.
spec fn can_trust(state: State, cable: OpenCable) -> Bool {
  state.is_valid() and cable.is_from(state)
}

spec fn Cursor.passed(self, saved: Archive) -> [Entry] { saved.entries_before(@number, @done) }

// Whether the tracker has had just the readings that this has passed.
spec fn Cursor.agrees_with(self, tracker: Tracker, saved: Archive) -> Bool {
  @number >= 1
    and (@done == 0 or @done < saved.entries_of(@number).size)
    and tracker.follows(@passed(saved))
}

// Whether it has passed no reading that's later than `time`.
spec fn Cursor.is_by(self, time: Moment, saved: Archive) -> Bool {
  last = @passed(saved).last() else return true
  last.at <= time
}

spec fn Cursor.is_alike_until(
  self,
  time: Moment,
  is_excluded: Bool,
  saved: Archive,
  spans: [Span],
) -> Bool {
  timeline.are_alike(saved.timeline(), @passed(saved).size, time, spans, is_excluded)
}
