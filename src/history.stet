// Saves a cable's batches, and reads them back for a report.
import server/private_rows { Private }
import ./access { OpenCable }
import ./archive
import ./batch { Batch, BatchNumber }
import ./counter { Counter, Numbers, Piece, Snapshot, Upcoming }
import ./schedule { Schedule }
import ./state { State }
import ./stretch { Stretch }
import ./summaries
import ./wear

pub type Outcome = saved | repeated
pub type Refusal = number_reused | out_of_order

// Batches may arrive in any order, and more than once.
pub fn add(edit state: State, cable: OpenCable, number: BatchNumber, batch: Batch) -> Outcome {
  claim if succeeds { cable.archive(state).batch(number) == batch }
  claim if fails or result is :repeated { identical(state, old state) }

  // A batch is refused only if it contradicts one that's saved.
  claim if cable.archive(old state).batch(number) is some(saved) {
    if saved == batch { succeeds and result is :repeated } else { fails :number_reused }
  } else if (old state).is_valid() {
    if cable.archive(old state).has_place_for(number, batch) {
      succeeds and result is :saved
    } else {
      fails :out_of_order
    }
  }

  claim if (old state).is_valid() and cable.is_from(old state) { state.is_valid() }

  if state.batches.get(cable.batch_key(number)) is some(stored) {
    if cable.open(stored) != batch { fail Refusal.number_reused }
    return :repeated
  }

  if not fits_between_neighbors(state, cable, number, batch) { fail Refusal.out_of_order }
  state.batches.insert(cable.batch_key(number), Private(cable.bridge(), batch))
  prove if (old state).has_true_summaries() { state.has_true_summaries() } by {
    prove every bridge: Text, name: Text, span: Int, first: Int {
      if (old state).summary(bridge, name, span, first) is not none {
        (old state).archive(bridge, name).entries(first, first + span)
          == state.archive(bridge, name).entries(first, first + span)
      }
    } by {
      archive.same_batches_have_same_entries(
        (old state).archive(bridge, name),
        state.archive(bridge, name),
        first,
        first + span,
      )
    }
  }

  summaries.add_around(edit state, cable, number)
  :saved
}

// This keeps the order of a cable's batch numbers the same as the order of its readings.
fn fits_between_neighbors(state: State, cable: OpenCable, number: Int, batch: Batch) -> Bool {
  claim if cable.archive(state).is_in_order() {
    result == cable.archive(state).has_place_for(number, batch)
  }

  earlier = archive.last_before(state.batches, cable.bridge(), cable.name, number)
  later = archive.first_from(state.batches, cable.bridge(), cable.name, number + 1)
  if earlier is some((_, stored)) and cable.open(stored).last_at() >= batch.first_at() {
    return false
  }

  if later is some((_, stored)) and batch.last_at() >= cable.open(stored).first_at() {
    return false
  }

  true
}

// The highest number that has arrived, which a replacement gauge has to go on from.
pub fn last_number(state: State, cable: OpenCable) -> Int? {
  state.batches.all().under(cable.key()).reversed().limit(1).keys().first()?.2
}

pub fn report(state: State, cable: OpenCable, schedule: Schedule, until: Moment) -> wear.Report {
  wear.report(schedule, until, times => snapshots(state, cable, times))
}

// Goes through the cable's history once. The times have to be in order.
fn snapshots(state: State, cable: OpenCable, times: [Moment]) -> List<Snapshot> {
  var counter = Counter(cable.settings.max_gap(), cable.settings.endurance)
  var cursor = Cursor {}, taken = List<Snapshot>()
  for time in times {
    upcoming = cursor.count_until(time, state, cable, edit counter)
    taken.push(counter.snapshot(time, upcoming))
  }

  taken
}

// Everything before batch `number` has been counted, along with the first `done` of its readings.
type Cursor { number: Int = 1, done: Size = 0 }

// Returns the first reading after `time`, if one has arrived.
fn Cursor.count_until(
  edit self,
  time: Moment,
  state: State,
  cable: OpenCable,
  edit counter: Counter,
) -> Upcoming? {
  loop {
    if @done == 0 and summaries.largest_from(state, cable, @number, time) is some(piece) {
      counter.add(piece)
      @number = piece.batches.last + 1
      continue
    }

    next = state.batches.all().under(cable.key()).from(cable.batch_key(@number)).limit(1).to_list()
    ((_, _, number), stored) = try next.first()
    rest = cable.open(stored).readings[@done..]
    due = rest.partition_point(reading => reading.at <= time)
    if due > 0 {
      stretch = Stretch(rest[..due], cable.settings.max_gap())
      counter.add(Piece { batches: Numbers { first: number, last: number }, stretch })
    }

    if due < rest.size {
      self = Cursor { number, done: @done + due }
      return Upcoming { batch: number, at: rest[due].at }
    }

    self = Cursor { number: number + 1 }
  }
}
