// Saves and withdraws a cable's batches.
import server/private_rows { Private }
import ./access { OpenCable }
import ./archive
import ./batch { Batch, BatchNumber }
import ./state { Note, State, Withdrawal }
import ./summaries

pub type Outcome = saved | repeated
pub type Refusal = number_reused | out_of_order

// Batches may arrive in any order, and more than once.
pub fn add(edit state: State, cable: OpenCable, number: BatchNumber, batch: Batch) -> Outcome {
  claim if succeeds { cable.archive(state).batch(number) == batch }
  claim if fails or result is :repeated { identical(state, old state) }
  claim if succeeds and result is :saved {
    state.batches.differs_only_at(old state.batches, cable.batch_key(number))
  }

  // A batch is refused only if it contradicts one that's saved.
  claim if cable.archive(old state).batch(number) is some(saved) {
    if saved == batch { succeeds and result is :repeated } else { fails :number_reused }
  } else if (old state).is_valid() {
    if cable.archive(old state).has_place_for(number, batch) {
      succeeds and result is :saved
    } else {
      fails :out_of_order
    }
  }

  claim if (old state).is_valid() and cable.is_from(old state) { state.is_valid() }

  if state.batches.get(cable.batch_key(number)) is some(stored) {
    if cable.open(stored) != batch { fail Refusal.number_reused }
    return :repeated
  }

  if not fits_between_neighbors(state, cable, number, batch) { fail Refusal.out_of_order }
  state.batches.insert(cable.batch_key(number), Private(cable.bridge(), batch))
  proof if (old state).has_true_summaries() { summaries_stay_true(old state, state) }
  summaries.add_around(edit state, cable, number)
  :saved
}

// This keeps the order of a cable's batch numbers the same as the order of its readings.
fn fits_between_neighbors(state: State, cable: OpenCable, number: Int, batch: Batch) -> Bool {
  claim if cable.archive(state).is_in_order() {
    result == cable.archive(state).has_place_for(number, batch)
  }

  earlier = archive.last_before(state.batches, cable.bridge(), cable.name, number)
  later = archive.first_from(state.batches, cable.bridge(), cable.name, number + 1)
  if earlier is some((_, stored)) and cable.open(stored).last_at() >= batch.first_at() {
    return false
  }

  if later is some((_, stored)) and batch.last_at() >= cable.open(stored).first_at() {
    return false
  }

  true
}

pub type WithdrawalRefusal = not_saved | not_stray

// Moves a stray into a new record, and returns the record's id.
pub fn withdraw(edit state: State, cable: OpenCable, number: Int, note: Note) -> Int {
  spec saved = cable.archive(old state)
  spec is_highest = every other: Int { other <= number or saved.row(other) is none }
  claim if saved.row(number) is none {
    fails :not_saved
  } else if is_highest and number > 1 and saved.row(number - 1) is none {
    succeeds
  } else {
    fails :not_stray
  }

  claim if fails { identical(state, old state) }

  // The record has the whole batch.
  claim if succeeds {
    saved.batch(number) is some(batch)
      and state.withdrawal(cable.bridge(), cable.name, result) == Withdrawal { number, batch, note }
  }

  // Apart from the record, all that has changed is that the batch is gone.
  claim if succeeds {
    identical(state, State { ..old state, batches: state.batches, withdrawals: state.withdrawals })
      and state.batches.differs_only_at(old state.batches, cable.batch_key(number))
      and cable.archive(state).row(number) is none
  }

  // So a report is of just the readings before it, whichever summaries were saved.
  claim if succeeds { cable.archive(state).timeline() == saved.entries(1, number) } by {
    archive.timeline_ends(cable.archive(state), number)
    archive.same_batches_have_same_entries(saved, cable.archive(state), 1, number)
  }

  claim if (old state).is_valid() { state.is_valid() }

  stored = state.batches.get(cable.batch_key(number)) else fail WithdrawalRefusal.not_saved
  if not state.is_stray(cable.bridge(), cable.name, number) { fail WithdrawalRefusal.not_stray }

  // No summary has to go, since a block that had the stray would have one of its neighbors too.
  prove saved.batch(number - 1) is none and saved.batch(number + 1) is none
  prove every block_size: Int, first: Int {
    if state.has_true_summaries() and first <= number < first + block_size {
      state.summary(cable.bridge(), cable.name, block_size, first) is none
    }
  }

  id = state.withdrawal_count(cable.bridge(), cable.name) + 1
  record = Withdrawal { number, batch: cable.open(stored), note }
  state.withdrawals.insert(cable.record_key(id), Private(cable.bridge(), record))
  state.batches.remove(cable.batch_key(number))
  proof if (old state).has_true_summaries() { summaries_stay_true(old state, state) }
  id
}

// The highest number that's saved, which a replacement gauge has to go on from.
pub fn last_number(state: State, cable: OpenCable) -> Int? {
  state.batches.all().under(cable.key()).reversed().limit(1).keys().first()?.2
}

// Summaries and outlines stay true through a change that leaves the batches in their blocks alone.
proof fn summaries_stay_true(before: State, after: State) {
  require before.has_true_summaries()
  require identical(after.summaries, before.summaries), identical(after.cables, before.cables)
  require every bridge: Text, name: Text, block_size: Int, first: Int, number: Int {
    if before.summary(bridge, name, block_size, first) is not none
        and first <= number < first + block_size {
      after.archive(bridge, name).batch(number) == before.archive(bridge, name).batch(number)
    }
  }

  claim after.has_true_summaries()
  claim if before.has_true_outlines() and identical(after.outlines, before.outlines) {
    after.has_true_outlines()
  }

  prove every bridge: Text, name: Text, block_size: Int, first: Int {
    if before.summary(bridge, name, block_size, first) is not none {
      before.archive(bridge, name).entries(first, first + block_size)
        == after.archive(bridge, name).entries(first, first + block_size)
    }
  } by {
    archive.same_batches_have_same_entries(
      before.archive(bridge, name),
      after.archive(bridge, name),
      first,
      first + block_size,
    )
  }
}
