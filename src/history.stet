// Saves a cable's batches.
import server/private_rows { Private }
import ./access { OpenCable }
import ./batch { Batch, BatchNumber }
import ./state { State }

pub type Outcome = saved | repeated
pub type Refusal = number_reused | out_of_order

// Batches may arrive in any order, and more than once.
pub fn add(edit state: State, cable: OpenCable, number: BatchNumber, batch: Batch) -> Outcome {
  if state.batches.get(cable.batch_key(number)) is some(stored) {
    if cable.open(stored) != batch { fail Refusal.number_reused }
    return :repeated
  }

  if not fits_between_neighbors(state, cable, number, batch) { fail Refusal.out_of_order }
  state.batches.insert(cable.batch_key(number), Private(cable.bridge(), batch))
  :saved
}

// This keeps the order of a cable's batch numbers the same as the order of its readings.
fn fits_between_neighbors(state: State, cable: OpenCable, number: Int, batch: Batch) -> Bool {
  key = cable.batch_key(number)
  earlier = state.batches.all().under(cable.key()).before(key).reversed().limit(1).values()
  later = state.batches.all().under(cable.key()).after(key).limit(1).values()
  earlier.all(stored => cable.open(stored).last_at() < batch.first_at())
    and later.all(stored => batch.last_at() < cable.open(stored).first_at())
}

// The highest number that has arrived, which a replacement gauge has to go on from.
pub fn last_number(state: State, cable: OpenCable) -> Int? {
  state.batches.all().under(cable.key()).reversed().limit(1).keys().first()?.2
}
