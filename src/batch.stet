// What a gauge sends.
import ./rainflow { Load }

// A gauge numbers its batches 1, 2, 3 and so on, in the order of their readings.
pub type BatchNumber = Int where 1 <= it <= 1_000_000_000_000

pub const max_readings = 10_000

pub data Reading { at: Moment, load: Load }
pub data Batch { readings: List<Reading> } where is_batch(readings)

pub fn is_batch(readings: [Reading]) -> Bool {
  1 <= readings.size <= max_readings
    and every at in 1..readings.size { readings[at - 1].at < readings[at].at }
}

pub fn Batch.first_at(self) -> Moment { @readings[0].at }

pub fn Batch.last_at(self) -> Moment { @readings[@readings.size - 1].at }
