// Starts the built server on data from the release before exclusions, which has summaries but no
// outlines. Cable N12 has 100 batches of one reading each, a second apart. They're 3000 and 3040 kN
// by turns, but batch 30 has 0.
import json { Json }
import ./driver { expect_wear, second }

const saved_files = embed "data_before_exclusions/"

data Extreme is Json { at: Moment, kn: F64 }

data Wear is Json {
  wear: F64,
  cycles: F64,
  status: Text,
  lowest_reading: Extreme,
  highest_reading: Extreme,
}

fn main() {
  driver.restore(saved_files)

  // The first start adds the outlines, and the second reads them back.
  var server = driver.start()
  api = driver.log_in()
  cable: Url = "{driver.first_bridge(api)}/cables/N12"
  received = Wear {
    wear: 0.0001475,
    cycles: 48.5,
    status: "incomplete",
    lowest_reading: Extreme { at: second(29), kn: 0.0 },
    highest_reading: Extreme { at: second(1), kn: 3040.0 },
  }

  expect_wear(api, cable, second(99), received)
  driver.exclude(api, cable, second(29), second(29))
  corrected = Wear {
    ..received,
    wear: 0.0000485,
    status: "complete",
    lowest_reading: Extreme { at: second(0), kn: 3000.0 },
  }

  expect_wear(api, cable, second(99), corrected)
  driver.kill(server)
  server = driver.start()
  expect_wear(api, cable, second(99), corrected)
  driver.lift(api, cable, 1)
  expect_wear(api, cable, second(99), received)
  driver.stop(server)
}
