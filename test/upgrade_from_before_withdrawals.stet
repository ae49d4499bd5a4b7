// Starts the built server on data that the release before withdrawals left when it was killed.
// Cable N12 has batch 1 and the stray 4294967295, with two readings each.
import json { Json }
import ./driver { Batch, expect_wear, Gauge, Reading, second }

const saved_files = embed "data_before_withdrawals/"

data Wear is Json { wear: F64, cycles: F64, status: Text, withdrawn_batches: Int }

fn send(gauge: Gauge, number: Int, from: Int, peak: Int) {
  readings: List<Reading> = [
    Reading { at: second(from), kn: 3000 },
    Reading { at: second(from + 1), kn: peak },
  ]
  gauge.send(number, json.encode(Batch { readings }))
}

fn main() {
  driver.restore(saved_files)
  server = driver.start()
  api = driver.log_in()
  cable: Url = "{driver.first_bridge(api)}/cables/N12"
  stuck = Wear { wear: 0.0000505, cycles: 1.0, status: "incomplete", withdrawn_batches: 0 }
  expect_wear(api, cable, second(5), stuck)

  driver.withdraw(api, cable, 4_294_967_295)
  freed = Wear { wear: 0.0000005, cycles: 0.5, status: "incomplete", withdrawn_batches: 1 }
  expect_wear(api, cable, second(5), freed)

  gauge = driver.new_gauge(api, cable)
  send(gauge, 3, from: 4, peak: 3040)
  send(gauge, 2, from: 2, peak: 3100)
  expect_wear(api, cable, second(5), Wear {
    ..freed,
    wear: 0.0001015,
    cycles: 2.5,
    status: "complete",
  })

  driver.stop(server)
}
