// Starts the built server on data that the release before withdrawals left when it was killed.
// Cable N12 has batch 1 and the stray 4294967295, with two readings each.
import exec
import json { Json }
import web
import ./driver { Batch, Gauge, Reading }

const saved_files = embed "data_before_withdrawals/"

data Wear is Json { wear: F64, cycles: F64, status: Text, withdrawn_batches: Int }

fn second(count: Int) -> Moment { Moment.from_seconds(1_780_272_000 + count) }

fn expect_wear(api: web.Client, cable: Url, expected: Wear) {
  until: Text = "{second(5)}"
  seen = api.get_json<Wear>("{cable}/wear?until={until}")
  if seen != expected { panic("the report is {seen}, and not {expected}") }
}

fn send(gauge: Gauge, number: Int, from: Int, peak: Int) {
  readings: List<Reading> = [
    Reading { at: second(from), kn: 3000 },
    Reading { at: second(from + 1), kn: peak },
  ]
  gauge.send(number, json.encode(Batch { readings }))
}

fn main() {
  for (name, bytes) in saved_files { driver.restore(name, bytes) }
  server = driver.start()
  api = driver.log_in()
  cable: Url = "{driver.first_bridge(api)}/cables/N12"
  stuck = Wear { wear: 0.0000505, cycles: 1.0, status: "incomplete", withdrawn_batches: 0 }
  expect_wear(api, cable, stuck)

  driver.withdraw(api, cable, 4_294_967_295)
  freed = Wear { wear: 0.0000005, cycles: 0.5, status: "incomplete", withdrawn_batches: 1 }
  expect_wear(api, cable, freed)

  gauge = driver.new_gauge(api, cable)
  send(gauge, 3, from: 4, peak: 3040)
  send(gauge, 2, from: 2, peak: 3100)
  expect_wear(api, cable, Wear { ..freed, wear: 0.0001015, cycles: 2.5, status: "complete" })
  if exec.stop(server, :term, 10s) is not :exited(0) { panic("the server didn't stop cleanly") }
}
