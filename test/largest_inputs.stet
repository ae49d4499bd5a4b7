// Sends the built server its largest table and largest batches, one of them late and one a stray
// that's withdrawn, and checks the wear before and after a kill. Then it makes the most exclusions.
import json { Json }
import web
import ./driver { Batch, batch_size, expect_wear, Gauge, Row, time_of }

data Wear is Json { wear: F64, cycles: F64, status: Text }

const batch_count = 9
const last_at = time_of(batch_count * batch_size - 1)

// The tension swings by the most that it can at every reading.
fn send(gauge: Gauge, number: Int) {
  gauge.send(number, driver.batch(number, at => if at % 2 == 0 { -100_000 } else { 100_000 }))
}

data Excluded is Json { cycles: F64, excluded_readings: Int }
data Listed is Json { excluded: Bool }
data Page is Json { readings: List<Listed> }

// Each one takes out 50 cycles.
fn expect_most_exclusions(api: web.Client, cable: Url) {
  for at in 0..500 {
    driver.exclude(api, cable, time_of(170 * at + 1), time_of(170 * at + 100))
  }

  seen = api.get_json<Excluded>("{cable}/wear")
  if seen != Excluded { cycles: 19_999.5, excluded_readings: 50_000 } {
    panic("the report is {seen}")
  }

  from: Text = "{time_of(170 * 58)}"
  page = api.get_json<Page>("{cable}/readings?from={from}&limit=1000").readings
  if page != List.filled_by(1000, at => Listed { excluded: 1 <= at % 170 <= 100 }) {
    panic("the page has the wrong readings")
  }

  for id in 1..=500 { driver.lift(api, cable, id) }
  records = api.get_json<json.Tree>("{cable}/exclusions")
  if records.at("exclusions").item(499).at("id").int() != 500 { panic("a record is missing") }
}

fn main() {
  var server = driver.start()
  api = driver.log_in()
  rows = List.filled_by(200, at => Row { range_kn: 1000 * (at + 1), cycles: 500_000 })
  gauge = driver.add_gauged_cable(api, driver.add_bridge(api), "N1", rows)

  for number in 1..=batch_count {
    if number != 4 { send(gauge, number) }
  }

  expect_wear(api, gauge.cable, last_at, Wear {
    wear: 0.079998,
    cycles: 39_999.0,
    status: "incomplete",
  })

  send(gauge, 4)

  stray = driver.batch(batch_count + 1, at => 20 * at - 100_000)
  gauge.send(1_000_000_000_000, stray)
  driver.withdraw(api, gauge.cable, 1_000_000_000_000)

  driver.kill(server)
  server = driver.start()
  expect_wear(api, gauge.cable, last_at, Wear {
    wear: 0.089999,
    cycles: 44_999.5,
    status: "complete",
  })

  kept = api.get_json<Batch>("{gauge.cable}/withdrawals/1")
  if kept != json.decode<Batch>(stray) { panic("the record doesn't have the stray's readings") }

  expect_most_exclusions(api, gauge.cable)
  expect_wear(api, gauge.cable, last_at, Wear {
    wear: 0.089999,
    cycles: 44_999.5,
    status: "complete",
  })

  driver.stop(server)
}
