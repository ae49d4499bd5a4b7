import server/scenarios { Reply }
import ./scenes { Gauge, new_site, second, Site, with_server }

// The readings here begin at `second(june)`, which is 2026-06-01T00:00:00Z.
const june = -273 * 86_400

expect "{second(june)}" == "2026-06-01T00:00:00Z"

const stray = 4_294_967_295

const steel = `{"harmless_up_to_kn":5,"rows":[{"range_kn":50,"cycles":1000000},{"range_kn":200,"cycles":10000}]}`

fn Site.gauge_on_new_cable(self, name: Str) -> Gauge {
  cable = @add_cable(name)
  expect @engineer.put("{cable}/endurance", steel).status() == 200
  @new_gauge(cable)
}

fn Site.withdraw(self, gauge: Gauge, number: Int) -> Reply {
  @engineer.post("{gauge.cable}/withdrawals", "\{\"batch\":{number},\"reason\":\"counter glitch\"}")
}

fn Site.report(self, gauge: Gauge) -> Reply {
  @owner.get("{gauge.cable}/wear?until={second(june + 5)}")
}

fn wear_in(report: Reply) -> F64? { report.json_at("wear").to_float() }

// The gauge of N12 sends batch 1, and gives its next batch the wrong number.
fn Site.mislabel_second_batch(self) -> Gauge {
  gauge = @gauge_on_new_cable("N12")
  expect gauge.send(1, june, [3000, 3040]).status() == 201
  expect gauge.send(stray, june + 2, [3000, 3100]).status() == 201
  gauge
}

fn Site.expect_recovery(self, gauge: Gauge) {
  expect gauge.send(3, june + 4, [3000, 3040]).text_at("error") == "out_of_order"
  stuck = @report(gauge)
  record = @withdraw(gauge, stray)
  expect record.status() == 201
  expect wear_in(stuck) == 0.0000505 and stuck.int_at("withdrawn_batches") == 0
  expect record.int_at("id") == 1 and record.int_at("batch") == stray
  expect record.text_at("by") == "ann" and record.text_at("reason") == "counter glitch"
  expect @owner.get(gauge.cable).int_at("last_batch") == 1

  freed = @report(gauge)
  expect wear_in(freed) == 0.0000005 and freed.json_at("cycles") == "0.5"
  expect freed.json_at("missing_batches") == "[]" and freed.int_at("withdrawn_batches") == 1
  expect freed.text_at("last_reading_at") == "2026-06-01T00:00:01Z"
  expect freed.json_at("unmonitored_seconds") == "4"
  expect freed.json_at("incomplete_because") == `["unmonitored_time"]`

  expect gauge.send(3, june + 4, [3000, 3040]).status() == 201
  expect @report(gauge).json_at("missing_batches") == `[{"first":2,"last":2}]`
  expect gauge.send(2, june + 2, [3000, 3100]).status() == 201
  whole = @report(gauge)
  expect wear_in(whole) == 0.0001015 and whole.json_at("cycles") == "2.5"
  expect whole.text_at("status") == "complete" and whole.int_at("withdrawn_batches") == 1
}

test "a gauge goes on once an engineer has withdrawn its mislabeled batch" with scenarios {
  with_server(() => {
    site = new_site("ann")
    site.expect_recovery(site.mislabel_second_batch())
  })
}
