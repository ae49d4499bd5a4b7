// Reads the wear of a bridge whose cables take longer to report than one request may last. It takes
// a few minutes, and 5 GB of disk. README.md says how to run it.
import json { Json }
import random
import web
import /test/driver { batch_size, Row, time_of }

data Times is Json { starts_at: Moment, ends_at: Moment }

const cable_count = 50
const batch_count = 1000
const stage_count = 500

fn main() {
  server = driver.start()
  api = driver.log_in()
  bridge = driver.add_bridge(api)
  names = List.filled_by(cable_count, at => "N{at.zero_pad(2)}")
  rows: List<Row> = [Row { range_kn: 1000, cycles: 500_000 }]
  gauges = names.map(name => driver.add_gauged_cable(api, bridge, name, rows))

  var rng = random.new(7)
  for number in 1..=batch_count {
    body = driver.batch(number, _ => 3000 + rng.below(100))
    for gauge in gauges { gauge.send(number, body) }
  }

  spacing = batch_count * batch_size / stage_count
  for at in 0..stage_count {
    times = Times { starts_at: time_of(at * spacing), ends_at: time_of(at * spacing + spacing / 2) }
    body = json.encode(times)
    _ = api.request("{bridge}/stages/s{at}", web.Request { method: "PUT", body: :json(body) })
  }

  seen = driver.wear_pages(api, bridge, limit: 50).join([]).map(it => it.cable)
  if seen != names { panic("the pages have {seen}") }
  driver.stop(server)
}
