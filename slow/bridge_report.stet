// Reads the wear of a bridge whose cables take longer to report than one request may last. It takes
// a few minutes, and 2 GB of disk. README.md says how to run it.
import exec
import json { Json }
import random
import web
import /test/driver { batch_size, Row, time_of }

data Times is Json { starts_at: Moment, ends_at: Moment }
data Wear is Json { cable: Text }
data Page is Json { cables: List<Wear>, next: Text? }

const cable_count = 50
const batch_count = 400
const stage_count = 500

fn main() {
  server = driver.start()
  api = driver.log_in()
  bridge = driver.add_bridge(api)
  names = List.filled_by(cable_count, at => "N{at.zero_pad(2)}")
  rows: List<Row> = [Row { range_kn: 1000, cycles: 500_000 }]
  gauges = names.map(name => driver.add_cable(api, bridge, name, rows))

  var rng = random.new(7)
  for number in 1..=batch_count {
    body = driver.batch(number, _ => 3000 + rng.below(100))
    for gauge in gauges { gauge.send(number, body) }
  }

  spacing = batch_count * batch_size / stage_count
  for at in 0..stage_count {
    times = Times { starts_at: time_of(at * spacing), ends_at: time_of(at * spacing + spacing / 2) }
    body = json.encode(times)
    _ = api.request("{bridge}/stages/s{at}", web.Request { method: "PUT", body: :json(body) })
  }

  var seen = List<Text>(), after = ""
  loop {
    reply = api.request("{bridge}/wear?limit=50&after={after}", web.Request { timeout: 1m })
    page = json.decode<Page>(reply.body)
    seen.extend(page.cables.map(wear => wear.cable))
    after = page.next else break
  }

  if seen != names { panic("the pages have {seen}") }
  if exec.stop(server, :term, 10s) is not :exited(0) { panic("the server didn't stop cleanly") }
}
