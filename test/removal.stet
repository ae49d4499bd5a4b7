// Fills a bridge with cables, and removes all but two while its report is read again and again.
// The first cable is slow to report, so others go after their names are read and before their turn.
// A scene can't show that, since its reads are too quick to let a write in between them.
import tasks
import web
import ./driver { batch_size, CableCycles, Row, time_of }

const batch_count = 7
const mistakes = List.filled_by(998, at => "M{at.zero_pad(3)}")

const kept: List<CableCycles> = [
  CableCycles { cable: "A", cycles: 34_999.5 },
  CableCycles { cable: "Z", cycles: 0.0 },
]

// Returns whether any mistaken cable is still there.
fn expect_kept_cables(api: web.Client, bridge: Url) -> Bool {
  pages = driver.wear_pages(api, bridge, limit: 50, until: time_of(batch_count * batch_size))
  seen = pages.join([])
  if seen.filter(wear => not mistakes.has(wear.cable)) != kept { panic("the pages have {seen}") }
  seen.size > kept.size
}

fn main() {
  var server = driver.start()
  api = driver.log_in()
  bridge = driver.add_bridge(api)
  rows = List.filled_by(200, at => Row { range_kn: 1000 * (at + 1), cycles: 500_000 })
  gauge = driver.add_gauged_cable(api, bridge, "A", rows)
  for number in 1..=batch_count {
    gauge.send(number, driver.batch(number, at => 3000 + at % 2))
  }

  for name in mistakes + ["Z"] { driver.add_cable(api, bridge, name, rows) }

  _ = tasks.map_index(2, task => if task == 0 {
    for name in mistakes { driver.remove_cable(api, "{bridge}/cables/{name}") }
  } else {
    while expect_kept_cables(api, bridge) and not tasks.is_canceled() {}
  })

  refused = api.send(gauge.cable, web.Request { method: "DELETE" })
  if refused.status() != 409 { panic("removing a cable with readings got {refused}") }

  driver.kill(server)
  server = driver.start()
  if expect_kept_cables(api, bridge) { panic("a removed cable is back") }
  driver.stop(server)
}
