// Reads the wear of a bridge that has one slow cable among quick ones. Only the built server shows
// what becomes of a read that's cut off. It takes about ten minutes, and 6 GB of disk.
// README.md says how to run it.
import random
import tasks
import web
import /test/driver { Gauge, Row }

const rows: List<Row> = [Row { range_kn: 1000, cycles: 500_000 }]

// Every eighth batch is lost, so that no block has a summary.
fn send_between(gauge: Gauge, sent: Int, wanted: Int) {
  tasks.each_index(wanted - sent, max_tasks: 4, at => {
    number = sent + at + 1
    var rng = random.new(number)
    if number % 8 != 0 {
      gauge.send(number, driver.batch(number, _ => 3000 + rng.below(151)))
    }
  })
}

// Sends batches until the cable's report takes about 18 s, and returns the last one's number.
fn make_slow(api: web.Client, gauge: Gauge) -> Int {
  var sent = 0, wanted = 4000
  loop {
    send_between(gauge, sent, wanted)
    sent = wanted
    began = Clock.monotonic()
    _ = api.request("{gauge.cable}/wear", web.Request { timeout: 1m })
    took = Clock.monotonic() - began
    if took >= 15s { return sent }
    wanted = min(4 * sent, sent * 18_000 / took.ms())
  }
}

// The names on each page of the bridge's report.
fn pages(api: web.Client, bridge: Url, after: Str, limit: Int) -> List<List<Text>> {
  driver.wear_pages(api, bridge, limit, after).map(page => page.map(it => it.cable))
}

fn main() {
  server = driver.start()
  api = driver.log_in()
  bridge = driver.add_bridge(api)
  var quick = List.filled_by(10, at => "A{at}")
  for name in quick + ["Z"] { driver.add_cable(api, bridge, name, rows) }
  slow_count = make_slow(api, driver.add_gauged_cable(api, bridge, "M", rows))

  driver.remove_cable(api, "{bridge}/cables/{quick.remove(5)}")
  for limit in [10, 50] {
    seen = pages(api, bridge, "", limit)
    if seen[0] != quick or seen[1..].join([]) != ["M", "Z"] { panic("the pages have {seen}") }
  }

  // Whatever time a page has left when it reaches a cable, the pages have every cable once.
  for (name, share) in [("B", 3), ("C", 8), ("D", 8), ("E", 100), ("N", 3)] {
    send_between(driver.add_gauged_cable(api, bridge, name, rows), 0, slow_count / share)
  }

  names: List<Text> = ["A8", "A9", "B", "C", "D", "E", "M", "N", "Z"]
  for at, after in names {
    for limit in [2, 50] {
      seen = pages(api, bridge, after, limit)
      if seen.join([]) != names[at + 1..] { panic("the pages after {after} have {seen}") }
    }
  }

  driver.stop(server)
}
