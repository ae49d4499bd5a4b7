import server/scenarios { Reply }
import ./scenes { Gauge, new_site, Site, with_server }
import ./times { second }

fn Site.readings(self, gauge: Gauge, query: Str) -> Reply {
  @contractor.get("{gauge.cable}/readings?{query}")
}

test "the bridge's people page through the readings from any time" with scenarios {
  with_server(() => {
    site = new_site("ann")
    gauge = site.new_n12()
    first = site.readings(gauge, "from=2026-06-01T00:00:01.5Z&limit=3")
    expect first.int_at("readings.size") == 3
    expect first.json_at("readings.0")
      == `{"batch":1,"at":"2026-06-01T00:00:02.000Z","kn":0.0,"excluded":false}`
    expect first.json_at("readings.1")
      == `{"batch":1,"at":"2026-06-01T00:00:03.000Z","kn":3000.0,"excluded":false}`
    expect first.json_at("readings.2")
      == `{"batch":2,"at":"2026-06-01T00:00:04.000Z","kn":3100.0,"excluded":false}`
    expect first.text_at("next") == "2026-06-01T00:00:05.000Z"

    last = site.readings(gauge, "from={first.text_at("next")}&limit={each(2, 1000)}")
    expect last.int_at("readings.size") == 2 and last.json_at("next") == "null"
    expect site.readings(gauge, "").int_at("readings.size") == 7
    expect site.readings(gauge, "from={second(7)}").body == `{"readings":[],"next":null}`
  })
}

test "a page of readings goes on past missing batches, and has 100 by default" with scenarios {
  with_server(() => {
    site = new_site("ann")
    gauge = site.add_gauged_cable("N1")
    expect site.readings(gauge, "from={second(0)}").body == `{"readings":[],"next":null}`

    numbers = [3, 4, 9, 5000, 1_000_000_000_000]
    for at, number in reverse numbers { _ = gauge.send(number, 30 * at, List.filled(30, at)) }
    for from in -1..150 {
      page = site.readings(gauge, "from={second(from)}")
      start = max(from, 0)
      expect page.text_at("readings.0.at") == "{second(start)}"
      expect page.int_at("readings.0.batch") == numbers[start / 30]
      expect page.int_at("readings.size") == min(100, 150 - start)
      expect page.json_at("next") == if start < 50 { "\"{second(start + 100)}\"" } else { "null" }
    }
  })
}

test "readings are only for the bridge's people, 1 to 1,000 at a time" with scenarios {
  with_server(() => {
    (site, other) = (new_site("ann"), new_site("bo"))
    gauge = site.new_n12()
    expect other.engineer.get("{gauge.cable}/readings").status() == 404
    expect gauge.client.get("{gauge.cable}/readings").status() == 401
    expect site.owner.get("{site.path}/cables/N99/readings").status() == 404
    for query in ["limit=0", "limit=1001", "from=noon"] {
      expect site.readings(gauge, query).status() == 400
    }
  })
}
