import tasks
import server/scenarios { checkpoint, day, move_clock, Reply }
import ./scenes { expect_conflict, Gauge, new_site, with_server }
import ./times { scene_start, second }

test "batches may be late or repeated, but can't change or be out of order" with scenarios {
  with_server(() => {
    site = new_site("ann")
    gauge = site.add_gauged_cable("N1")
    expect site.owner.get(gauge.cable).json_at("last_batch") == "null"
    expect gauge.send(1, 0, [1, 2]).status() == 201
    expect gauge.send(4, 10, [1, 2]).status() == 201
    expect gauge.send(1, 0, [1, 2]).status() == 200
    expect gauge.send(1, 0, [1, 3]).text_at("error") == "number_reused"
    for from in [-5, 1, 9, 20] {
      expect gauge.send(2, from, [1, 2]).text_at("error") == "out_of_order"
    }

    expect gauge.send(2, 2, [1, 2]).status() == 201
    expect site.owner.get(gauge.cable).int_at("last_batch") == 4
  })
}

test "a malformed batch is refused" with scenarios {
  with_server(() => {
    site = new_site("ann")
    gauge = site.add_gauged_cable("N1")
    expect gauge.send(0, 0, [1]).status() == 404
    expect gauge.send(1, 0, []).text_at("error") == "bad_readings"
    expect gauge.send(1, 0, [100_001]).status() == 400
    expect gauge.send(1, scene_start + 3600, [1]).text_at("error") == "future_reading"

    reading = `{"at":"2027-03-01T00:00:00Z","kn":1.5}`
    for readings in ["{reading},{reading}", reading.replace("1.5", "1.55")] {
      expect gauge.client.put("{gauge.cable}/batches/1", "\{\"readings\":[{readings}]}").status()
        == 400
    }

    expect gauge.send(1, 0, [-100_000, 100_000]).status() == 201
  })
}

// Sends batch 1, with 3000 kN at each of these times.
fn Gauge.send_at(self, times: [Str]) -> Reply {
  readings = times.map(at => "\{\"at\":\"{at}\",\"kn\":3000}")
  @client.put("{@cable}/batches/1", "\{\"readings\":[{readings.join(",")}]}")
}

test "a time is kept to the microsecond, and a leap second is the next second" with scenarios {
  with_server(() => {
    site = new_site("ann")
    gauge = site.add_gauged_cable("N12")
    for times in [
      ["2026-06-01T00:00:00.0000011Z", "2026-06-01T00:00:00.0000019Z"],
      ["2016-12-31T23:59:60Z", "2017-01-01T00:00:00Z"],
    ] {
      refused = gauge.send_at(times)
      expect refused.status() == 400 and refused.text_at("error") == "bad_readings"
    }

    expect gauge.send_at(["2026-06-01T02:00:00.0000019+02:00"]).status() == 201
    listed = site.owner.get("{gauge.cable}/readings").text_at("readings.0.at")
    expect listed == "2026-06-01T00:00:00.000001Z" and gauge.send_at([listed]).status() == 200
  })
}

test "a gauge's clock may be five minutes fast, but a report stops at the present" with scenarios {
  with_server(() => {
    site = new_site("ann")
    gauge = site.add_gauged_cable("N12")
    now = Moment.from_ms(checkpoint().at)
    refused = gauge.send_at(["{now + 6m}"])
    expect refused.status() == 400 and refused.text_at("error") == "future_reading"

    ahead = "{now + 4m}"
    expect gauge.send_at([ahead]).status() == 201
    expect site.owner.get("{gauge.cable}/readings").text_at("readings.0.at") == ahead
    seen = site.owner.get("{gauge.cable}/wear?until=9999-01-01T00:00:00Z")
    expect seen.text_at("status") == "incomplete" and seen.json_at("last_reading_at") == "null"
  })
}

test "a replacement gauge's numbers shut out the old gauge's unsent readings" with scenarios {
  with_server(() => {
    site = new_site("ann")
    first = site.add_gauged_cable("N12")
    expect first.send(1, 0, [3000, 3040]).status() == 201
    gauge = site.new_gauge(first.cable)
    expect gauge.send(2, 10, [3100, 3000]).status() == 201
    for (number, code) in [(2, "number_reused"), (3, "out_of_order")] {
      expect_conflict(gauge.send(number, 2, [3000, 3190, 3000]), code)
    }

    expect_conflict(site.withdraw(gauge, 2), "not_stray")

    seen = site.wear(gauge.cable, 11)
    expect seen.json_at("wear") == "0.0001" and seen.json_at("cycles") == "1"
    expect seen.json_at("unmonitored_seconds") == "9" and seen.json_at("missing_batches") == "[]"
    expect seen.json_at("incomplete_because") == `["unmonitored_time"]`
  })
}

test "only a cable's current key adds its readings, and does nothing else" with scenarios {
  with_server(() => {
    site = new_site("ann")
    (cable, other) = (site.cable("N1"), site.cable("N2"))
    first = site.add_gauged_cable("N1")
    expect site.add_cable("N2").status() == 201
    expect Gauge { ..first, cable: other }.send(1, 0, [1]).status() == 404
    expect Gauge { client: site.engineer, cable }.send(1, 0, [1]).status() == 401
    expect first.client.get(cable).status() == 401

    replacement = site.new_gauge(cable)
    expect first.send(1, 0, [1]).status() == 401
    expect site.contractor.post("{cable}/gauge-key", "\{}").status() == 403
    expect replacement.send(1, 0, [1]).status() == 201
    expect site.engineer.delete("{cable}/gauge-key").status() == 204
    expect replacement.send(2, 1, [1]).status() == 401

    move_clock(day)
    expect site.engineer.post("{cable}/gauge-key", "\{}").status() == 403
    expect site.engineer.post("{cable}/gauge-key", `{"password":"ann password"}`).status() == 201
  })
}

test "of two batches that claim the same time at once, only one is saved" with scenarios {
  with_server(() => {
    site = new_site("ann")
    gauge = site.add_gauged_cable("N1")
    statuses = simulate(only: [], () => tasks.map_index(2, i => gauge.send(i + 1, 0, [1]).status()))
    expect statuses.sorted() == [201, 409]
  })
}
