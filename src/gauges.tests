import tasks
import server/scenarios { day, move_clock }
import ./scenes { Gauge, new_site, with_server }

test "batches may be late or repeated, but can't change or be out of order" with scenarios {
  with_server(() => {
    site = new_site("ann")
    gauge = site.new_gauge(site.add_cable("N1"))
    expect site.owner.get(gauge.cable).json_at("last_batch") == "null"
    expect gauge.send(1, 0, [1, 2]).status() == 201
    expect gauge.send(4, 10, [1, 2]).status() == 201
    expect gauge.send(1, 0, [1, 2]).status() == 200
    expect gauge.send(1, 0, [1, 3]).text_at("error") == "number_reused"
    for from in [-5, 1, 9, 20] {
      expect gauge.send(2, from, [1, 2]).text_at("error") == "out_of_order"
    }

    expect gauge.send(2, 2, [1, 2]).status() == 201
    expect site.owner.get(gauge.cable).int_at("last_batch") == 4
  })
}

test "a malformed batch is refused" with scenarios {
  with_server(() => {
    site = new_site("ann")
    gauge = site.new_gauge(site.add_cable("N1"))
    expect gauge.send(0, 0, [1]).status() == 404
    expect gauge.send(1, 0, []).text_at("error") == "bad_readings"
    expect gauge.send(1, 0, [100_001]).status() == 400
    expect gauge.send(1, 10 * 3600, [1]).text_at("error") == "future_reading"

    reading = `{"at":"2027-03-01T00:00:00Z","kn":1.5}`
    for readings in ["{reading},{reading}", reading.replace("1.5", "1.55")] {
      expect gauge.client.put("{gauge.cable}/batches/1", "\{\"readings\":[{readings}]}").status()
        == 400
    }

    expect gauge.send(1, 0, [-100_000, 100_000]).status() == 201
  })
}

test "only a cable's current key adds its readings, and does nothing else" with scenarios {
  with_server(() => {
    site = new_site("ann")
    (cable, other) = (site.add_cable("N1"), site.add_cable("N2"))
    first = site.new_gauge(cable)
    expect Gauge { ..first, cable: other }.send(1, 0, [1]).status() == 404
    expect Gauge { client: site.engineer, cable }.send(1, 0, [1]).status() == 401
    expect first.client.get(cable).status() == 401

    second = site.new_gauge(cable)
    expect first.send(1, 0, [1]).status() == 401
    expect site.contractor.post("{cable}/gauge-key", "\{}").status() == 403
    expect second.send(1, 0, [1]).status() == 201
    expect site.engineer.delete("{cable}/gauge-key").status() == 204
    expect second.send(2, 1, [1]).status() == 401

    move_clock(day)
    expect site.engineer.post("{cable}/gauge-key", "\{}").status() == 403
    expect site.engineer.post("{cable}/gauge-key", `{"password":"ann password"}`).status() == 201
  })
}

test "of two batches that claim the same time at once, only one is saved" with scenarios {
  with_server(() => {
    site = new_site("ann")
    gauge = site.new_gauge(site.add_cable("N1"))
    statuses = simulate(only: [], () => tasks.map_index(2, i => gauge.send(i + 1, 0, [1]).status()))
    expect statuses.sorted() == [201, 409]
  })
}
