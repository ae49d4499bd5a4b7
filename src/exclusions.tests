import tasks
import server/scenarios { kill, Reply, start }
import ./scenes {
  exclusion_json, expect_conflict, Gauge, log_in, new_site, Site, wear_in, with_server,
}
import ./times { scene_start, second }

fn Site.exclusions(self, gauge: Gauge) -> Reply { @contractor.get("{gauge.cable}/exclusions") }

test "an exclusion and its lifting leave a record that the bridge's people can read"
    with scenarios {
  with_server(() => {
    site = new_site("ann")
    gauge = site.new_n12()
    expect site.exclusions(gauge).body == `{"exclusions":[]}`

    first = site.exclude(gauge, 2, 2)
    expect first.status() == 201 and first.is_time_near("at", 0s)
    expect first.body.replace(first.text_at("at"), "now")
      == `{"id":1,"from":"2026-06-01T00:00:02.000Z","until":"2026-06-01T00:00:02.000Z","reason":"loose connector","by":"ann","at":"now","lifted":null}`

    made = site.exclude(gauge, 3, 3)
    scenarios.wait(5m)
    lifted = Site { ..site, engineer: log_in("root") }.lift(gauge, 2)
    expect lifted.status() == 200 and lifted.is_time_near("lifted.at", 0s)
    expect lifted.text_at("lifted.reason") == "that one was real"
    expect lifted.text_at("lifted.by") == "root"
    expect lifted.body.replace(lifted.json_at("lifted"), "null") == made.body
    expect_conflict(site.lift(gauge, 2), "already_lifted")

    expect site.exclude(gauge, 3, 3).int_at("id") == 3
    last = site.lift(gauge, 3)
    expect site.exclusions(gauge).body
      == "\{\"exclusions\":[{first.body},{lifted.body},{last.body}]}"
    expect site.exclude(site.add_gauged_cable("N13"), 2, 2).int_at("id") == 1

    seen = site.contractor.get("{gauge.cable}/readings")
    expect seen.int_at("readings.size") == 7
    for at in 0..7 { expect seen.json_at("readings.{at}.excluded") == "{at == 2}" }
  })
}

test "a span has to be in the past, and share no moment with one that's in force" with scenarios {
  with_server(() => {
    site = new_site("ann")
    gauge = site.new_n12()
    path = "{gauge.cable}/exclusions"
    _ = site.exclude(gauge, 2, 3)
    for (from, until) in [(1, 2), (2, 2), (3, 4), (0, 6)] {
      expect_conflict(site.exclude(gauge, from, until), "exclusions_overlap")
    }

    expect site.engineer.post(path, exclusion_json(1, 2, " ")).status() == 400
    for (from, until) in [(5, 4), (3, 2), (5, scene_start + 3600), (0, scene_start + 3600)] {
      expect site.exclude(gauge, from, until).status() == 400
    }

    expect site.exclusions(gauge).int_at("exclusions.size") == 1
    for (from, until) in [
      ("0000-01-01T00:00:00+23:59", "2026-06-01T00:00:01.999999Z"),
      ("2026-06-01T00:00:03.000001Z", "2027-03-01T09:00:00Z"),
    ] {
      beside = json.object().put("from", from).put("until", until).put("reason", "noise").finish()
      expect site.engineer.post(path, beside).status() == 201
    }

    expect site.exclusions(gauge).int_at("exclusions.size") == 3
  })
}

test "a cable has at most 500 records, whether or not they're lifted" with scenarios {
  set_time_limit(2m)
  with_server(() => {
    site = new_site("ann")
    gauge = site.new_n12()
    for id in 1..=500 { expect site.exclude(gauge, id, id).int_at("id") == id }
    expect site.lift(gauge, 7).status() == 200
    expect site.exclude(gauge, 9, 8).status() == 400
    expect_conflict(site.exclude(gauge, 8, 8), "exclusions_overlap")
    expect_conflict(site.exclude(gauge, 7, 7), "too_many_exclusions")

    all = site.exclusions(gauge)
    expect all.int_at("exclusions.size") == 500
    for id in [1, 10, 256, 500] { expect all.int_at("exclusions.{id - 1}.id") == id }
    expect site.exclude(site.add_gauged_cable("N1"), 7, 7).status() == 201
  })
}

test "excluding or lifting needs one of the bridge's engineers, and a reason" with scenarios {
  with_server(() => {
    (site, other) = (new_site("ann"), new_site("bo"))
    gauge = site.new_n12()
    _ = site.exclude(gauge, 2, 2)
    before = site.exclusions(gauge).body
    for (client, status) in [
      (site.contractor, 403),
      (site.owner, 403),
      (other.engineer, 404),
      (gauge.client, 401),
    ] {
      impostor = Site { ..site, engineer: client }
      expect impostor.exclude(gauge, 4, 4).status() == status
      expect impostor.lift(gauge, 1).status() == status
      expect impostor.lift(gauge, 9).status() == status
    }

    path = "{gauge.cable}/exclusions"
    expect other.engineer.get(path).status() == 404 and gauge.client.get(path).status() == 401
    for id in [9, 2, 0, -1, Int.max_value()] { expect site.lift(gauge, id).status() == 404 }
    expect site.engineer.post("{path}/1/lift", "\{}").status() == 400
    for reason in ["", " ", "\t\u{a0}\n", "a".repeat(501)] {
      expect site.engineer.post(path, exclusion_json(4, 4, reason)).status() == 400
      sent = json.object().put("reason", reason).finish()
      expect site.engineer.post("{path}/1/lift", sent).status() == 400
    }

    expect site.exclusions(gauge).body == before
  })
}

// The JSON of a field for the total, stage A and stage B.
fn figures(report: Reply, field: Str) -> List<Text> {
  ["", "stages.0.", "stages.1."].map(figure => report.json_at("{figure}{field}"))
}

fn wear_of_figures(report: Reply) -> List<F64> {
  figures(report, "wear").filter_map(it => it.to_float())
}

fn has_doubts(report: Reply, doubts: Str) -> Bool {
  status = if doubts == "[]" { `"complete"` } else { `"incomplete"` }
  figures(report, "incomplete_because").all(it => it == doubts)
    and figures(report, "status").all(it => it == status)
}

// The report of N12's readings, less the false one.
fn expect_corrected(report: Reply) {
  expect wear_of_figures(report) == [0.0001015, 0.000001, 0.0001005]
    and report.json_at("cycles") == "2.5"
  expect has_doubts(report, "[]") and figures(report, "excluded_readings") == ["1", "1", "0"]
  expect report.json_at("lowest_reading") == `{"at":"2026-06-01T00:00:00.000Z","kn":3000.0}`
  expect report.json_at("missing_batches") == "[]" and report.json_at("as_received") == "false"
}

test "a report leaves out a false reading, unless it's asked for as received" with scenarios {
  with_server(() => {
    site = new_site("ann")
    gauge = site.new_n12()
    first = site.wear(gauge.cable, 6)
    expect wear_of_figures(first) == [0.000151, 0.0001005, 0.0000505]
    expect has_doubts(first, `["cycles_beyond_table"]`)
    expect figures(first, "excluded_readings") == ["0", "0", "0"]

    _ = site.exclude(gauge, 2, 2)
    expect_corrected(site.wear(gauge.cable, 6))
    expect_corrected(site.wear(gauge.cable, 6, "&as_received=false"))
    expect site.wear(gauge.cable, 6, "&as_received=perhaps").status() == 400
    received = site.wear(gauge.cable, 6, "&as_received=true").body
    expect received != first.body
    expect received == first.body.replace(`"as_received":false`, `"as_received":true`)

    bridge = "{site.path}/wear?until={second(6)}"
    expect site.contractor.get("{bridge}&as_received=true").json_at("cables.0") == received
    expect site.contractor.get(bridge).json_at("cables.0") == site.wear(gauge.cable, 6).body
    expect gauge.send(1, 0, [3000, 3040, 0, 3000]).status() == 200
    expect gauge.send(1, 0, [3000, 3040, 3020, 3000]).text_at("error") == "number_reused"
  })
}

test "too wide a gap is unmonitored, until its exclusion is lifted" with scenarios {
  with_server(() => {
    site = new_site("ann")
    gauge = site.new_n12()
    _ = site.exclude(gauge, 2, 2)
    corrected = site.wear(gauge.cable, 6).body
    for id in [2, 3] {
      expect site.exclude(gauge, 3, 3).int_at("id") == id
      wide = site.wear(gauge.cable, 6)
      expect wear_of_figures(wide) == [0.0001005, 0.0000005, 0.0001]
      expect has_doubts(wide, `["unmonitored_time"]`)
      expect figures(wide, "unmonitored_seconds") == ["3", "2", "1"]
      expect figures(wide, "excluded_readings") == ["2", "2", "0"]
      expect site.lift(gauge, id).status() == 200 and site.wear(gauge.cable, 6).body == corrected
    }
  })
}

test "excluding a cable's first readings moves its total's start, unless a stage began earlier"
    with scenarios {
  with_server(() => {
    site = new_site("ann")
    gauge = site.add_gauged_cable("N12")
    _ = (gauge.send(1, 0, [0]), gauge.send(2, 4, [3000, 3040, 3000]))
    _ = site.exclude(gauge, 0, 0)
    moved = site.wear(gauge.cable, 6)
    expect moved.text_at("status") == "complete" and moved.text_at("from") == "{second(4)}"
    expect moved.int_at("excluded_readings") == 1
    expect site.wear(gauge.cable, 6, "&as_received=true").json_at("unmonitored_seconds") == "4"

    _ = site.put_stage("A", 1, none)
    expect site.wear(gauge.cable, 6).json_at("incomplete_because") == `["unmonitored_time"]`
  })
}

// N13's false reading is a batch by itself, which arrives last.
fn Site.exclude_before_arrival(self) -> Gauge {
  gauge = @add_gauged_cable("N13")
  expect @exclude(gauge, 2, 2).int_at("id") == 1
  _ = (gauge.send(3, 3, [3000, 3100, 3000, 3040]), gauge.send(1, 0, [3000, 3040]))
  early = @wear(gauge.cable, 6)
  expect wear_in(early) == 0.000101 and early.int_at("excluded_readings") == 0
  expect early.json_at("missing_batches") == `[{"first":2,"last":2}]`

  expect gauge.send(2, 2, [0]).status() == 201
  expect_corrected(@wear(gauge.cable, 6))
  gauge
}

test "a late reading is excluded too, and its batch has still arrived" with scenarios {
  with_server(() => {
    site = new_site("ann")
    _ = (site.new_n12(), site.exclude_before_arrival())
  })
}

// N14 lacks batch 2, and its batch 3 is just a false reading.
fn Site.exclude_beside_hole(self) -> Gauge {
  gauge = @add_gauged_cable("N14")
  _ = (gauge.send(1, 0, [3000, 3040]), gauge.send(3, 3, [0]))
  _ = (gauge.send(4, 4, [3100, 3000, 3040]), @exclude(gauge, 2, 3))
  some_of = @wear(gauge.cable, 6)
  expect wear_in(some_of) == 0.000051 and some_of.json_at("cycles") == "1.5"
  expect some_of.json_at("unmonitored_seconds") == "3" and some_of.int_at("excluded_readings") == 1

  _ = (@lift(gauge, 1), @exclude(gauge, 0, 6))
  all_of = @wear(gauge.cable, 6)
  expect wear_in(all_of) == 0.0 and all_of.text_at("status") == "incomplete"
  expect all_of.json_at("unmonitored_seconds") == "6"
  expect figures(all_of, "excluded_readings") == ["6", "2", "3"]
  for field in ["lowest_reading", "highest_reading", "last_reading_at"] {
    expect all_of.json_at(field) == "null"
  }

  for seen in [some_of, all_of] {
    expect seen.json_at("missing_batches") == `[{"first":2,"last":2}]`
  }

  expect @owner.get(gauge.cable).int_at("last_batch") == 4
  gauge
}

test "an exclusion neither hides a missing batch nor lets a cycle span it" with scenarios {
  with_server(() => {
    site = new_site("ann")
    _ = (site.new_n12(), site.exclude_beside_hole())
  })
}

test "an exclusion changes no answer to a batch or a withdrawal" with scenarios {
  with_server(() => {
    site = new_site("ann")
    gauge = site.new_n12()
    _ = (gauge.send(9, 7, [0]), site.exclude(gauge, 4, 9))
    expect_conflict(gauge.send(3, 5, [3000]), "out_of_order")
    expect_conflict(gauge.send(3, 8, [3000]), "out_of_order")
    expect_conflict(site.withdraw(gauge, 2), "not_stray")

    expect site.owner.get("{gauge.cable}/wear").int_at("excluded_readings") == 4
    expect site.withdraw(gauge, 9).status() == 201
    expect site.owner.get("{gauge.cable}/wear").int_at("excluded_readings") == 3
  })
}

test "whatever fails or races, a reading is left out just when one record says so" with scenarios {
  set_time_limit(5m)
  with_server(() => {
    site = new_site("ann")
    gauge = site.add_gauged_cable("N13")
    _ = (gauge.send(1, 0, [3000, 3040]), gauge.send(3, 3, [3000, 3100, 3000, 3040]))
    admin = Site { ..site, engineer: log_in("root") }

    // Two engineers exclude the same moment, while its reading arrives and one of them lifts it.
    replies = simulate(() => tasks.map_index(4, i => match i {
      0 => site.exclude(gauge, 2, 2)
      1 => admin.exclude(gauge, 2, 2)
      2 => site.lift(gauge, 1)
      else => gauge.send(2, 2, [0])
    }))

    _ = gauge.send(2, 2, [0])
    records = site.exclusions(gauge)
    count = records.int_at("exclusions.size")
    for i, name in ["ann", "root"] {
      if replies[i].end is :status(201) {
        expect records.text_at("exclusions.{replies[i].int_at("id") - 1}.by") == name
      }
    }

    if replies[2].end is :status(200) { expect records.json_at("exclusions.0") == replies[2].body }
    in_force = List
      .filled_by(count, at => records.json_at("exclusions.{at}.lifted"))
      .count(it => it == "null")
    expect in_force <= 1

    seen = site.wear(gauge.cable, 6)
    expect seen.int_at("excluded_readings") == in_force
    expect wear_in(seen) == if in_force == 1 { 0.0001015 } else { 0.000151 }
    expect wear_in(site.wear(gauge.cable, 6, "&as_received=true")) == 0.000151
    listed = site.owner.get("{gauge.cable}/readings")
    expect listed.json_at("readings.2.excluded") == "{in_force == 1}"
  })
}

test "records, readings and both kinds of report outlast a kill" with scenarios {
  with_server(() => {
    site = new_site("ann")
    n12 = site.new_n12()
    _ = site.exclude(n12, 2, 2)
    for id in [2, 3] { _ = (site.exclude(n12, 3, 3), site.lift(n12, id)) }

    report = "wear?until={second(6)}"
    var paths = List<Text>()
    for gauge in [n12, site.exclude_before_arrival(), site.exclude_beside_hole()] {
      for path in ["exclusions", "readings", report, "{report}&as_received=true"] {
        paths.push("{gauge.cable}/{path}")
      }
    }

    earlier = paths.map(path => site.owner.get(path))
    expect earlier.all(reply => reply.status() == 200)
    kill()
    start([])
    for at, path in paths { expect site.owner.get(path).body == earlier[at].body }
    expect_corrected(site.wear(n12.cable, 6))
    expect site.exclude(n12, 3, 3).int_at("id") == 4
  })
}
