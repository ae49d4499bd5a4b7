import tasks
import server/scenarios { Reply }
import ./scenes { brittle, Gauge, new_site, with_server }
import ./times { scene_start, second }

// Three batches that cover seconds 0 to 8. These are ASTM E1049's loads, times ten.
fn Gauge.send_sample(self, number: Int) -> Reply {
  tensions = [980, 1010, 970, 1050, 990, 1030, 960, 1040, 980]
  @send(number, 3 * number - 3, tensions[3 * number - 3..3 * number])
}

test "wear is split by stage, and a late batch completes it" with scenarios {
  with_server(() => {
    site = new_site("ann")
    gauge = site.add_gauged_cable("N1", brittle, max_gap_ms: 1000)
    _ = (site.put_stage("unload", 0, 2), site.put_stage("restress", 3, none))
    _ = (gauge.send_sample(1), gauge.send_sample(3))

    early = site.wear(gauge.cable, 8)
    expect early.json_at("cycles") == "2" and early.text_at("status") == "incomplete"
    expect early.json_at("incomplete_because") == `["unmonitored_time","missing_batch"]`
    expect early.json_at("missing_batches") == `[{"first":2,"last":2}]`
    expect early.json_at("unmonitored_seconds") == "4"
    expect early.text_at("stages.0.status") == "complete"
    expect early.text_at("stages.1.status") == "incomplete"

    _ = gauge.send_sample(2)
    late = site.wear(gauge.cable, 8)
    expect late.json_at("cycles") == "4" and late.text_at("status") == "complete"
    expect late.json_at("wear") == "0.04" and late.json_at("wear_outside_stages") == "0.005"
    expect late.json_at("stages.0") == early.json_at("stages.0")
    expect late.json_at("stages.0.wear") == "0.01" and late.json_at("stages.1.wear") == "0.025"
    expect late.json_at("cycles_by_size.2") == `{"above_kn":10.0,"up_to_kn":100.0,"cycles":4}`
  })
}

test "a gauge that's silent, or never reported, leaves the wear incomplete" with scenarios {
  with_server(() => {
    site = new_site("ann")
    gauge = site.add_gauged_cable("N1", brittle, max_gap_ms: 1000)
    expect site.contractor.get("{gauge.cable}/wear").text_at("status") == "incomplete"

    _ = gauge.send_sample(1)
    expect site.wear(gauge.cable, 2).text_at("status") == "complete"
    expect site.wear(gauge.cable, 3).json_at("incomplete_because") == `["unmonitored_time"]`
    expect site.contractor.get("{gauge.cable}/wear").text_at("status") == "incomplete"
    expect site.wear(gauge.cable, scene_start + 999_999)
      .text_at("until")
      .starts_with("2027-03-01T09:")
  })
}

test "a gauge that's fitted late leaves the total incomplete, but not a later stage"
    with scenarios {
  with_server(() => {
    site = new_site("ann")
    gauge = site.add_gauged_cable("N12")
    _ = (site.put_stage("A", 0, 10), site.put_stage("B", 10, 12))
    expect site.put_stage("C", 12, none).status() == 200
    _ = gauge.send(1, 8, [3000, 3040, 3000, 3100, 3000])

    seen = site.wear(gauge.cable, 12)
    expect seen.json_at("wear") == "0.000101" and seen.json_at("cycles") == "2"
    for figure in ["", "stages.0."] {
      expect seen.text_at("{figure}status") == "incomplete"
      expect seen.json_at("{figure}unmonitored_seconds") == "8"
    }

    expect seen.json_at("stages.0.wear").to_float() == 0.000001
    expect seen.json_at("stages.1.wear") == "0.0001" and seen.int_at("stages.size") == 2
    expect seen.text_at("stages.1.status") == "complete"
  })
}

test "times that are finer than a second keep their place" with scenarios {
  with_server(() => {
    site = new_site("ann")
    gauge = site.add_gauged_cable("N1", brittle, max_gap_ms: 1000)
    readings = [("00.25", 0), ("01.25", 50), ("01.250001", 0), ("02.250002", 50)].map(
      ((at, kn)) => "\{\"at\":\"2027-03-01T00:00:{at}Z\",\"kn\":{kn}}"
    )
    sent = "\{\"readings\":[{readings.join(",")}]}"
    expect gauge.client.put("{gauge.cable}/batches/1", sent).status() == 201
    times = `{"starts_at":"2027-03-01T00:00:01.25Z","ends_at":"2027-03-01T00:00:01.250001Z"}`
    expect site.engineer.put("{site.path}/stages/blink", times).status() == 200

    // README.md says to pass this back, so it can't be rounded.
    last_at = site.owner.get("{gauge.cable}/wear").text_at("last_reading_at")
    seen = site.owner.get("{gauge.cable}/wear?until={last_at}")
    expect seen.json_at("cycles") == "1.5" and seen.json_at("unmonitored_seconds") == "1.000001"
    expect seen.json_at("stages.0.cycles") == "0.5"
    expect seen.text_at("stages.0.status") == "complete"
  })
}

test "a cycle beyond the table is flagged, until a new table rates it" with scenarios {
  with_server(() => {
    site = new_site("ann")
    gauge = site.add_gauged_cable("N1", brittle, max_gap_ms: 1000)
    _ = gauge.send(1, 0, [0, 500])
    expect site.wear(gauge.cable, 1).json_at("incomplete_because") == `["cycles_beyond_table"]`
    expect site.wear(gauge.cable, 1).json_at("wear") == "0.005"

    _ = site.engineer.put("{gauge.cable}/endurance", `{"rows":[{"range_kn":500,"cycles":2}]}`)
    expect site.wear(gauge.cable, 1).text_at("status") == "complete"
    expect site.wear(gauge.cable, 1).json_at("wear") == "0.25"
  })
}

test "a cycle that's exactly as large as a row is rated by that row" with scenarios {
  with_server(() => {
    site = new_site("ann")
    gauge = site.add_gauged_cable("N12")
    _ = gauge.send(1, 0, [3000, 3005, 3000, 3050, 3000, 3200, 3000])
    within = site.wear(gauge.cable, 6)
    expect within.json_at("wear") == "0.000101" and within.text_at("status") == "complete"
    expect List.filled_by(4, at => within.int_at("cycles_by_size.{at}.cycles")) == [1, 1, 1, 0]

    just_over = `{"readings":[{"at":"2026-06-01T00:00:07Z","kn":3200.1}]}`
    expect gauge.client.put("{gauge.cable}/batches/2", just_over).status() == 201
    beyond = site.wear(gauge.cable, 7)
    expect beyond.json_at("wear") == "0.000151" and beyond.text_at("status") == "incomplete"
    expect beyond.json_at("incomplete_because") == `["cycles_beyond_table"]`
    expect beyond.json_at("cycles_by_size.3") == `{"above_kn":200.0,"cycles":0.5}`
  })
}

test "a report has the lowest and highest readings so far, and the earliest of a tie"
    with scenarios {
  with_server(() => {
    site = new_site("ann")
    gauge = site.new_n12()
    whole = site.wear(gauge.cable, 6)
    expect whole.json_at("lowest_reading") == `{"at":"2026-06-01T00:00:02.000Z","kn":0.0}`
    expect whole.json_at("highest_reading") == `{"at":"2026-06-01T00:00:04.000Z","kn":3100.0}`
    early = site.wear(gauge.cable, 3)
    expect early.json_at("highest_reading") == `{"at":"2026-06-01T00:00:01.000Z","kn":3040.0}`

    _ = gauge.send(4, 9, [3100, 0])
    (tied, none_yet) = (site.wear(gauge.cable, 10), site.wear(gauge.cable, -1))
    for field in ["lowest_reading", "highest_reading"] {
      expect tied.json_at(field) == whole.json_at(field) and none_yet.json_at(field) == "null"
    }
  })
}

test "a bridge's report has each cable, a page at a time" with scenarios {
  with_server(() => {
    site = new_site("ann")
    for name in ["N1", "N10", "N2"] { expect site.add_cable(name).status() == 201 }
    _ = site.new_gauge("{site.path}/cables/N10").send_sample(1)

    first = site.wear(site.path, 2)
    expect first.json_at("cables.1") == site.wear("{site.path}/cables/N10", 2).body
    expect first.json_at("cables.0.wear") == "0" and first.json_at("next") == "null"
    expect site.owner.get("{site.path}/wear?limit=1").text_at("next") == "N1"
    expect site.owner.get("{site.path}/wear?limit=1&after=N1").text_at("cables.0.cable") == "N10"
    expect site.owner.get("{site.path}/wear?after={"z".repeat(9000)}").int_at("cables.size") == 0
  })
}

test "whatever fails, an acknowledged batch is kept and a retry isn't counted twice"
    with scenarios {
  set_time_limit(5m)
  with_server(() => {
    site = new_site("ann")
    gauge = site.add_gauged_cable("N1", brittle, max_gap_ms: 1000)
    replies = simulate(() => tasks.map_index(3, i => gauge.send_sample(i + 1)))
    for i, reply in replies {
      status = gauge.send_sample(i + 1).status()
      expect status == 200 or (status == 201 and reply.end is not :status(201))
    }

    seen = site.wear(gauge.cable, 8)
    expect seen.json_at("cycles") == "4" and seen.text_at("status") == "complete"
  })
}

test "whatever fails, batches that race to complete a block are each counted once" with scenarios {
  set_time_limit(5m)
  with_server(() => {
    site = new_site("ann")
    gauge = site.add_gauged_cable("N1", brittle, max_gap_ms: 1000)
    for number in [1, 2, 4, 5, 6, 7, 9] { _ = gauge.send(number, 2 * number, [0, 5]) }
    late = [3, 8]
    _ = simulate(() => tasks.map_index(2, i => gauge.send(late[i], 2 * late[i], [0, 5])))
    for number in late { _ = gauge.send(number, 2 * number, [0, 5]) }

    seen = site.wear(gauge.cable, 19)
    expect seen.json_at("cycles") == "8.5" and seen.text_at("status") == "complete"
  })
}
