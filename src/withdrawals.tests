import tasks
import server/scenarios { kill, start }
import ./scenes {
  expect_conflict, Gauge, log_in, new_site, Site, wear_in, with_server, withdrawal_json,
}
import ./times { second }

const stray = 4_294_967_295

const stray_readings =
  `[{"at":"2026-06-01T00:00:02.000Z","kn":3000.0},{"at":"2026-06-01T00:00:03.000Z","kn":3100.0}]`

// The gauge of N12 sends batch 1, and gives its next batch the wrong number.
fn Site.mislabel_second_batch(self) -> Gauge {
  gauge = @add_gauged_cable("N12", max_gap_ms: 1000)
  expect gauge.send(1, 0, [3000, 3040]).status() == 201
  expect gauge.send(stray, 2, [3000, 3100]).status() == 201
  gauge
}

fn Site.expect_recovery(self, gauge: Gauge) {
  expect gauge.send(3, 4, [3000, 3040]).text_at("error") == "out_of_order"
  stuck = @wear(gauge.cable, 5)
  record = @withdraw(gauge, stray)
  expect record.status() == 201
  expect wear_in(stuck) == 0.0000505 and stuck.int_at("withdrawn_batches") == 0
  expect record.int_at("id") == 1 and record.int_at("batch") == stray
  expect record.text_at("by") == "ann" and record.text_at("reason") == "counter glitch"
  expect @owner.get(gauge.cable).int_at("last_batch") == 1

  freed = @wear(gauge.cable, 5)
  expect wear_in(freed) == 0.0000005 and freed.json_at("cycles") == "0.5"
  expect freed.json_at("missing_batches") == "[]" and freed.int_at("withdrawn_batches") == 1
  expect freed.text_at("last_reading_at") == "2026-06-01T00:00:01.000Z"
  expect freed.json_at("unmonitored_seconds") == "4"
  expect freed.json_at("incomplete_because") == `["unmonitored_time"]`

  expect gauge.send(3, 4, [3000, 3040]).status() == 201
  expect @wear(gauge.cable, 5).json_at("missing_batches") == `[{"first":2,"last":2}]`
  expect gauge.send(2, 2, [3000, 3100]).status() == 201
  whole = @wear(gauge.cable, 5)
  expect wear_in(whole) == 0.0001015 and whole.json_at("cycles") == "2.5"
  expect whole.text_at("status") == "complete" and whole.int_at("withdrawn_batches") == 1
}

test "a gauge goes on once an engineer has withdrawn its mislabeled batch" with scenarios {
  with_server(() => {
    site = new_site("ann")
    site.expect_recovery(site.mislabel_second_batch())
  })
}

test "only a stray can be withdrawn" with scenarios {
  with_server(() => {
    site = new_site("ann")
    gauge = site.mislabel_second_batch()
    site.expect_recovery(gauge)
    for number in [3, 1] { expect_conflict(site.withdraw(gauge, number), "not_stray") }
    for number in [7, stray, 0, -1, Int.min_value(), Int.max_value()] {
      expect site.withdraw(gauge, number).status() == 404
    }

    run = site.add_gauged_cable("N14", max_gap_ms: 1000)
    _ = run.send(1, 0, [3000])
    expect_conflict(site.withdraw(run, 1), "not_stray")
    _ = (run.send(8, 1, [3000]), run.send(9, 2, [3040]))
    for number in [8, 9] { expect_conflict(site.withdraw(run, number), "not_stray") }
    expect site.wear(run.cable, 5).int_at("withdrawn_batches") == 0
  })
}

test "a withdrawal needs one of the bridge's engineers, and a reason" with scenarios {
  with_server(() => {
    (site, other) = (new_site("ann"), new_site("bo"))
    gauge = site.mislabel_second_batch()
    path = "{gauge.cable}/withdrawals"
    for number in [stray, 1, 7] {
      expect site.engineer.post(path, "\{\"batch\":{number}}").status() == 400
      for reason in ["", " ", "\t\u{a0}\n", "a".repeat(501)] {
        expect site.engineer.post(path, withdrawal_json(number, reason)).status() == 400
      }

      sent = withdrawal_json(number, "counter glitch")
      expect site.contractor.post(path, sent).status() == 403
      expect site.owner.post(path, sent).status() == 403
      expect other.engineer.post(path, sent).status() == 404
      expect gauge.client.post(path, sent).status() == 401
    }

    longest = "é".repeat(500)
    record = log_in("root").post(path, withdrawal_json(stray, longest))
    expect record.int_at("id") == 1 and record.text_at("reason") == longest
    expect record.text_at("by") == "root" and record.is_time_near("at", 0s)
  })
}

test "the bridge's people read a record with its readings, just as they were sent" with scenarios {
  with_server(() => {
    (site, other) = (new_site("ann"), new_site("bo"))
    gauge = site.mislabel_second_batch()
    site.expect_recovery(gauge)
    first = site.contractor.get("{gauge.cable}/withdrawals/1")
    expect first.int_at("id") == 1 and first.int_at("batch") == stray
    expect first.text_at("reason") == "counter glitch" and first.text_at("by") == "ann"
    expect first.json_at("readings") == stray_readings
    expect other.engineer.get("{gauge.cable}/withdrawals/1").status() == 404
    expect gauge.client.get("{gauge.cable}/withdrawals/1").status() == 401
    for client in [site.contractor, other.engineer] {
      for id in ["2", "0", "-1", "x"] {
        expect client.get("{gauge.cable}/withdrawals/{id}").status() == 404
      }
    }

    odd = `{"readings":[{"at":"2026-06-01T00:01:00.000001Z","kn":-0.1},{"at":"2026-06-01T00:01:01.500Z","kn":100000.0}]}`
    expect gauge.client.put("{gauge.cable}/batches/9", odd).status() == 201
    made = site.withdraw(gauge, 9)
    kept = site.owner.get("{gauge.cable}/withdrawals/2")
    expect kept.text_at("at") == made.text_at("at")
    expect "\{\"readings\":{kept.json_at("readings")}}" == odd

    // A record outlasts its engineer's role.
    expect log_in("root").delete("{site.path}/people/ann").status() == 204
    expect site.owner.get("{gauge.cable}/withdrawals/1").body == first.body
  })
}

// N13's only two batches are both strays, one after the other. The first is then sent again.
fn Site.withdraw_every_batch(self) -> Gauge {
  gauge = @add_gauged_cable("N13", max_gap_ms: 1000)
  _ = (gauge.send(20, 0, [3000, 3040]), gauge.send(900, 2, [3000]))
  expect_conflict(@withdraw(gauge, 20), "not_stray")
  expect @withdraw(gauge, 900).int_at("id") == 1
  expect @owner.get(gauge.cable).int_at("last_batch") == 20
  expect @withdraw(gauge, 20).int_at("id") == 2
  expect @owner.get(gauge.cable).json_at("last_batch") == "null"

  empty = @wear(gauge.cable, 5)
  expect wear_in(empty) == 0.0 and empty.json_at("missing_batches") == "[]"
  expect empty.json_at("last_reading_at") == "null" and empty.text_at("status") == "incomplete"

  for status in [201, 200] { expect gauge.send(20, 0, [3000, 3040]).status() == status }
  again = @wear(gauge.cable, 5)
  expect wear_in(again) == 0.0000005 and again.int_at("withdrawn_batches") == 2
  expect again.json_at("missing_batches") == `[{"first":1,"last":19}]`
  gauge
}

test "each cable counts its own withdrawals, in the bridge's report too" with scenarios {
  with_server(() => {
    site = new_site("ann")
    site.expect_recovery(site.mislabel_second_batch())
    _ = site.withdraw_every_batch()
    expect site.add_cable("N1").status() == 201
    early = site.contractor.get("{site.path}/wear?until={second(-1)}")
    for at in 0..3 { expect early.int_at("cables.{at}.withdrawn_batches") == at }
  })
}

// How far above its true number a batch is labeled.
type Lead = Int where 1 <= it <= 999_999_999_900

// A gauge sends its next batch, holds it back, mislabels it, or sends all that it still owes.
type Step = send | delay | mislabel(Lead) | catch_up

// Sends the readings that belong to batch `number` as batch `label`, and returns the status.
fn Gauge.send_as(self, number: Int, label: Int) -> Int {
  @send(label, 2 * number - 2, [3000 - 7 * (number % 5), 3000 + 30 * (number % 4)]).status()
}

// Both cables have the same readings, but only the first ever had a stray.
fn Site.expect_alike(self, gauge: Gauge, twin: Gauge, withdrawn: Int) {
  expect @owner.get(gauge.cable).json_at("last_batch")
    == @owner.get(twin.cable).json_at("last_batch")
  path = "wear?until={second(60)}"
  expected = @owner.get("{twin.cable}/{path}").body
    .replace(`"cable":"twin"`, `"cable":"N1"`)
    .replace(`"withdrawn_batches":0`, "\"withdrawn_batches\":{withdrawn}")
  expect @owner.get("{gauge.cable}/{path}").body == expected
}

test "whichever batches are mislabeled, a cable ends up like one whose gauge never slipped" (
  steps: [Step; 20],
) with scenarios {
  set_time_limit(2m)
  with_server(() => {
    site = new_site("ann")
    (gauge, twin) = (
      site.add_gauged_cable("N1", max_gap_ms: 1000),
      site.add_gauged_cable("twin", max_gap_ms: 1000),
    )
    _ = (site.put_stage("unload", 3, 10), site.put_stage("lift", 15, none))

    var count = 0, owed = List<Int>(), withdrawn = 0
    for step in steps[..] + [Step.send, Step.catch_up] {
      if step is not :catch_up {
        count += 1
        owed.push(count)
      }

      if step is :mislabel(lead) {
        expect gauge.send_as(count, count + lead) == 201
        expect site.withdraw(gauge, count + lead).status() == 201
        withdrawn += 1
      }

      due = match step {
        :send => owed.split_off(owed.size - 1)
        :catch_up => owed.split_off(0)
        :delay | :mislabel(_) => []
      }

      for number in due {
        expect gauge.send_as(number, number) == 201 and twin.send_as(number, number) == 201
      }

      site.expect_alike(gauge, twin, withdrawn)
    }

    whole = site.wear(gauge.cable, 2 * count - 1)
    expect whole.text_at("status") == "complete"
  })
}

test "a gauge's idempotency key doesn't remember a withdrawn batch" with scenarios {
  with_server(() => {
    site = new_site("ann")
    plain = site.add_gauged_cable("N1", max_gap_ms: 1000)
    gauge = Gauge { ..plain, client: plain.client.with_header("idempotency-key", "batch-20") }
    for tensions in [[3000, 3040], [3000, 3040], [3000, 3100]] {
      expect gauge.send(20, 0, tensions).status() == 201
      expect site.wear(gauge.cable, 5).json_at("cycles") == "0.5"
      expect gauge.send(20, 0, tensions).status() == 200
      expect site.withdraw(gauge, 20).status() == 201
    }
  })
}

test "whatever fails, a stray is either still counted or whole in one record" with scenarios {
  set_time_limit(5m)
  with_server(() => {
    site = new_site("ann")
    gauge = site.mislabel_second_batch()
    admin = Site { ..site, engineer: log_in("root") }

    // Two engineers race each other, and the batch that would make it no longer a stray.
    replies = simulate(() => tasks.map_index(3, i => match i {
      0 => site.withdraw(gauge, stray)
      1 => admin.withdraw(gauge, stray)
      else => gauge.send(stray + 1, 4, [3000])
    }))

    acknowledged = replies[..2].count(reply => reply.end is :status(201))
    seen = site.wear(gauge.cable, 3)
    record = site.owner.get("{gauge.cable}/withdrawals/1")
    if seen.int_at("withdrawn_batches") == 0 {
      expect acknowledged == 0 and record.status() == 404
      expect wear_in(seen) == 0.0000505
    } else {
      expect acknowledged <= 1 and seen.int_at("withdrawn_batches") == 1
      expect wear_in(seen) == 0.0000005 and record.json_at("readings") == stray_readings
    }

    if replies[2].end is :status(201) {
      expect site.owner.get(gauge.cable).int_at("last_batch") == stray + 1
    }
  })
}

test "reports and records outlast a kill" with scenarios {
  with_server(() => {
    site = new_site("ann")
    n12 = site.mislabel_second_batch()
    site.expect_recovery(n12)
    n13 = site.withdraw_every_batch()
    paths = [n12.cable, n13.cable].map(cable => "{cable}/wear?until={second(5)}")
      + ["{n12.cable}/withdrawals/1", "{n13.cable}/withdrawals/1", "{n13.cable}/withdrawals/2"]
    earlier = paths.map(path => site.owner.get(path))
    expect earlier.all(reply => reply.status() == 200)

    kill()
    start([])
    for at, path in paths { expect site.owner.get(path).body == earlier[at].body }
    expect site.withdraw(n13, 20).int_at("id") == 3
  })
}
