import tasks
import server/scenarios { anonymous, kill, power_loss, start }
import ./scenes {
  brittle, expect_conflict, Gauge, log_in, new_site, Site, steel, wear_in, with_server,
}
import ./times { second }

test "an engineer adds a cable and replaces its table" with scenarios {
  with_server(() => {
    site = new_site("ann")
    cable = site.cable("N1")
    expect site.add_cable("N1", brittle, max_gap_ms: 1000).status() == 201
    expect site.add_cable("N1").status() == 409
    expect site.add_cable("N/1").status() == 400
    expect site.owner.get("{site.path}/cables").json_at("cables") == `["N1"]`
    expect site.owner.get("{site.path}/cables/N2").status() == 404

    revised = `{"rows":[{"range_kn":12.5,"cycles":7}]}`
    expect site.engineer.put("{cable}/endurance", `{"rows":[]}`).status() == 400
    expect site.contractor.put("{cable}/endurance", revised).status() == 403
    expect site.owner.get(cable).int_at("endurance.rows.0.cycles") == 1000
    expect site.engineer.put("{cable}/endurance", revised).status() == 200
    expect site.owner.get(cable).int_at("endurance.rows.0.cycles") == 7
    expect site.owner.get(cable).int_at("max_gap_ms") == 1000
  })
}

fn Site.remove(self, name: Str) -> scenarios.Reply { @engineer.delete(@cable(name)) }

fn Site.names(self) -> Text { @owner.get("{@path}/cables").json_at("cables") }

fn cables_in(report: scenarios.Reply) -> List<Text> {
  List.filled_by(report.int_at("cables.size"), at => report.text_at("cables.{at}.cable"))
}

fn expect_one_cycle(report: scenarios.Reply, wear: F64) {
  expect wear_in(report) == wear and report.json_at("cycles") == "1"
  expect report.text_at("status") == "complete"
}

// Returns N11's gauge.
fn Site.remove_wrong_name(self) -> Gauge {
  n11 = @add_gauged_cable("N11")
  expect @add_cable("N21").status() == 201
  expect n11.send(1, 0, [3000, 3040, 3000]).status() == 201
  expect @remove("N21").status() == 204
  expect @names() == `["N11"]` and cables_in(@wear(@path, 2)) == ["N11"]
  expect_one_cycle(@wear(@cable("N11"), 2), 0.000001)
  expect @owner.get(@cable("N21")).status() == 404 and @wear(@cable("N21"), 2).status() == 404
  expect @remove("N21").status() == 404 and @remove("N99").status() == 404
  n11
}

// Returns N12's first gauge, whose key has ended.
fn Site.correct_max_gap(self) -> Gauge {
  expect @add_cable("N12", max_gap_ms: 2).status() == 201
  ended = @new_gauge(@cable("N12"))
  expect @remove("N12").status() == 204
  expect @add_cable("N12").status() == 201
  shown = @owner.get(@cable("N12"))
  expect shown.int_at("max_gap_ms") == 2000 and shown.json_at("last_batch") == "null"
  expect ended.send(1, 0, [3000, 3100, 3000]).status() == 401
  expect @new_gauge(@cable("N12")).send(1, 0, [3000, 3100, 3000]).status() == 201
  expect_one_cycle(@wear(@cable("N12"), 2), 0.0001)
  ended
}

// Returns N13's gauge.
fn Site.refuse_other_callers(self, other: Site) -> Gauge {
  n13 = @add_gauged_cable("N13")
  expect @add_cable("N14").status() == 201
  callers = [@contractor, @owner, other.engineer, n13.client, anonymous()]
  expect callers.map(caller => caller.delete(n13.cable).status()) == [403, 403, 404, 401, 401]
  expect @names() == `["N11","N12","N13","N14"]`
  n13
}

fn Site.page_past_removed_cable(self) {
  expect cables_in(@wear(@path, 2, "&limit=3")) == ["N11", "N12", "N13"]
  expect @remove("N13").status() == 204
  rest = @wear(@path, 2, "&after=N13")
  expect cables_in(rest) == ["N14"] and rest.json_at("next") == "null"
}

fn Site.make_room_on_full_bridge(self) {
  for number in 1..=1000 { expect @add_cable("N{number}").status() == 201 }
  expect_conflict(@add_cable("S1"), "too_many_cables")
  expect @remove("N11").status() == 204
  expect @add_cable("S1").status() == 201
  expect @add_cable("S2").text_at("error") == "too_many_cables"
}

test "an engineer removes mistaken cables for good, and the others are untouched" with scenarios {
  set_time_limit(2m)
  with_server(() => {
    (site, other) = (new_site("ann"), new_site("bo"))
    n11 = site.remove_wrong_name()
    old_n12 = site.correct_max_gap()
    n13 = site.refuse_other_callers(other)
    site.page_past_removed_cable()

    earlier = site.wear(site.path, 2)
    other.make_room_on_full_bridge()
    expect site.wear(site.path, 2).body == earlier.body
    expect n11.send(1, 0, [3000, 3040, 3000]).status() == 200

    kill()
    start([])
    expect site.names() == `["N11","N12","N14"]` and site.wear(site.path, 2).body == earlier.body
    for ended in [n13, old_n12] {
      expect Gauge { ..ended, cable: site.cable("N12") }.send(2, 3, [3000]).status() == 401
    }
  })
}

type History = batch | late_batch | excluded_batch | withdrawal | exclusion | lifted_exclusion

test "a cable that has a batch or a record stays, and so does its key" with scenarios {
  history = each(History.all)
  with_server(() => {
    (site, other) = (new_site("ann"), new_site("bo"))
    gauge = site.add_gauged_cable("N12")
    if history is :batch | :excluded_batch { _ = gauge.send(1, 0, [3000, 3040]) }
    if history is :late_batch | :withdrawal { _ = gauge.send(9, 0, [3000, 3040]) }
    if history is :withdrawal { expect site.withdraw(gauge, 9).status() == 201 }

    if history is :excluded_batch | :exclusion | :lifted_exclusion { _ = site.exclude(gauge, 0, 1) }

    if history is :lifted_exclusion { expect site.lift(gauge, 1).status() == 200 }

    paths = ["", "/wear?until={second(2)}", "/readings", "/exclusions", "/withdrawals/1"]
    earlier = paths.map(path => site.owner.get("{gauge.cable}{path}").body)
    for engineer in [site.engineer, log_in("root")] {
      expect_conflict(engineer.delete(gauge.cable), "cable_has_history")
    }

    expect site.contractor.delete(gauge.cable).status() == 403
    expect other.engineer.delete(gauge.cable).status() == 404
    expect paths.map(path => site.owner.get("{gauge.cable}{path}").body) == earlier
    expect gauge.send(10, 2, [3000]).status() == 201

    // Its history doesn't hold back a cable whose name begins the same, or another bridge's.
    for name in ["N1", "N120"] {
      expect site.add_cable(name).status() == 201 and site.remove(name).status() == 204
    }

    expect other.add_cable("N12").status() == 201 and other.remove("N12").status() == 204
  })
}

test "a removed cable has no routes, and its name starts afresh" with scenarios {
  with_server(() => {
    site = new_site("ann")
    name = "N".repeat(64)
    gauge = site.add_gauged_cable(name, brittle, max_gap_ms: 1000)
    expect site.remove("N".repeat(4000)).status() == 404
    expect log_in("root").delete(gauge.cable).status() == 204

    expect site.owner.get("{gauge.cable}/readings").status() == 404
    expect site.engineer.put("{gauge.cable}/endurance", steel).status() == 404
    expect site.engineer.post("{gauge.cable}/gauge-key", "\{}").status() == 404
    expect site.exclude(gauge, 0, 0).status() == 404
    expect gauge.send(1, 0, [3000]).status() == 401
    expect site.names() == "[]" and site.wear(site.path, 2).body == `{"cables":[],"next":null}`

    expect site.add_cable(name).body == site.add_cable("twin").body.replace("twin", name)
    expect site.wear(site.cable(name), 2).body
      == site.wear(site.cable("twin"), 2).body.replace("twin", name)
  })
}

test "a removal that's repeated with its idempotency key spares the name's new cable"
    with scenarios {
  with_server(() => {
    site = new_site("ann")
    retrying = Site { ..site, engineer: site.engineer.with_header("idempotency-key", "slip") }
    expect site.add_cable("N12", max_gap_ms: 2).status() == 201
    expect retrying.remove("N12").status() == 204
    expect site.add_cable("N12").status() == 201
    expect retrying.remove("N12").status() == 204
    expect site.names() == `["N12"]`
  })
}

test "whatever fails, a cable is either gone with its key or still there with it" with scenarios {
  set_time_limit(5m)
  with_server(() => {
    site = new_site("ann")
    gauge = site.add_gauged_cable("N12")
    reply = simulate(() => site.remove("N12"))
    power_loss()
    start([])

    if site.names() == "[]" {
      expect site.add_cable("N12").status() == 201
      expect gauge.send(1, 0, [3000]).status() == 401
    } else {
      expect reply.end is not :status(204)
      expect gauge.send(1, 0, [3000]).status() == 201
    }
  })
}

type Rival = batch | exclusion | removal

test "of a removal and a batch, an exclusion or a second removal, just one succeeds"
    with scenarios {
  set_time_limit(5m)
  rival = each(Rival.all)
  with_server(() => {
    site = new_site("ann")
    gauge = site.add_gauged_cable("N12")
    admin = Site { ..site, engineer: log_in("root") }
    statuses = simulate(only: [], () => tasks.map_index(2, i => {
      if i == 0 { return site.remove("N12").status() }
      match rival {
        :batch => gauge.send(1, 0, [3000]).status()
        :exclusion => admin.exclude(gauge, 0, 0).status()
        :removal => admin.remove("N12").status()
      }
    }))

    if rival is :removal {
      expect statuses.sorted() == [204, 404] and site.names() == "[]"
    } else if statuses[0] == 204 {
      expect statuses[1] == if rival is :batch { 401 } else { 404 }
      expect site.add_cable("N12").json_at("last_batch") == "null"
      expect site.owner.get("{gauge.cable}/exclusions").json_at("exclusions") == "[]"
    } else {
      expect statuses == [409, 201] and site.names() == `["N12"]`
    }
  })
}

test "a key that's made as its cable is removed never works" with scenarios {
  set_time_limit(5m)
  with_server(() => {
    site = new_site("ann")
    cable = site.cable("N12")
    expect site.add_cable("N12").status() == 201
    replies = simulate(only: [], () => tasks.map_index(2, i => {
      if i == 0 { site.remove("N12") } else { site.engineer.post("{cable}/gauge-key", "\{}") }
    }))

    expect replies[0].status() == 204 and site.add_cable("N12").status() == 201
    if replies[1].status() != 404 {
      client = anonymous().with_login(replies[1], token_at: "key")
      expect Gauge { client, cable }.send(1, 0, [3000]).status() == 401
    }
  })
}
