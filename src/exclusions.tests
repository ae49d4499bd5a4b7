import server/scenarios { Reply }
import ./scenes { exclusion_json, Gauge, june, log_in, new_site, second, Site, with_server }

fn Site.records(self, gauge: Gauge) -> Reply { @contractor.get("{gauge.cable}/exclusions") }

fn expect_conflict(reply: Reply, code: Str) {
  expect reply.status() == 409 and reply.text_at("error") == code
}

test "an exclusion and its lifting leave a record that the bridge's people can read"
    with scenarios {
  with_server(() => {
    site = new_site("ann")
    gauge = site.new_n12()
    expect site.records(gauge).body == `{"exclusions":[]}`

    first = site.exclude(gauge, june + 2, june + 2)
    expect first.status() == 201 and first.is_time_near("at", 0s)
    expect first.body.replace(first.text_at("at"), "now")
      == `{"id":1,"from":"2026-06-01T00:00:02.000Z","until":"2026-06-01T00:00:02.000Z","reason":"loose connector","by":"ann","at":"now","lifted":null}`

    made = site.exclude(gauge, june + 3, june + 3)
    scenarios.wait(5m)
    lifted = Site { ..site, engineer: log_in("root") }.lift(gauge, 2)
    expect lifted.status() == 200 and lifted.is_time_near("lifted.at", 0s)
    expect lifted.text_at("lifted.reason") == "that one was real"
    expect lifted.text_at("lifted.by") == "root"
    expect lifted.body.replace(lifted.json_at("lifted"), "null") == made.body
    expect_conflict(site.lift(gauge, 2), "already_lifted")

    expect site.exclude(gauge, june + 3, june + 3).int_at("id") == 3
    last = site.lift(gauge, 3)
    expect site.records(gauge).body == "\{\"exclusions\":[{first.body},{lifted.body},{last.body}]}"
    expect site.exclude(site.new_steel_cable("N13"), june + 2, june + 2).int_at("id") == 1

    seen = site.contractor.get("{gauge.cable}/readings")
    expect seen.int_at("readings.size") == 7
    for at in 0..7 { expect seen.json_at("readings.{at}.excluded") == "{at == 2}" }
  })
}

test "a span has to be in the past, and share no moment with one that's in force" with scenarios {
  with_server(() => {
    site = new_site("ann")
    gauge = site.new_n12()
    path = "{gauge.cable}/exclusions"
    _ = site.exclude(gauge, june + 2, june + 3)
    for (from, until) in [(1, 2), (2, 2), (3, 4), (0, 6)] {
      expect_conflict(site.exclude(gauge, june + from, june + until), "exclusions_overlap")
    }

    expect site.engineer.post(path, exclusion_json(june + 1, june + 2, " ")).status() == 400
    for (from, until) in [
      (june + 5, june + 4),
      (june + 3, june + 2),
      (june + 5, 86_400),
      (june, 86_400),
    ] {
      expect site.exclude(gauge, from, until).status() == 400
    }

    expect site.records(gauge).int_at("exclusions.size") == 1
    for (from, until) in [
      ("0000-01-01T00:00:00+23:59", "2026-06-01T00:00:01.999999Z"),
      ("2026-06-01T00:00:03.000001Z", "2027-03-01T09:00:00Z"),
    ] {
      beside = json.object().put("from", from).put("until", until).put("reason", "noise").finish()
      expect site.engineer.post(path, beside).status() == 201
    }

    expect site.records(gauge).int_at("exclusions.size") == 3
  })
}

test "a cable has at most 500 records, whether or not they're lifted" with scenarios {
  set_time_limit(2m)
  with_server(() => {
    site = new_site("ann")
    gauge = site.new_n12()
    for id in 1..=500 { expect site.exclude(gauge, id, id).int_at("id") == id }
    expect site.lift(gauge, 7).status() == 200
    expect site.exclude(gauge, 9, 8).status() == 400
    expect_conflict(site.exclude(gauge, 8, 8), "exclusions_overlap")
    expect_conflict(site.exclude(gauge, 7, 7), "too_many_exclusions")

    all = site.records(gauge)
    expect all.int_at("exclusions.size") == 500
    for id in [1, 10, 256, 500] { expect all.int_at("exclusions.{id - 1}.id") == id }
    expect site.exclude(site.new_steel_cable("N1"), 7, 7).status() == 201
  })
}

test "excluding or lifting needs one of the bridge's engineers, and a reason" with scenarios {
  with_server(() => {
    (site, other) = (new_site("ann"), new_site("bo"))
    gauge = site.new_n12()
    _ = site.exclude(gauge, june + 2, june + 2)
    before = site.records(gauge).body
    for (client, status) in [
      (site.contractor, 403),
      (site.owner, 403),
      (other.engineer, 404),
      (gauge.client, 401),
    ] {
      impostor = Site { ..site, engineer: client }
      expect impostor.exclude(gauge, june + 4, june + 4).status() == status
      expect impostor.lift(gauge, 1).status() == status
      expect impostor.lift(gauge, 9).status() == status
    }

    path = "{gauge.cable}/exclusions"
    expect other.engineer.get(path).status() == 404 and gauge.client.get(path).status() == 401
    for id in [9, 2, 0, -1, Int.max_value()] { expect site.lift(gauge, id).status() == 404 }
    expect site.engineer.post("{path}/1/lift", "\{}").status() == 400
    for reason in ["", " ", "\t\u{a0}\n", "a".repeat(501)] {
      expect site.engineer.post(path, exclusion_json(june + 4, june + 4, reason)).status() == 400
      sent = json.object().put("reason", reason).finish()
      expect site.engineer.post("{path}/1/lift", sent).status() == 400
    }

    expect site.records(gauge).body == before
  })
}
