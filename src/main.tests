// These tests find every route by themselves. If one can't make a route work, have
// `set_up_customer` send that route a request.
import server/access_test { Customer }
import server/request_search
import server/scenarios
import server/two_worlds
import ./scenes {
  add_bridge, brittle, cable_json, enlist, exclusion_json, Gauge, log_in, new_site, sign_up, Site,
  with_server, withdrawal_json,
}

// A cable's only text is the name that's in its path, so a number has to show whose it is.
fn table_of(name: Str) -> Text {
  cycles = 700_000_000_000_000 + name.bytes.sum()
  "\{\"rows\":[\{\"range_kn\":100,\"cycles\":{cycles}}]}"
}

fn new_password(from: Str, to: Str) -> Text {
  "\{\"password\":\"{from} password\",\"new_password\":\"{to} password\"}"
}

fn set_up_customer(name: Str) -> Customer {
  site = new_site(name)
  spare = enlist(site.engineer, site.path, "{name}-spare", "engineer")
  gauge = site.add_gauged_cable("{name}-cable")
  cable = gauge.cable
  _ = site.engineer.put("{cable}/endurance", table_of(name))
  _ = site.put_stage("{name}-stage", 0, 60)
  for number in [1, 4, 2] { _ = gauge.send(number, 3 * number - 3, [name.size, 50, 20]) }

  // The stray is sent again, so that there's still one to withdraw.
  _ = gauge.send(9, 24, [name.size])
  _ = site.engineer.post("{cable}/withdrawals", withdrawal_json(9, "{name} glitch"))
  _ = gauge.send(9, 24, [name.size])

  // One exclusion is left to lift.
  for at in [1, 4] {
    _ = site.engineer.post("{cable}/exclusions", exclusion_json(at, at, "{name} noise"))
  }

  _ = site.engineer.post("{cable}/exclusions/1/lift", "\{\"reason\":\"{name} was wrong\"}")

  // One cable is left that can be removed.
  for slip in ["slip", "typo"] { expect site.add_cable("{name}-{slip}").status() == 201 }
  _ = site.engineer.delete("{site.path}/cables/{name}-slip")

  thief = enlist(site.engineer, site.path, "{name}-robbed", "engineer")
  _ = sign_up("{name}-careful").post("/password", new_password("{name}-careful", "{name}-new"))
  robbed = log_in("{name}-robbed")
  session = log_in(name)
  writes = "POST PUT DELETE /bridges/*"
  Customer {
    people: [site.engineer, site.contractor, site.owner, gauge.client],
    staff: [log_in("root")],
    staff_only: ["POST /bridges"],
    refused: [(site.contractor, writes), (site.owner, writes)],
    leavers: [
      (spare, site.engineer.new_request("DELETE", "{site.path}/people/{name}-spare", "")),
      (session, session.new_request("POST", "/logout", "")),
      (thief, robbed.new_request("POST", "/password", new_password("{name}-robbed", "{name}-new"))),
    ],
  }
}

test "each route keeps bridges apart, and only engineers write" with scenarios {
  set_time_limit(10m)

  // Accounts belong to no bridge, so an engineer may name anyone's.
  access_test.run(with_server, set_up_customer, [
    :shared_input("PUT /bridges/:bridge/people/:name", "name"),
  ])
}

test "no sequence of requests breaks a rule" (seed: request_search.Seed) with scenarios {
  request_search.run(with_server, seed, set_up_customer)
}

type Secret = cable | stage | batch

// Every id and word in the scene is tried in every input, so it has as few of them as it can.
test "another bridge's engineer can't tell that a bridge has a cable, a stage or a batch"
    with scenarios {
  set_time_limit(10m)
  secret = each(Secret.all)

  // Making up batches for this scene records more than stet allows, so it sends its own.
  sent_by_hand: List<Str> = if secret is :batch {
    ["PUT /bridges/:bridge/cables/:cable/batches/:number"]
  } else {
    []
  }

  two_worlds.run(with_server, worlds => {
    admin = log_in("root")
    (path, other) = (add_bridge(admin, "bo"), add_bridge(admin, "bo"))
    site = Site { path, engineer: admin, contractor: admin, owner: admin }
    outsider = enlist(admin, other, "bo", "engineer")

    // The first batch that a server saves shifts its random numbers, and so its later tokens. So
    // both worlds have that one.
    gauge = if secret is :batch {
      site.add_gauged_cable("bo", brittle, max_gap_ms: 1000)
    } else {
      none
    }

    _ = gauge.map(ready => ready.send(1, 0, [1]))
    _ = worlds.secretly(owner: admin, outsiders: [outsider], () => {
      if gauge is some(ready) { return ready.send(2, 1, [1]) }
      if secret is :stage { return site.put_stage("bo", 0, none) }
      site.add_cable("bo", brittle, max_gap_ms: 1000)
    })

    _ = outsider.post("{path}/cables", cable_json("bo", brittle, max_gap_ms: 1000))
    _ = outsider.put("{path}/cables/bo/endurance", table_of("bo"))
    _ = outsider.post("{path}/cables/bo/withdrawals", withdrawal_json(2, "bo"))
    _ = outsider.post("{path}/cables/bo/exclusions", exclusion_json(0, 0, "bo"))
    _ = outsider.delete("{path}/cables/bo")
    if gauge is some(ready) {
      impostor = Gauge { ..ready, client: outsider }
      for number in [1, 2] {
        for from in [0, 1] { _ = impostor.send(number, from, [1]) }
      }
    }

    // This is refused. A real change would end the token that the outsider goes on to read with.
    _ = outsider.post("/password", new_password("bo", "bo"))
  }, except: sent_by_hand)
}
