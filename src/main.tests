// These tests find every route by themselves. If one can't make a route work, have
// `set_up_customer` send that route a request.
import server/access_test { Customer }
import server/request_search
import server/scenarios
import ./scenes { enlist, log_in, new_site, sample_table, with_server }

fn set_up_customer(name: Str) -> Customer {
  site = new_site(name)
  spare = enlist(site.engineer, site.path, "{name}-spare", "engineer")
  cable = site.add_cable("{name}-cable")
  _ = site.engineer.put("{cable}/endurance", sample_table)
  _ = site.put_stage("{name}-stage", 0, 60)
  gauge = site.new_gauge(cable)
  _ = gauge.send(1, 0, [name.size, 50, 20])
  session = log_in(name)
  writes = "POST PUT DELETE /bridges/*"
  Customer {
    people: [site.engineer, site.contractor, site.owner, gauge.client],
    staff: [log_in("root")],
    staff_only: ["POST /bridges"],
    refused: [(site.contractor, writes), (site.owner, writes)],
    leavers: [
      (spare, site.engineer.new_request("DELETE", "{site.path}/people/{name}-spare", "")),
      (session, session.new_request("POST", "/logout", "")),
    ],
  }
}

test "each route keeps bridges apart, and only engineers write" with scenarios {
  set_time_limit(10m)

  // Accounts belong to no bridge, so an engineer may name anyone's.
  access_test.run(with_server, set_up_customer, [
    :shared_input("PUT /bridges/:bridge/people/:name", "name"),
  ])
}

test "no sequence of requests breaks a rule" (seed: request_search.Seed) with scenarios {
  request_search.run(with_server, seed, set_up_customer)
}
