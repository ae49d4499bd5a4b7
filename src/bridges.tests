import server/scenarios
import ./scenes { add_bridge, enlist, log_in, new_site, sign_up, start_with_admin, with_server }

test "only an admin adds a bridge" with scenarios {
  with_server(() => {
    expect sign_up("ann").post("/bridges", `{"name":"Narrows"}`).status() == 403
    expect log_in("root").post("/bridges", `{"name":"Narrows"}`).text_at("name") == "Narrows"
  })
}

test "people see the bridges that they work on, until they're removed" with scenarios {
  with_server(() => {
    (site, other) = (new_site("ann"), new_site("bo"))
    expect site.owner.get("/bridges").int_at("bridges.size") == 1
    expect site.owner.get("/bridges").text_at("bridges.0.role") == "owner"
    expect log_in("root").get("/bridges").int_at("bridges.size") == 2
    expect site.owner.get("{site.path}/people").text_at("people.1.name") == "ann-contractor"
    expect other.engineer.get("{site.path}/people").status() == 404

    expect site.contractor.delete("{site.path}/people/ann-owner").status() == 403
    expect site.engineer.delete("{site.path}/people/ann-owner").status() == 204
    expect site.engineer.delete("{site.path}/people/ann-owner").status() == 404
    expect site.owner.get("{site.path}/people").status() == 404
    expect site.owner.get("/bridges").int_at("bridges.size") == 0
  })
}

test "every admin is listed as an engineer, and can't be demoted or removed" with scenarios {
  with_server(() => {
    root = log_in("root")
    path = add_bridge(root, "Narrows")
    (ann, bob) = (enlist(root, path, "ann", "engineer"), enlist(root, path, "bob", "contractor"))
    start_with_admin("second")
    listed = bob.get("{path}/people")
    expect listed.int_at("people.size") == 4
    expect listed.json_at("people.0") == `{"name":"ann","role":"engineer","admin":false}`
    expect listed.json_at("people.1") == `{"name":"bob","role":"contractor","admin":false}`
    expect listed.json_at("people.2") == `{"name":"root","role":"engineer","admin":true}`
    expect listed.json_at("people.3") == `{"name":"second","role":"engineer","admin":true}`

    for (method, body) in [("PUT", `{"role":"owner"}`), ("DELETE", "")] {
      for engineer in [ann, log_in("second")] {
        refused = engineer.call(method, "{path}/people/root", body)
        expect refused.status() == 409 and refused.text_at("error") == "is_admin"
      }

      expect bob.call(method, "{path}/people/root", body).status() == 403
    }

    expect bob.get("{path}/people").body == listed.body
  })
}
