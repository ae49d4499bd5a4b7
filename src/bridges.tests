import server/scenarios { TestClient }
import ./scenes { add_bridge, enlist, log_in, new_site, sign_up, start_with_admin, with_server }

test "only an admin adds a bridge" with scenarios {
  with_server(() => {
    expect sign_up("ann").post("/bridges", `{"name":"Narrows"}`).status() == 403
    expect log_in("root").post("/bridges", `{"name":"Narrows"}`).text_at("name") == "Narrows"
  })
}

test "people see the bridges that they work on, until they're removed" with scenarios {
  with_server(() => {
    (site, other) = (new_site("ann"), new_site("bo"))
    expect site.owner.get("/bridges").int_at("bridges.size") == 1
    expect site.owner.get("/bridges").text_at("bridges.0.role") == "owner"
    expect log_in("root").get("/bridges").int_at("bridges.size") == 2
    expect site.owner.get("{site.path}/people").text_at("people.1.name") == "ann-contractor"
    expect other.engineer.get("{site.path}/people").status() == 404

    expect site.contractor.delete("{site.path}/people/ann-owner").status() == 403
    expect site.engineer.delete("{site.path}/people/ann-owner").status() == 204
    expect site.engineer.delete("{site.path}/people/ann-owner").status() == 404
    expect site.owner.get("{site.path}/people").status() == 404
    expect site.owner.get("/bridges").int_at("bridges.size") == 0
  })
}

test "every admin is listed as an engineer, and can't be demoted or removed" with scenarios {
  with_server(() => {
    root = log_in("root")
    path = add_bridge(root, "Narrows")
    (ann, bob) = (enlist(root, path, "ann", "engineer"), enlist(root, path, "bob", "contractor"))
    start_with_admin("second")
    listed = bob.get("{path}/people")
    expect listed.int_at("people.size") == 4
    expect listed.json_at("people.0") == `{"name":"ann","role":"engineer","admin":false}`
    expect listed.json_at("people.1") == `{"name":"bob","role":"contractor","admin":false}`
    expect listed.json_at("people.2") == `{"name":"root","role":"engineer","admin":true}`
    expect listed.json_at("people.3") == `{"name":"second","role":"engineer","admin":true}`

    for (method, body) in [("PUT", `{"role":"owner"}`), ("DELETE", "")] {
      for engineer in [ann, log_in("second")] {
        refused = engineer.call(method, "{path}/people/root", body)
        expect refused.status() == 409 and refused.text_at("error") == "is_admin"
      }

      expect bob.call(method, "{path}/people/root", body).status() == 403
    }

    expect bob.get("{path}/people").body == listed.body
  })
}

// Root and Second begin as admins, Ann as an ordinary account, and Cy with none.
type Who = root | second | ann | cy

type Step =
  | give(by: Who, whom: Who, role: Role)
  | remove(by: Who, whom: Who)
  | add_admin(Who)
  | retire(Who)

type Steps = List<Step> where it.size <= 8

// Finds out by trying, and returns none for someone who can't read the bridge.
fn real_rights(client: TestClient, path: Str) -> Person? {
  reads = client.get("{path}/wear").status() == 200
  writes = client.put("{path}/stages/s", `{"starts_at":"2026-06-01T00:00:00Z"}`).status() == 200
  admin = client.post("/bridges", `{"name":"Another"}`).status() == 201
  if not (reads or writes or admin) { return none }

  // A contractor and an owner may do the same things.
  role = json.decode<Role>(client.get("/bridges").json_at("bridges.0.role"))
  expect reads and writes == (role is :engineer)
  Person { name: client.name, role, admin }
}

test "whatever is done to the people, the list shows just who can read or change the bridge" (
  steps: Steps,
) with scenarios {
  set_time_limit(5m)
  with_server(() => {
    start_with_admin("second")
    var clients: List<TestClient> = [log_in("root"), log_in("second"), sign_up("ann")]
    path = add_bridge(clients[0], "Narrows")
    for step in steps {
      match step {
        :give(by, whom, role) => if clients.get(Int(by)) is some(client) {
          if client.put("{path}/people/{whom.name}", json.encode(NewRole { role })).status()
              == 200 {
            expect real_rights(clients[Int(whom)], path)?.role == role
          }
        }
        :remove(by, whom) => if clients.get(Int(by)) is some(client) {
          if client.delete("{path}/people/{whom.name}").status() == 204 {
            expect real_rights(clients[Int(whom)], path) is none
          }
        }
        :add_admin(whom) => {
          start_with_admin(whom.name)
          if Int(whom) == clients.size { clients.push(log_in(whom.name)) }
        }
        :retire(whom) => if clients.get(Int(whom)) is some(client) {
          if clients.count(it => real_rights(it, path)?.admin == true) == 1 { continue }
          scenarios.start(["RETIRE_ADMIN={whom.name}"])
          expect real_rights(client, path)?.admin != true
        }
      }

      people = clients.filter_map(client => real_rights(client, path)).sorted_by(it => it.name)
      for client in clients.filter(it => people.any(person => person.name == it.name)) {
        expect client.get("{path}/people").body == json.encode(People { people })
      }
    }
  })
}
