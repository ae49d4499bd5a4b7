import server/scenarios { checkpoint, power_loss, program_is_running, start, TestClient }
import ./scenes { add_bridge, enlist, log_in, new_site, Site, start_with_admin, with_server }

// Each one is a name, with a star for an admin.
fn people(reader: TestClient, path: Str) -> List<Text> {
  listed = reader.get("{path}/people")
  List.filled_by(listed.int_at("people.size"), at => {
    star = if listed.json_at("people.{at}.admin") == "true" { "*" } else { "" }
    listed.text_at("people.{at}.name") + star
  })
}

fn expect_no_start(variables: [Text], reason: Str) {
  since = checkpoint()
  start(variables)
  expect not program_is_running() and since.exit_codes().last() == 2 and since.was_logged(reason)
}

test "a retired admin is an ordinary account for good, and the last one stays" with scenarios {
  with_server(() => {
    root = log_in("root")
    path = add_bridge(root, "Narrows")
    (ann, bob) = (enlist(root, path, "ann", "engineer"), enlist(root, path, "bob", "contractor"))
    start_with_admin("second")

    starts: List<List<Text>> = [
      ["RETIRE_ADMIN=root"],
      ["RETIRE_ADMIN=root"],
      ["RETIRE_ADMIN=", "ADMIN_NAME=root", "ADMIN_PASSWORD=root password"],
      ["RETIRE_ADMIN=ann"],
    ]

    for variables in starts {
      start(variables)
      expect people(bob, path) == ["ann", "bob", "second*"]
      expect root.get("{path}/wear").status() == 404
      expect root.get("/bridges").json_at("bridges") == "[]"
      expect root.post("/bridges", `{"name":"Another"}`).status() == 403
    }

    expect ann.put("{path}/people/root", `{"role":"owner"}`).status() == 200
    expect root.get("{path}/wear").status() == 200
    expect root.put("{path}/stages/s", `{"starts_at":"2026-06-01T00:00:00Z"}`).status() == 403

    expect_no_start(["RETIRE_ADMIN=second"], "that's the only admin")
    expect_no_start(["RETIRE_ADMIN=nobody"], "no account has that name")
    start(["RETIRE_ADMIN=second", "ADMIN_NAME=third", "ADMIN_PASSWORD=third password"])
    expect people(bob, path) == ["ann", "bob", "root", "third*"]
  })
}

test "a start that fails has still added its admin, and a key outlasts the admin who made it"
    with scenarios {
  with_server(() => {
    root = log_in("root")
    path = add_bridge(root, "Narrows")
    gauge = Site { path, engineer: root, contractor: root, owner: root }.add_gauged_cable("N12")
    adding: List<Text> = ["ADMIN_NAME=second", "ADMIN_PASSWORD=second password"]
    expect_no_start(adding + ["RETIRE_ADMIN=nobody"], "no account has that name")

    start(["RETIRE_ADMIN=root", "ADMIN_NAME=root"])
    expect people(log_in("second"), path) == ["second*"]
    expect gauge.send(1, 0, [3000]).status() == 201
  })
}

test "any name that can be an admin's can be retired" with scenarios {
  (added, retired) = each(("Second", "sECOND"), ("it@example.com", "it@example.com"))
  with_server(() => {
    root = log_in("root")
    path = add_bridge(root, "Narrows")
    start_with_admin(added)
    expect people(root, path) == ["{added}*", "root*"]
    expect root.delete("{path}/people/{retired}").text_at("error") == "is_admin"
    start(["RETIRE_ADMIN={retired}"])
    expect people(root, path) == ["root*"]
  })
}

test "a retired admin can't read a stored reply by repeating a request" with scenarios {
  with_server(() => {
    site = new_site("ann")
    root = log_in("root").with_header("idempotency-key", "once")
    request = root.new_request("POST", "{site.path}/cables", scenes.cable_json("N12"))
    expect request.send().contains("N12")
    start(["RETIRE_ADMIN=root", "ADMIN_NAME=second", "ADMIN_PASSWORD=second password"])
    expect request.send().text_at("error") == "role_lowered"
  })
}

test "whatever fails, a server that listens has retired the admin for good" with scenarios {
  set_time_limit(5m)
  with_server(() => {
    root = log_in("root")
    path = add_bridge(root, "Narrows")
    start_with_admin("second")
    simulate(() => start(["RETIRE_ADMIN=root"]))
    expect root.get("{path}/wear").status() == 404

    power_loss()
    start(["RETIRE_ADMIN=", "ADMIN_NAME=root", "ADMIN_PASSWORD=root password"])
    expect people(log_in("second"), path) == ["second*"]
  })
}
