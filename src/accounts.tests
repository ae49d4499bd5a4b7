import json
import tasks
import server/scenarios { anonymous, as_user, day, kill, move_clock, Reply, start, TestClient }
import ./scenes { add_bridge, new_site, with_server }

test "an email address is refused as a name, and no account is left behind" with scenarios {
  with_server(() => {
    login = `{"name":"ann@example.com","password":"ann password"}`
    expect anonymous().post("/join", login).text_at("error") == "bad_name"
    expect anonymous().post("/login", login).status() == 401
  })
}

// What names are made of, including what has a meaning in an address or a path.
const name_parts = ["ann", "Bo", "@", ".", "/", "\\", "%2F", "+", " ", ":", ";", "?", "#", "é", "İ"]

type NamePart = Int where 0 <= it < name_parts.size

test "whoever can join can be given a role, use it and lose it" (parts: [NamePart; 3])
    with scenarios {
  with_server(() => {
    name = parts.map(part => name_parts[part]).join("")
    login = json.object().put("name", name).put("password", "a long password").finish()
    joined = anonymous().post("/join", login)
    if joined.status() != 200 {
      expect joined.text_at("error") == "bad_name"
      expect not name.bytes.all(c => c.is_letter())
      return
    }

    (person, admin) = (as_user("person").with_login(joined), scenes.log_in("root"))
    bridge = add_bridge(admin, "Narrows")
    path = "{bridge}/people/{name.percent_encode()}"
    expect admin.put(path, `{"role":"owner"}`).status() == 200
    expect person.get("{bridge}/wear").status() == 200
    expect admin.delete(path).status() == 204
    expect person.get("{bridge}/wear").status() == 404
  })
}

fn change(client: TestClient, from: Str, to: Str) -> Reply {
  client.post("/password", json.object().put("password", from).put("new_password", to).finish())
}

fn try_login(name: Str, password: Str) -> Reply {
  anonymous().post("/login", json.object().put("name", name).put("password", password).finish())
}

fn is_signed_in(client: TestClient) -> Bool {
  status = client.get("/bridges").status()
  expect status is 200 | 401
  status == 200
}

test "a new password ends the old one and its tokens, and leaves roles and keys" with scenarios {
  with_server(() => {
    site = new_site("ann")
    gauge = site.add_gauged_cable("N12")
    _ = gauge.send(1, 0, [3000, 3040])
    sessions = [site.engineer, scenes.log_in("ann")]

    expect change(site.engineer, "a wrong guess", "a fresh secret").status() == 403
    expect change(site.engineer, "ann password", "abc").status() == 400
    expect site.engineer.post("/password", `{"new_password":"a fresh secret"}`).status() == 400
    expect sessions.all(is_signed_in) and try_login("ann", "ann password").status() == 200
    expect try_login("ann", "a fresh secret").status() == 401

    changed = change(site.engineer, "ann password", "a fresh secret")
    expect changed.status() == 200
    expect not sessions.any(is_signed_in) and try_login("ann", "ann password").status() == 401
    ann = as_user("ann").with_login(changed, token_at: "token")
    expect ann.get("/bridges").text_at("bridges.0.role") == "engineer"
    expect try_login("ann", "a fresh secret").status() == 200
    expect is_signed_in(site.owner) and gauge.send(1, 0, [3000, 3040]).status() == 200

    for stranger in [gauge.client, anonymous()] {
      expect change(stranger, "a fresh secret", "another secret").status() == 401
    }
  })
}

test "a new password that's the same as the old one is refused, and changes nothing"
    with scenarios {
  with_server(() => {
    ann = scenes.sign_up("ann")
    expect change(ann, "ann password", "ann password").status() == 400
    expect change(ann, "a wrong guess", "a wrong guess").status() == 400
    same = "password=ann+password&new_password=ann%20password"
    expect ann.post("/password", same, :form).status() == 400
    parts = ["password", "new_password"].map(name => {
      "--x\r\ncontent-disposition: form-data; name=\"{name}\"\r\n\r\nann password\r\n"
    })

    multipart = ann.with_header("content-type", "multipart/form-data; boundary=x")
    refusal = multipart.post("/password", "{parts.join("")}--x--\r\n")
    expect refusal.status() == 400 and refusal.contains("has to differ")
    expect is_signed_in(ann) and try_login("ann", "ann password").status() == 200

    // However its accents are written, it's the same password. It may have a NUL, too.
    changed = ann.post("/password", "password=ann+password&new_password=caf%C3%A9%00secret", :form)
    again = as_user("ann").with_login(changed)
    expect change(again, "caf\u{e9}\u{0}secret", "cafe\u{301}\u{0}secret").status() == 400
    expect change(again, "caf\u{e9}\u{0}secret", "Caf\u{e9}\u{0}secret").status() == 200
  })
}

test "a restart doesn't bring back the admin's first password" with scenarios {
  with_server(() => {
    first = scenes.log_in("root")
    expect change(first, "root password", "a fresh secret").status() == 200

    kill()
    start([])
    expect try_login("root", "root password").status() == 401 and not is_signed_in(first)
    admin = as_user("root").with_login(try_login("root", "a fresh secret"))
    expect admin.post("/bridges", `{"name":"Narrows"}`).status() == 201
  })
}

test "a new password is refused just when it would be at joining" with scenarios {
  password = each("", "7 chars", "8 chars!", "password123", "é".repeat(7), "z9".repeat(2049))
  with_server(() => {
    login = json.object().put("name", "bo").put("password", password).finish()
    joined = anonymous().post("/join", login)
    expect change(scenes.sign_up("ann"), "ann password", password).status() == joined.status()
  })
}

// Makes 20 wrong guesses on a new server, the first `by_key` of them by asking for a gauge's key.
// Returns each one's status, and how many whole seconds it took.
fn guess(by_key: Int) -> List<(Int, Int)> {
  var answers = List<(Int, Int)>()
  with_server(() => {
    site = new_site("ann")
    cable = site.cable("N1")
    expect site.add_cable("N1").status() == 201
    move_clock(day)
    for at in 0..20 {
      began = scenarios.now()
      refusal = if at < by_key {
        site.engineer.post("{cable}/gauge-key", "\{\"password\":\"wrong guess {at}\"}")
      } else {
        change(site.engineer, "wrong guess {at}", "a fresh secret")
      }

      answers.push((refusal.status(), (scenarios.now() - began) / 1000))
    }
  })

  answers
}

test "guesses are slowed as when making a gauge key, and by the same count" with scenarios {
  answers = guess(by_key: each(0, 5))
  expect answers == guess(by_key: 20)
  expect answers[0] == (403, 0) and answers[5] == (403, 1) and answers[19].0 == 429
}

test "whatever fails or races, one password works, and a change shuts out the old" with scenarios {
  set_time_limit(5m)
  with_server(() => {
    sessions = [scenes.sign_up("ann"), scenes.log_in("ann")]
    passwords = ["a fresh secret", "another secret", "ann password"]

    // Both sessions change the password, while someone logs in with the old one.
    replies = simulate(() => tasks.map_index(3, i => {
      if i < 2 {
        change(sessions[i], passwords[2], passwords[i])
      } else {
        try_login("ann", passwords[2])
      }
    }))

    works = passwords.map(password => try_login("ann", password).status() == 200)
    expect works.count(it => it) == 1
    for session in sessions { expect is_signed_in(session) == works[2] }
    for i, reply in replies {
      if reply.end is not :status(200) { continue }
      expect i == 2 or works[i]
      expect is_signed_in(as_user("ann").with_login(reply)) == works[i]
    }
  })
}
