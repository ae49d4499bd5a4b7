import json
import server/scenarios { anonymous, as_user }
import ./scenes { add_bridge, with_server }

test "an email address is refused as a name, and no account is left behind" with scenarios {
  with_server(() => {
    login = `{"name":"ann@example.com","password":"ann password"}`
    expect anonymous().post("/join", login).text_at("error") == "bad_name"
    expect anonymous().post("/login", login).status() == 401
  })
}

// What names are made of, including what has a meaning in an address or a path.
const name_parts = ["ann", "Bo", "@", ".", "/", "\\", "%2F", "+", " ", ":", ";", "?", "#", "é", "İ"]

type NamePart = Int where 0 <= it < name_parts.size

test "whoever can join can be given a role, use it and lose it" (parts: [NamePart; 3])
    with scenarios {
  with_server(() => {
    name = parts.map(part => name_parts[part]).join("")
    login = json.object().put("name", name).put("password", "a long password").finish()
    joined = anonymous().post("/join", login)
    if joined.status() != 200 {
      expect joined.text_at("error") == "bad_name"
      expect not name.bytes.all(c => c.is_letter())
      return
    }

    (person, admin) = (as_user("person").with_login(joined), scenes.log_in("root"))
    bridge = add_bridge(admin, "Narrows")
    path = "{bridge}/people/{name.percent_encode()}"
    expect admin.put(path, `{"role":"owner"}`).status() == 200
    expect person.get("{bridge}/wear").status() == 200
    expect admin.delete(path).status() == 204
    expect person.get("{bridge}/wear").status() == 404
  })
}
