import server/scenarios { anonymous }
import ./scenes { add_bridge, with_server }

test "nobody is left with an account that's named by an email address and can't have a role"
    with scenarios {
  with_server(() => {
    admin = scenes.log_in("root")
    joined = anonymous().post("/join", `{"name":"ann@example.com","password":"ann password"}`)
    path = "{add_bridge(admin, "Narrows")}/people/ann@example.com"
    expect joined.status() == 400 or admin.put(path, `{"role":"owner"}`).status() == 200
  })
}
