import server/scenarios
import ./scenes { log_in, sign_up, with_server }

test "only an admin adds a bridge" with scenarios {
  with_server(() => {
    expect sign_up("ann").post("/bridges", `{"name":"Narrows"}`).status() == 403
    expect log_in("root").post("/bridges", `{"name":"Narrows"}`).text_at("name") == "Narrows"
  })
}
