import server/scenarios
import ./scenes { log_in, new_site, sign_up, with_server }

test "only an admin adds a bridge" with scenarios {
  with_server(() => {
    expect sign_up("ann").post("/bridges", `{"name":"Narrows"}`).status() == 403
    expect log_in("root").post("/bridges", `{"name":"Narrows"}`).text_at("name") == "Narrows"
  })
}

test "people see the bridges that they work on, until they're removed" with scenarios {
  with_server(() => {
    (site, other) = (new_site("ann"), new_site("bo"))
    expect site.owner.get("/bridges").int_at("bridges.size") == 1
    expect site.owner.get("/bridges").text_at("bridges.0.role") == "owner"
    expect log_in("root").get("/bridges").int_at("bridges.size") == 2
    expect site.owner.get("{site.path}/people").text_at("people.1.name") == "ann-contractor"
    expect other.engineer.get("{site.path}/people").status() == 404

    expect site.contractor.delete("{site.path}/people/ann-owner").status() == 403
    expect site.engineer.delete("{site.path}/people/ann-owner").status() == 204
    expect site.engineer.delete("{site.path}/people/ann-owner").status() == 404
    expect site.owner.get("{site.path}/people").status() == 404
    expect site.owner.get("/bridges").int_at("bridges.size") == 0
  })
}
