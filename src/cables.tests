import server/scenarios
import ./scenes { cable_json, new_site, with_server }

test "an engineer adds a cable and replaces its table" with scenarios {
  with_server(() => {
    site = new_site("ann")
    cable = site.add_cable("N1")
    expect site.engineer.post("{site.path}/cables", cable_json("N1")).status() == 409
    expect site.engineer.post("{site.path}/cables", cable_json("N/1")).status() == 400
    expect site.owner.get("{site.path}/cables").json_at("cables") == `["N1"]`
    expect site.owner.get("{site.path}/cables/N2").status() == 404

    revised = `{"rows":[{"range_kn":12.5,"cycles":7}]}`
    expect site.engineer.put("{cable}/endurance", `{"rows":[]}`).status() == 400
    expect site.contractor.put("{cable}/endurance", revised).status() == 403
    expect site.owner.get(cable).int_at("endurance.rows.0.cycles") == 1000
    expect site.engineer.put("{cable}/endurance", revised).status() == 200
    expect site.owner.get(cable).int_at("endurance.rows.0.cycles") == 7
    expect site.owner.get(cable).int_at("max_gap_ms") == 1000
  })
}
