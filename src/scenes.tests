// Helpers for tests that run the real server on a simulated network, disk and clock.
import json
import server/scenarios { Reply, TestClient, anonymous, as_user }
import ./main
import ./times { second }

pub fn with_server(scene: fn()) {
  scenarios.run(main.main, settings: ["ADMIN_NAME=root", "ADMIN_PASSWORD=root password"], scene)
}

pub fn start_with_admin(name: Str) {
  scenarios.start(["ADMIN_NAME={name}", "ADMIN_PASSWORD={name} password"])
}

pub fn sign_up(name: Str) -> TestClient {
  as_user(name).with_login(anonymous().post("/join", "name={name}&password={name}+password", :form))
}

pub fn log_in(name: Str) -> TestClient {
  as_user(name)
    .with_login(anonymous().post("/login", "name={name}&password={name}+password", :form))
}

// A bridge, with the path of its routes and someone in each role.
pub data Site { path: Text, engineer: TestClient, contractor: TestClient, owner: TestClient }

// Signs someone up, and has `by` give them a role on the bridge at `path`.
pub fn enlist(by: TestClient, path: Str, name: Str, role: Str) -> TestClient {
  person = sign_up(name)
  expect by.put("{path}/people/{name}", "\{\"role\":\"{role}\"}").status() == 200
  person
}

// Returns the bridge's path.
pub fn add_bridge(admin: TestClient, name: Str) -> Text {
  id = admin.post("/bridges", "\{\"name\":\"{name} bridge\"}").text_at("id")
  "/bridges/{id}"
}

// The engineer is called `name`.
pub fn new_site(name: Str) -> Site {
  admin = log_in("root")
  path = add_bridge(admin, name)
  engineer = enlist(admin, path, name, "engineer")
  contractor = enlist(engineer, path, "{name}-contractor", "contractor")
  Site { path, engineer, contractor, owner: enlist(engineer, path, "{name}-owner", "owner") }
}

// Half a cycle of over 5 kN costs 0.0000005 of the cable's life, and one of over 50 kN costs
// 0.00005.
pub const steel = `{"harmless_up_to_kn":5,"rows":[{"range_kn":50,"cycles":1000000},{"range_kn":200,"cycles":10000}]}`

// Half a cycle of up to 10 kN costs 0.0005, and one of up to 100 kN costs 0.005.
pub const brittle = `{"rows":[{"range_kn":10,"cycles":1000},{"range_kn":100,"cycles":100}]}`

pub fn cable_json(name: Str, limits: Str = steel, max_gap_ms: Int = 2000) -> Text {
  "\{\"name\":\"{name}\",\"max_gap_ms\":{max_gap_ms},\"endurance\":{limits}}"
}

// The path of the cable that has this name.
pub fn Site.cable(self, name: Str) -> Text { "{@path}/cables/{name}" }

pub fn Site.add_cable(self, name: Str, limits: Str = steel, max_gap_ms: Int = 2000) -> Reply {
  @engineer.post("{@path}/cables", cable_json(name, limits, max_gap_ms))
}

pub fn Site.put_stage(self, name: Str, from: Int, to: Int?) -> Reply {
  end = if to is some(seconds) { "\"{second(seconds)}\"" } else { "null" }
  @engineer.put("{@path}/stages/{name}", "\{\"starts_at\":\"{second(from)}\",\"ends_at\":{end}}")
}

// A gauge, and the path of its cable.
pub data Gauge { client: TestClient, cable: Text }

pub fn Site.new_gauge(self, cable: Str) -> Gauge {
  reply = @engineer.post("{cable}/gauge-key", "\{}")
  Gauge { client: as_user("{@engineer.name}-gauge").with_login(reply, token_at: "key"), cable }
}

pub fn Site.add_gauged_cable(
  self,
  name: Str,
  limits: Str = steel,
  max_gap_ms: Int = 2000,
) -> Gauge {
  expect @add_cable(name, limits, max_gap_ms).status() == 201
  @new_gauge(@cable(name))
}

// Sends tensions in kilonewtons that were read a second apart, starting at `second(from)`.
pub fn Gauge.send(self, number: Int, from: Int, tensions: [Int]) -> Reply {
  readings =
    List.filled_by(tensions.size, at => "\{\"at\":\"{second(from + at)}\",\"kn\":{tensions[at]}}")
  @client.put("{@cable}/batches/{number}", "\{\"readings\":[{readings.join(",")}]}")
}

// Sets up the stages A and B, and the cable N12, whose reading at 2 s is false.
pub fn Site.new_n12(self) -> Gauge {
  _ = (@put_stage("A", 0, 3), @put_stage("B", 3, 6))
  gauge = @add_gauged_cable("N12")
  expect gauge.send(1, 0, [3000, 3040, 0, 3000]).status() == 201
  expect gauge.send(2, 4, [3100, 3000, 3040]).status() == 201
  gauge
}

// Reads the report up to `second(until)` of the cable, or the bridge, that's at `path`.
pub fn Site.wear(self, path: Str, until: Int, query: Str = "") -> Reply {
  @owner.get("{path}/wear?until={second(until)}{query}")
}

// The total wear in a cable's report.
pub fn wear_in(report: Reply) -> F64? { report.json_at("wear").to_float() }

pub fn withdrawal_json(number: Int, reason: Str) -> Text {
  json.object().put("batch", number).put("reason", reason).finish()
}

pub fn Site.withdraw(self, gauge: Gauge, number: Int) -> Reply {
  @engineer.post("{gauge.cable}/withdrawals", withdrawal_json(number, "counter glitch"))
}

pub fn exclusion_json(from: Int, until: Int, reason: Str) -> Text {
  json.object().put("from", second(from)).put("until", second(until)).put("reason", reason).finish()
}

pub fn Site.exclude(self, gauge: Gauge, from: Int, until: Int) -> Reply {
  @engineer.post("{gauge.cable}/exclusions", exclusion_json(from, until, "loose connector"))
}

pub fn Site.lift(self, gauge: Gauge, id: Int) -> Reply {
  @engineer.post("{gauge.cable}/exclusions/{id}/lift", `{"reason":"that one was real"}`)
}

pub fn expect_conflict(reply: Reply, code: Str) {
  expect reply.status() == 409 and reply.text_at("error") == code
}
