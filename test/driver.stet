// What the scripts share. It starts and stops the built server, and calls it as its admin.
import exec
import io
import json { Json }
import settings
import web

data Login is Json { name: Text, password: Text }
data Session is Json { token: Text }
data Bridge is Json { id: Text }
data Key is Json { key: Text }
pub data Row is Json { range_kn: Int, cycles: Int }
data Table is Json { rows: List<Row> }
data Cable is Json { name: Text, max_gap_ms: Int, endurance: Table }
pub data Reading is Json { at: Moment, kn: Int }
pub data Batch is Json { readings: List<Reading> }

pub const batch_size = 10_000

const admin = Login { name: "root", password: "a long password" }

// Puts an earlier release's files in the data folder.
pub fn restore(files: [(Str, [u8])]) {
  io.make_folders("data/store")
  for (name, bytes) in files {
    path: Path = if name == "store/begun" { "data/store/begun" } else { "data/{name}" }
    io.save(path, bytes)
  }
}

// Starts the server, and waits until it says that it's ready.
pub fn start(retired_admin: Literal = "") -> exec.Child {
  program = settings.program("PROGRAM") else panic("PROGRAM isn't set")
  options = exec.Start {
    output: :pipe,
    error: :inherit,
    env: [
      exec.Variable { name: "ADMIN_NAME", value: admin.name },
      exec.Variable { name: "ADMIN_PASSWORD", value: admin.password },
      exec.Variable { name: "RETIRE_ADMIN", value: retired_admin },
    ],
    overrides: exec.any_environment(),
  }

  :started(server) = exec.start(program, options) else panic("the server didn't start")
  if Exec.stream(server, :output)?.next() is none { panic("the server didn't start") }
  server
}

pub fn stop(server: exec.Child) {
  if exec.stop(server, :term, 10s) is not :exited(0) { panic("the server didn't stop cleanly") }
}

pub fn kill(server: exec.Child) { _ = exec.stop(server, :kill, 0s) }

fn client_with(token: Str) -> web.Client {
  url = settings.url("URL") else panic("URL isn't set")
  web.Client { site: web.site(url), auth: web.bearer_from_secret(token, url) }
}

pub fn log_in(name: Str = "root") -> web.Client {
  url = settings.url("URL") else panic("URL isn't set")
  stranger = web.Client { site: web.site(url) }
  client_with(stranger.post_json<Session>("/login", json.encode(Login { ..admin, name })).token)
}

// Returns the bridge's path.
pub fn add_bridge(api: web.Client) -> Url {
  id = api.post_json<Bridge>("/bridges", `{"name":"Narrows"}`).id
  "/bridges/{id}"
}

pub fn first_bridge(api: web.Client) -> Url {
  id = api.get_json<json.Tree>("/bridges").at("bridges").item(0).at("id").text()
  "/bridges/{id}"
}

// A gauge, and the path of its cable.
pub data Gauge { client: web.Client, cable: Url }

pub fn add_gauged_cable(api: web.Client, bridge: Url, name: Str, rows: [Row]) -> Gauge {
  add_cable(api, bridge, name, rows)
  new_gauge(api, "{bridge}/cables/{name}")
}

pub fn add_cable(api: web.Client, bridge: Url, name: Str, rows: [Row]) {
  new = Cable { name, max_gap_ms: 1000, endurance: Table { rows } }
  _ = api.post("{bridge}/cables", :json(json.encode(new)))
}

pub fn put_table(api: web.Client, cable: Url, rows: [Row]) {
  body = json.encode(Table { rows })
  _ = api.request("{cable}/endurance", web.Request { method: "PUT", body: :json(body) })
}

pub fn remove_cable(api: web.Client, cable: Url) {
  _ = api.request(cable, web.Request { method: "DELETE" })
}

pub fn new_gauge(api: web.Client, cable: Url) -> Gauge {
  Gauge { client: client_with(api.post_json<Key>("{cable}/gauge-key", "\{}").key), cable }
}

// The time that many seconds after 2026-06-01T00:00:00Z, as in src/times.tests.
pub fn second(count: Int) -> Moment { Moment.from_seconds(1_780_272_000 + count) }

// In `batch`, a gauge takes a reading every second. It starts long ago, so that none is in the
// future.
pub fn time_of(reading: Int) -> Moment { Moment.from_seconds(reading - 5_000_000_000) }

// The JSON of a batch of the largest size. `tension` is given each reading's place in it.
pub fn batch(number: Int, tension: fn(Int) -> Int) -> Text {
  readings = List.filled_by(batch_size, at => {
    Reading { at: time_of((number - 1) * batch_size + at), kn: tension(at) }
  })

  json.encode(Batch { readings })
}

pub fn Gauge.send(self, number: Int, body: Str) {
  _ = @client.request("{@cable}/batches/{number}", web.Request { method: "PUT", body: :json(body) })
}

const longest_reason: Text = "𝄞".repeat(500)

pub fn withdraw(api: web.Client, cable: Url, number: Int) {
  body = json.object().put("batch", number).put("reason", longest_reason).finish()
  _ = api.post("{cable}/withdrawals", :json(body))
}

pub fn exclude(api: web.Client, cable: Url, from: Moment, until: Moment) {
  body = json.object().put("from", from).put("until", until).put("reason", longest_reason).finish()
  _ = api.post("{cable}/exclusions", :json(body))
}

pub fn lift(api: web.Client, cable: Url, id: Int) {
  body = json.object().put("reason", longest_reason).finish()
  _ = api.post("{cable}/exclusions/{id}/lift", :json(body))
}

// Reads the cable's report up to `until`, and compares the fields that `T` has.
pub fn expect_wear<T: Json + Equal + Shown + Owned>(
  api: web.Client,
  cable: Url,
  until: Moment,
  expected: T,
) {
  time: Text = "{until}"
  seen = api.get_json<T>("{cable}/wear?until={time}")
  if seen != expected { panic("the report is {seen}, and not {expected}") }
}

pub data CableCycles is Json { cable: Text, cycles: F64 }
data Page is Json { cables: List<CableCycles>, next: Text? }

// Follows a bridge's report from the page after `first_after` to its end, and returns each page.
pub fn wear_pages(
  api: web.Client,
  bridge: Url,
  limit: Int,
  first_after: Str = "",
  until: Moment? = none,
) -> List<List<CableCycles>> {
  time: Text = if until is some(end) { "{end}" } else { "" }
  var pages = List<List<CableCycles>>(), after = Text(first_after)
  loop {
    path: Url = "{bridge}/wear?until={time}&limit={limit}&after={after}"
    reply = api.request(path, web.Request { timeout: 1m })
    page = json.decode<Page>(reply.body)
    pages.push(page.cables)
    after = page.next else return pages
  }
}
