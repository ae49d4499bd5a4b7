// Sends the built server its largest table and largest batches, one of them late, and checks the
// wear before and after a kill.
import exec
import json { Json }
import settings
import web

data Login is Json { name: Text, password: Text }
data Session is Json { token: Text }
data Bridge is Json { id: Text }
data Key is Json { key: Text }
data Row is Json { range_kn: Int, cycles: Int }
data Table is Json { rows: List<Row> }
data Cable is Json { name: Text, max_gap_ms: Int, endurance: Table }
data Reading is Json { at: Moment, kn: Int }
data Batch is Json { readings: List<Reading> }
data Wear is Json { wear: F64, cycles: F64, status: Text }

const batch_size = 10_000
const batch_count = 9

// Starts the server, and waits until it says that it's ready.
fn start(admin: Login) -> exec.Child {
  program = settings.program("PROGRAM") else panic("PROGRAM isn't set")
  options = exec.Start {
    output: :pipe,
    error: :inherit,
    env: [
      exec.Variable { name: "ADMIN_NAME", value: admin.name },
      exec.Variable { name: "ADMIN_PASSWORD", value: admin.password },
    ],
    overrides: exec.any_environment(),
  }

  :started(server) = exec.start(program, options) else panic("the server didn't start")
  if Exec.stream(server, :output)?.next() is none { panic("the server didn't start") }
  server
}

fn time_of(reading: Int) -> Moment { Moment.from_seconds(1_700_000_000 + reading) }

// The tension swings by the most that it can at every reading.
fn send(gauge: web.Client, cable: Url, number: Int) {
  readings = List.filled_by(batch_size, at => {
    Reading {
      at: time_of((number - 1) * batch_size + at),
      kn: if at % 2 == 0 { -100_000 } else { 100_000 },
    }
  })

  body = json.encode(Batch { readings })
  _ = gauge.request("{cable}/batches/{number}", web.Request { method: "PUT", body: :json(body) })
}

fn expect_wear(api: web.Client, cable: Url, expected: Wear) {
  until: Text = "{time_of(batch_count * batch_size - 1)}"
  seen = api.get_json<Wear>("{cable}/wear?until={until}")
  if seen != expected { panic("the report is {seen}, and not {expected}") }
}

fn main() {
  url = settings.url("URL") else panic("URL isn't set")
  admin = Login { name: "root", password: "a long password" }
  var api = web.Client { site: web.site(url) }, server = start(admin)
  api.auth = web.bearer_from_secret(api.post_json<Session>("/login", json.encode(admin)).token, url)

  bridge = api.post_json<Bridge>("/bridges", `{"name":"Narrows"}`).id
  rows = List.filled_by(200, at => Row { range_kn: 1000 * (at + 1), cycles: 500_000 })
  new = Cable { name: "N1", max_gap_ms: 1000, endurance: Table { rows } }
  _ = api.post("/bridges/{bridge}/cables", :json(json.encode(new)))
  cable: Url = "/bridges/{bridge}/cables/N1"
  key = api.post_json<Key>("{cable}/gauge-key", "\{}").key
  gauge = web.Client { site: web.site(url), auth: web.bearer_from_secret(key, url) }

  for number in 1..=batch_count {
    if number != 4 { send(gauge, cable, number) }
  }

  expect_wear(api, cable, Wear { wear: 0.079998, cycles: 39_999.0, status: "incomplete" })
  send(gauge, cable, 4)

  _ = exec.stop(server, :kill, 0s)
  server = start(admin)
  expect_wear(api, cable, Wear { wear: 0.089999, cycles: 44_999.5, status: "complete" })
  if exec.stop(server, :term, 10s) is not :exited(0) { panic("the server didn't stop cleanly") }
}
