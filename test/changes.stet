// Moves a stage again and again while the bridge's report is read, which a scene's reads are too
// quick for. Then it reads the largest page of changes.
import json { Json }
import tasks
import web
import ./driver { Row, time_of }

data Stage is Json { from: Moment }
data Wear is Json { stages: List<Stage>, bridge_changes: Int }
data Report is Json { cables: List<Wear> }

const move_count = 200

// The change with this id starts the stage at `time_of(id)`.
fn move_stage(api: web.Client, bridge: Url, id: Int) {
  body = json.object().put("starts_at", time_of(id)).finish()
  _ = api.request("{bridge}/stages/work", web.Request { method: "PUT", body: :json(body) })
}

// Returns whether any move is still to come.
fn expect_matching_counts(api: web.Client, bridge: Url) -> Bool {
  cables = api.get_json<Report>("{bridge}/wear").cables
  if cables.any(it => it.stages[0].from != time_of(it.bridge_changes)) {
    panic("the page has {cables}")
  }

  cables[0].bridge_changes < move_count
}

fn largest_table(version: Int) -> List<Row> {
  List.filled_by(200, at => Row { range_kn: 100_000 + at, cycles: 999_999_999_999_999 - version })
}

data Record is Json { id: Int }
data Page is Json { changes: List<Record>, next: Int? }

fn main() {
  server = driver.start()
  api = driver.log_in()
  bridge = driver.add_bridge(api)
  gauge = driver.add_gauged_cable(api, bridge, "A", largest_table(0))
  for number in 1..=7 {
    gauge.send(number, driver.batch(number, at => 3000 + at % 2))
  }

  driver.add_cable(api, bridge, "B", largest_table(0))

  move_stage(api, bridge, 1)
  _ = tasks.map_index(2, task => if task == 0 {
    for id in 2..=move_count { move_stage(api, bridge, id) }
  } else {
    while expect_matching_counts(api, bridge) and not tasks.is_canceled() {}
  })

  for version in 1..=101 { driver.put_table(api, gauge.cable, largest_table(version)) }
  page = api.get_json<Page>("{bridge}/changes?after={move_count}")
  if page.changes.size != 100 or page.next != move_count + 100 { panic("the page is {page}") }
  driver.stop(server)
}
