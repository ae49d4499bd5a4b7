import tasks
import server/scenarios { kill, power_loss, Reply, start }
import ./scenes { Gauge, new_site, Site, steel, with_server }

const lenient = `{"harmless_up_to_kn":500,"rows":[{"range_kn":600,"cycles":10000}]}`

fn Site.put_table(self, cable: Str, limits: Str) -> Reply {
  @engineer.put("{@cable(cable)}/endurance", limits)
}

fn Site.changes(self, query: Str = "") -> Reply { @contractor.get("{@path}/changes{query}") }

fn ids_in(page: Reply) -> List<Int> {
  List.filled_by(page.int_at("changes.size"), at => page.int_at("changes.{at}.id"))
}

// Returns N12's gauge.
fn Site.erase_and_restore_wear(self) -> Gauge {
  gauge = @add_gauged_cable("N12")
  expect gauge.send(1, 0, [3000, 3100, 3000]).status() == 201
  expect @wear(@cable("N12"), 2).json_at("wear") == "0.0001"
    and @wear(@cable("N12"), 2).int_at("bridge_changes") == 0

  before = @owner.get(gauge.cable).json_at("endurance")
  after = @put_table("N12", lenient).json_at("endurance")
  erased = @wear(@cable("N12"), 2)
  expect erased.json_at("wear") == "0" and erased.text_at("status") == "complete"
  expect erased.int_at("bridge_changes") == 1

  page = @changes()
  expect ids_in(page) == [1] and page.text_at("changes.0.kind") == "endurance"
  expect page.text_at("changes.0.name") == "N12" and page.text_at("changes.0.by") == "ann"
  expect page.json_at("changes.0.before") == before and page.json_at("changes.0.after") == after
  expect page.is_time_near("changes.0.at", 0s)

  expect @put_table("N12", lenient).status() == 200 and @changes().body == page.body
  expect @put_table("N12", steel).status() == 200
  expect @wear(@cable("N12"), 2).json_at("wear") == "0.0001"
    and @wear(@cable("N12"), 2).int_at("bridge_changes") == 2
  gauge
}

fn Site.hide_unmonitored_time(self) {
  early = @put_stage("work", -3600, none).body
  expect @wear(@cable("N12"), 2).text_at("status") == "incomplete"
    and @wear(@cable("N12"), 2).int_at("unmonitored_seconds") == 3600
  expect @put_stage("other", 1, none).status() == 409 and ids_in(@changes()) == [1, 2, 3]
  moved = @put_stage("work", 0, none).body
  expect @wear(@cable("N12"), 2).text_at("status") == "complete"
    and @wear(@cable("N12"), 2).int_at("bridge_changes") == 4
  expect @engineer.delete("{@path}/stages/work").status() == 204

  page = @changes("?after=2")
  versions: List<Text> = ["null", early, moved, "null"]
  for at in 0..3 {
    expect page.text_at("changes.{at}.kind") == "stage"
    expect page.text_at("changes.{at}.name") == "work"
    expect page.json_at("changes.{at}.before") == versions[at]
    expect page.json_at("changes.{at}.after") == versions[at + 1]
  }
}

fn Site.expect_last_page(self, after: Int, ids: [Int]) {
  page = @changes("?after={after}")
  expect ids_in(page) == ids and page.json_at("next") == "null"
}

test "the bridge's people can read each change to a table or a stage" with scenarios {
  with_server(() => {
    (site, other) = (new_site("ann"), new_site("bo"))
    gauge = site.erase_and_restore_wear()
    site.hide_unmonitored_time()

    site.expect_last_page(3, [4, 5])
    for after in [5, Int.max_value()] { site.expect_last_page(after, []) }
    for after in ["x", "-1", "1.5", ""] { expect site.changes("?after={after}").status() == 400 }
    expect other.engineer.get("{site.path}/changes").status() == 404
    other.expect_last_page(0, [])
    expect gauge.client.get("{site.path}/changes").status() == 401

    n13 = site.add_gauged_cable("N13").cable
    expect site.put_table("N13", lenient).status() == 200
    expect site.engineer.delete(n13).status() == 204
    kill()
    start([])
    site.expect_last_page(0, [1, 2, 3, 4, 5, 6])
    expect site.changes().text_at("changes.5.name") == "N13"

    for turn in 0..96 {
      _ = site.put_table("N12", if turn % 2 == 0 { lenient } else { steel })
    }

    first = site.changes()
    expect ids_in(first) == List.filled_by(100, at => at + 1) and first.json_at("next") == "100"
    site.expect_last_page(100, [101, 102])
    site.expect_last_page(2, List.filled_by(100, at => at + 3))

    report = site.wear(site.path, -1, "&as_received=true")
    expect report.int_at("cables.0.bridge_changes") == 102
  })
}

test "a removed cable, its successor and a stage may all have records under one name"
    with scenarios {
  with_server(() => {
    site = new_site("ann")
    first = site.add_gauged_cable("N12")
    expect site.put_table("N12", lenient).status() == 200
    expect site.engineer.delete(first.cable).status() == 204
    _ = site.add_gauged_cable("N12")
    expect site.put_table("N12", lenient).status() == 200
    expect site.put_stage("N12", 0, none).status() == 200

    page = site.changes()
    expect ids_in(page) == [1, 2, 3]
    for at, kind in ["endurance", "endurance", "stage"] {
      expect page.text_at("changes.{at}.kind") == kind
      expect page.text_at("changes.{at}.name") == "N12"
    }

    expect page.json_at("changes.0.before") == page.json_at("changes.1.before")

    rows = List.filled_by(201, at => "\{\"range_kn\":{at + 1},\"cycles\":1000}")
    expect site.put_table("N12", "\{\"rows\":[{rows.join(",")}]}").status() == 400
    expect site.wear(site.cable("N12"), 2).int_at("bridge_changes") == 3
    expect site.changes("?after=9223372036854775808").status() == 400
  })
}

type Step =
  | put_table(is_lenient: Bool)
  | put_stage(Slot, from: Slot, to: Slot?)
  | remove_stage(Slot)

type Slot = Int where 0 <= it <= 2
type Steps = List<Step> where it.size <= 12

fn Site.take_step(self, step: Step) -> Reply {
  match step {
    :put_table(is_lenient) => @put_table("N12", if is_lenient { lenient } else { steel })
    :put_stage(slot, from, to) => @put_stage("s{slot}", from, to.map(it => Int(it)))
    :remove_stage(slot) => @engineer.delete("{@path}/stages/s{slot}")
  }
}

// The JSON of N12's table and of each stage, by name.
fn Site.setup(self) -> Map<Text, Text> {
  var shown = Map<Text, Text>()
  shown["N12"] = @owner.get("{@path}/cables/N12").json_at("endurance")
  listed = @owner.get("{@path}/stages")
  for at in 0..listed.int_at("stages.size") {
    shown[listed.text_at("stages.{at}.name")] = listed.json_at("stages.{at}")
  }

  shown
}

// Each record has to go on from the ones before it, and change something.
fn Site.expect_records_lead_from(self, first: Map<Text, Text>) {
  var replayed = copy first
  page = @changes()
  for at, id in ids_in(page) {
    name = page.text_at("changes.{at}.name")
    (before, after) = (page.json_at("changes.{at}.before"), page.json_at("changes.{at}.after"))
    expect id == at + 1 and before == (replayed.swap_remove(name) else "null") and after != before
    if after != "null" { replayed[name] = after }
  }

  expect replayed == @setup()
    and @wear(@cable("N12"), 2).int_at("bridge_changes") == ids_in(page).size
}

test "whatever is sent, the records lead to the current table and stages" (steps: Steps)
    with scenarios {
  set_time_limit(5m)
  with_server(() => {
    site = new_site("ann")
    _ = site.add_gauged_cable("N12")
    first = site.setup()
    for step in steps {
      expect site.take_step(step).status() < 500
      site.expect_records_lead_from(first)
    }
  })
}

test "whatever fails, changes that race are each saved with their record or not at all"
    with scenarios {
  set_time_limit(5m)
  with_server(() => {
    site = new_site("ann")
    _ = site.add_gauged_cable("N12")
    first = site.setup()
    steps: List<Step> = [:put_table(true), :put_stage(0, 0, none), :put_stage(0, 1, none)]
    replies = simulate(() => tasks.map(steps, step => site.take_step(step)))
    power_loss()
    start([])

    site.expect_records_lead_from(first)
    page = site.changes()
    saved = ids_in(page).map(id => page.json_at("changes.{id - 1}.after"))
    for at, reply in replies {
      if reply.end is :status(200) {
        expect saved.has(if at == 0 { reply.json_at("endurance") } else { reply.body })
      }
    }
  })
}
