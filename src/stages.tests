import tasks
import server/scenarios { kill, start }
import ./scenes { new_site, with_server }

test "an engineer starts, ends and removes stages" with scenarios {
  with_server(() => {
    site = new_site("ann")
    expect site.put_stage("unload", 0, none).status() == 200
    expect site.put_stage("restress", 60, none).text_at("error") == "stages_overlap"
    expect site.put_stage("unload", 60, 0).text_at("error") == "ends_too_soon"
    expect site.put_stage("unload", 0, 60).text_at("ends_at") == "2026-06-01T00:01:00.000Z"
    expect site.put_stage("restress", 60, none).status() == 200
    expect site.owner.get("{site.path}/stages").int_at("stages.size") == 2

    expect site.engineer.delete("{site.path}/stages/unload").status() == 204
    expect site.engineer.delete("{site.path}/stages/unload").status() == 404
    expect site.owner.get("{site.path}/stages").text_at("stages.0.name") == "restress"
  })
}

test "the earliest and latest times that can be sent are read back after a restart" with scenarios {
  with_server(() => {
    site = new_site("ann")
    times = `{"starts_at":"0000-01-01T00:00:00+23:00","ends_at":"9999-12-31T23:59:59-23:00"}`
    saved = site.engineer.put("{site.path}/stages/ever", times)
    kill()
    start([])
    expect site.owner.get("{site.path}/stages").json_at("stages.0") == saved.body
  })
}

test "of two overlapping stages that are sent at once, only one is saved" with scenarios {
  with_server(() => {
    site = new_site("ann")
    statuses =
      simulate(only: [], () => tasks.map_index(2, i => site.put_stage("s{i}", i, 9).status()))
    expect statuses.sorted() == [200, 409]
  })
}
