// The routes for a bridge's stages of work.
import error
import json { Json }
import server/http { Request, Response, SignedIn }
import server/private_rows { Private }
import server/saved_state { Tx }
import server/verbs { Verbs }
import ./access { Viewer }
import ./changes
import ./name { Name }
import ./schedule { max_stages, Refusal, Schedule, Stage }
import ./shapes { StageJson }
import ./state { database, State }

pub fn add_routes(edit router: http.Router<Text>) {
  router.read("GET /bridges/:bridge/stages", list)
  router.write("PUT /bridges/:bridge/stages/:stage", put)
  router.write("DELETE /bridges/:bridge/stages/:stage", delete)
}

data Times is Json { starts_at: Moment, ends_at: Moment? }
data StageList is Json { stages: List<StageJson> }

fn list(caller: SignedIn<Text>, request: Request, bridge: Str) -> StageList {
  database.read(request, state => {
    schedule = access.viewer_for(state, caller, bridge).schedule(state)
    StageList { stages: schedule.stages.map(StageJson.new) }
  })
}

fn put(
  caller: SignedIn<Text>,
  request: Request,
  bridge: Str,
  stage: Name,
  times: Times,
) -> Response {
  database.write(request, caller, (state, tx) => {
    engineer = access.engineer_for(state, tx, bridge)
    var schedule = engineer.schedule(state)
    new = Stage { name: stage, starts_at: times.starts_at, ends_at: times.ends_at }
    schedule.put(new) catch refusal { fail error_for(refusal) }
    save(edit state, tx, engineer, stage, schedule)
    http.json_of(200, StageJson(new))
  })
}

fn error_for(refusal: Refusal) -> error.Error {
  match refusal {
    :ends_too_soon => error.bad_request("a stage has to end after it starts", code: "ends_too_soon")
    :overlaps => error.conflict("the stage overlaps another", code: "stages_overlap")
    :too_many => error.conflict("a bridge has at most {max_stages} stages", code: "too_many_stages")
  }
}

fn delete(caller: SignedIn<Text>, request: Request, bridge: Str, stage: Str) -> Response {
  database.write(request, caller, (state, tx) => {
    engineer = access.engineer_for(state, tx, bridge)
    var schedule = engineer.schedule(state)
    if not schedule.remove(stage) { fail error.not_found() }
    save(edit state, tx, engineer, stage, schedule)
    http.empty(204)
  })
}

// Only the stage that has this name may differ from the saved ones.
fn save(edit state: State, tx: Tx, engineer: Viewer, name: Str, new: Schedule) {
  bridge = engineer.bridge()
  was = engineer.schedule(state)
  if new.stages == was.stages { return }
  changes.record(edit state, tx, bridge, name, :stage(was.find(name), new.find(name)))
  state.schedules.put(bridge, Private(bridge, new))
}
