// The routes for a bridge's cables and their endurance tables.
import error
import json { Json }
import server/http { Created, Reply, Request, Response, SignedIn }
import server/private_rows { Private }
import server/verbs { Verbs }
import ./access
import ./endurance
import ./name { Name }
import ./state { Cable, database, GapMs }

const max_cables = 1000

pub fn add_routes(edit router: http.Router<Text>) {
  router.write("POST /bridges/:bridge/cables", create)
  router.read("GET /bridges/:bridge/cables", list)
  router.read("GET /bridges/:bridge/cables/:cable", show)
  router.write("PUT /bridges/:bridge/cables/:cable/endurance", set_endurance)
}

data NewCable is Json { name: Name, max_gap_ms: GapMs, endurance: endurance.Table }
data CableReply is Json { name: Text, max_gap_ms: Int, endurance: endurance.Table }
data CableList is Json { cables: List<Text> }

fn reply_for(name: Str, cable: Cable) -> CableReply {
  CableReply { name, max_gap_ms: cable.max_gap_ms, endurance: cable.endurance }
}

fn create(caller: SignedIn<Text>, request: Request, bridge: Str, new: NewCable) -> Response {
  database.write(request, caller, (state, tx) => {
    _ = access.engineer_for(state, tx, bridge)
    if state.cables.has((bridge, new.name)) {
      fail error.conflict("the bridge has a cable with that name", code: "name_taken")
    }

    if state.cables.count_under(bridge) >= max_cables {
      fail error.conflict("a bridge has at most {max_cables} cables", code: "too_many_cables")
    }

    cable = Cable { max_gap_ms: new.max_gap_ms, endurance: new.endurance }
    state.cables.insert((bridge, new.name), Private(bridge, cable))
    Created(reply_for(new.name, cable)).respond()
  })
}

fn list(caller: SignedIn<Text>, request: Request, bridge: Str) -> CableList {
  database.read(request, state => {
    viewer = access.viewer_for(state, caller, bridge)
    CableList { cables: state.cables.all().under(viewer.bridge()).keys().map(key => key.1) }
  })
}

fn show(caller: SignedIn<Text>, request: Request, bridge: Str, cable: Str) -> CableReply {
  database.read(request, state => {
    reply_for(cable, access.viewer_for(state, caller, bridge).cable(state, cable).settings)
  })
}

fn set_endurance(
  caller: SignedIn<Text>,
  request: Request,
  bridge: Str,
  cable: Str,
  new: endurance.Table,
) -> Response {
  database.write(request, caller, (state, tx) => {
    found = access.engineer_for(state, tx, bridge).cable(state, cable)
    changed = Cable { ..found.settings, endurance: new }
    state.cables.put((bridge, cable), Private(bridge, changed))
    http.json_of(200, reply_for(cable, changed))
  })
}
