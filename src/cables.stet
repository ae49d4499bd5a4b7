// The routes for a bridge's cables and their endurance tables.
import error
import json { Json }
import server/api_keys
import server/http { Created, Reply, Request, Response, SignedIn }
import server/private_rows { Private }
import server/saved_state { Tx }
import server/verbs { Verbs }
import ./access { OpenCable }
import ./changes
import ./endurance
import ./gauges
import ./history
import ./name { Name }
import ./state { Cable, database, GapMs, State }

const max_cables = 1000

pub fn add_routes(edit router: http.Router<Text>) {
  router.write("POST /bridges/:bridge/cables", create)
  router.read("GET /bridges/:bridge/cables", list)
  router.read("GET /bridges/:bridge/cables/:cable", show)
  router.write("DELETE /bridges/:bridge/cables/:cable", delete)
  router.write("PUT /bridges/:bridge/cables/:cable/endurance", set_endurance)
}

data NewCable is Json { name: Name, max_gap_ms: GapMs, endurance: endurance.Table }
data CableReply { name: Text, max_gap_ms: Int, endurance: endurance.Table, last_batch: Int? }
CableReply is Json { writes_null = true }
data CableList is Json { cables: List<Text> }

fn reply_for(state: State, cable: OpenCable) -> CableReply {
  CableReply {
    name: cable.name,
    max_gap_ms: cable.settings.max_gap_ms,
    endurance: cable.settings.endurance,
    last_batch: history.last_number(state, cable),
  }
}

fn create(caller: SignedIn<Text>, request: Request, bridge: Str, new: NewCable) -> Response {
  database.write(request, caller, (state, tx) => {
    engineer = access.engineer_for(state, tx, bridge)
    if state.cables.has((bridge, new.name)) {
      fail error.conflict("the bridge has a cable with that name", code: "name_taken")
    }

    if state.cables.count_under(bridge) >= max_cables {
      fail error.conflict("a bridge has at most {max_cables} cables", code: "too_many_cables")
    }

    cable = Cable { max_gap_ms: new.max_gap_ms, endurance: new.endurance }
    state.cables.insert((bridge, new.name), Private(bridge, cable))
    Created(reply_for(state, engineer.cable(state, new.name))).respond()
  })
}

fn list(caller: SignedIn<Text>, request: Request, bridge: Str) -> CableList {
  database.read(request, state => {
    viewer = access.viewer_for(state, caller, bridge)
    CableList { cables: state.cables.all().under(viewer.bridge()).keys().map(key => key.1) }
  })
}

fn show(caller: SignedIn<Text>, request: Request, bridge: Str, cable: Str) -> CableReply {
  database.read(request, state => {
    reply_for(state, access.viewer_for(state, caller, bridge).cable(state, cable))
  })
}

fn delete(caller: SignedIn<Text>, request: Request, bridge: Str, cable: Str) -> Response {
  database.write(request, caller, (state, tx) => {
    remove(edit state, edit tx, bridge, cable)
    http.empty(204)
  })
}

fn remove(edit state: State, edit tx: Tx, bridge: Str, name: Str) {
  spec was_bare = (old state).is_bare(bridge, name)
  spec may_remove =
    (old state).is_engineer(old tx, bridge) and (old state).cables.has((bridge, name))

  // No reading or record is ever lost with its cable.
  claim if succeeds { may_remove and was_bare }

  // An engineer can remove any other cable, unless the library fails to revoke its key.
  claim if may_remove and was_bare { succeeds or api_keys.revoke failed _ }
  claim if fails { identical(state, old state) }

  // The cable and its key are gone, and nothing else has changed.
  claim if succeeds {
    not state.cables.has((bridge, name)) and not state.gauge_keys.has((bridge, name))
  }

  claim identical(state, State { ..old state, cables: state.cables, gauge_keys: state.gauge_keys })
  claim state.cables.differs_only_at(old state.cables, (bridge, name))
  claim state.gauge_keys.differs_only_at(old state.gauge_keys, (bridge, name))
  claim if (old state).is_valid() { state.is_valid() }

  _ = access.engineer_for(state, tx, bridge).cable(state, name)
  if state.has_history(bridge, name) {
    fail error.conflict(
      "a cable that has a batch, a withdrawal or an exclusion can't be removed",
      code: "cable_has_history",
    )
  }

  // With no batches, it has no summaries that would outlast its `max_gap_ms`.
  prove every block_size: Int, first: Int {
    if state.has_true_summaries() { state.summary(bridge, name, block_size, first) is none }
  }

  gauges.revoke_key(edit state, edit tx, bridge, name)
  state.cables.remove((bridge, name))
}

fn set_endurance(
  caller: SignedIn<Text>,
  request: Request,
  bridge: Str,
  cable: Str,
  new: endurance.Table,
) -> Response {
  database.write(request, caller, (state, tx) => {
    engineer = access.engineer_for(state, tx, bridge)
    replace_table(edit state, tx, engineer.cable(state, cable), new)
    http.json_of(200, reply_for(state, engineer.cable(state, cable)))
  })
}

fn replace_table(edit state: State, tx: Tx, cable: OpenCable, new: endurance.Table) {
  proved require cable.is_from(state)
  claim if (old state).is_valid() { state.is_valid() }

  was = cable.settings.endurance
  if new == was { return }
  changes.record(edit state, tx, cable.bridge(), cable.name, :endurance(was, new))
  changed = Cable { ..cable.settings, endurance: new }
  state.cables.put(cable.key(), Private(cable.bridge(), changed))
  prove every bridge: Text, name: Text {
    state.max_gap_of(bridge, name) == (old state).max_gap_of(bridge, name)
  }
}
