// Records each change to a table or a stage, and shows the records to the bridge's people.
import json { Json, RawJson }
import server/http { Request, SignedIn }
import server/private_rows { Private }
import server/saved_state { Tx }
import server/verbs { Verbs }
import ./access
import ./schedule { Stage }
import ./shapes { StageJson }
import ./state { author_of, Change, database, State, Versions }

const page_size = 100

pub fn add_routes(edit router: http.Router<Text>) {
  router.read("GET /bridges/:bridge/changes", list)
}

pub fn record(edit state: State, tx: Tx, bridge: Str, name: Str, versions: Versions) {
  change = Change { name, versions, by: author_of(tx), at: tx.now }
  state.changes.insert((bridge, state.change_count(bridge) + 1), Private(bridge, change))
}

type After = Int where 0 <= it
data Wanted is http.Query { after: After = 0 }

type Kind = endurance | stage

data RecordReply {
  id: Int,
  kind: Kind,
  name: Text,
  before: RawJson,
  after: RawJson,
  by: Text,
  at: Moment,
}

RecordReply is Json { writes_null = true }
data Page { changes: List<RecordReply>, next: Int? }
Page is Json { writes_null = true }

fn list(caller: SignedIn<Text>, request: Request, bridge: Str, wanted: Wanted) -> Page {
  database.read(request, state => {
    viewer = access.viewer_for(state, caller, bridge)
    rows =
      state.changes.all().under(bridge).after((bridge, wanted.after)).limit(page_size + 1).to_list()
    changes =
      rows.first_items(page_size).map((((_, id), stored)) => reply_for(id, viewer.open(stored)))
    Page { next: if rows.size > page_size { changes.last()?.id } else { none }, changes }
  })
}

fn reply_for(id: Int, change: Change) -> RecordReply {
  (kind, before, after) = match change.versions {
    :endurance(was, now) => (Kind.endurance, json.encode_raw(was), json.encode_raw(now))
    :stage(was, now) => (Kind.stage, stage_json(was), stage_json(now))
  }

  RecordReply { id, kind, name: change.name, before, after, by: change.by, at: change.at }
}

fn stage_json(stage: Stage?) -> RawJson { json.encode_raw(stage.map(StageJson.new)) }
