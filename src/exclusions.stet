// The routes that exclude a span of a cable's readings, lift that again, and show the records.
import error
import format
import json { Json }
import server/http { Request, Response, SignedIn }
import server/private_rows { Private }
import server/verbs { Verbs }
import ./access { OpenCable }
import ./span { Span }
import ./state { database, Exclusion, Note, Reason, State }

const max_exclusions = 500

pub fn add_routes(edit router: http.Router<Text>) {
  router.write("POST /bridges/:bridge/cables/:cable/exclusions", create)
  router.write("POST /bridges/:bridge/cables/:cable/exclusions/:id/lift", create_lift)
  router.read("GET /bridges/:bridge/cables/:cable/exclusions", list)
}

data NewExclusion is Json { from: Moment, until: Moment, reason: Reason }
data NewLift is Json { reason: Reason }
data NoteReply is Json { reason: Text, by: Text, at: Moment }

data RecordReply {
  id: Int,
  from: Moment,
  until: Moment,
  note: format.Flat<NoteReply>,
  lifted: NoteReply?,
}

RecordReply is Json { writes_null = true }
data RecordList is Json { exclusions: List<RecordReply> }

fn reply_for(state: State, cable: OpenCable, id: Int) -> RecordReply {
  stored = state.exclusions.get(cable.record_key(id)) else panic("records are never removed")
  Exclusion { span, note } = cable.open(stored)
  lifted = state.lifts.get(cable.record_key(id)).map(lift => note_reply(cable.open(lift)))
  RecordReply {
    id,
    from: span.from,
    until: span.until,
    note: format.Flat(note_reply(note)),
    lifted,
  }
}

fn note_reply(note: Note) -> NoteReply {
  NoteReply { reason: note.reason, by: note.by, at: note.at }
}

fn list(caller: SignedIn<Text>, request: Request, bridge: Str, cable: Str) -> RecordList {
  database.read(request, state => {
    opened = access.viewer_for(state, caller, bridge).cable(state, cable)
    keys = state.exclusions.all().under(opened.key()).keys()
    RecordList { exclusions: keys.map(key => reply_for(state, opened, key.2)) }
  })
}

fn create(
  caller: SignedIn<Text>,
  request: Request,
  bridge: Str,
  cable: Str,
  new: NewExclusion,
) -> Response {
  database.write(request, caller, (state, tx) => {
    opened = access.engineer_for(state, tx, bridge).cable(state, cable)
    id = add(edit state, opened, new.from, new.until, Note(tx, new.reason)) catch refusal {
      fail error_for(refusal)
    }

    http.json_of(201, reply_for(state, opened, id))
  })
}

fn create_lift(
  caller: SignedIn<Text>,
  request: Request,
  bridge: Str,
  cable: Str,
  id: Int,
  new: NewLift,
) -> Response {
  database.write(request, caller, (state, tx) => {
    opened = access.engineer_for(state, tx, bridge).cable(state, cable)
    lift(edit state, opened, id, Note(tx, new.reason)) catch refusal { fail error_for(refusal) }
    http.json_of(200, reply_for(state, opened, id))
  })
}

type Refusal = ends_too_soon | in_future | overlaps | too_many | not_saved | already_lifted

fn error_for(refusal: Refusal) -> error.Error {
  match refusal {
    :ends_too_soon => error.bad_request("until can't be before from", code: "ends_too_soon")
    :in_future => error.bad_request("until can't be in the future", code: "future_until")
    :overlaps => error.conflict("the span overlaps another exclusion", code: "exclusions_overlap")
    :too_many => error.conflict(
      "a cable has at most {max_exclusions} exclusions, including lifted ones",
      code: "too_many_exclusions",
    )
    :not_saved => error.not_found()
    :already_lifted => error.conflict("the exclusion is already lifted", code: "already_lifted")
  }
}

// Returns the new record's id.
fn add(edit state: State, cable: OpenCable, from: Moment, until: Moment, note: Note) -> Int {
  if until < from { fail Refusal.ends_too_soon }
  if until > note.at { fail Refusal.in_future }
  span = Span { from, until }
  if in_force(state, cable).any(other => other.overlaps(span)) { fail Refusal.overlaps }

  id = state.exclusion_count(cable.bridge(), cable.name) + 1
  if id > max_exclusions { fail Refusal.too_many }
  state.exclusions.insert(cable.record_key(id), Private(cable.bridge(), Exclusion { span, note }))
  id
}

fn lift(edit state: State, cable: OpenCable, id: Int, note: Note) {
  if not state.exclusions.has(cable.record_key(id)) { fail Refusal.not_saved }
  if state.lifts.has(cable.record_key(id)) { fail Refusal.already_lifted }
  state.lifts.insert(cable.record_key(id), Private(cable.bridge(), note))
}

// The spans of the cable's exclusions that haven't been lifted.
pub fn in_force(state: State, cable: OpenCable) -> List<Span> {
  var spans = List<Span>()
  for (key, stored) in state.exclusions.all().under(cable.key()).to_list() {
    if not state.lifts.has(key) { spans.push(cable.open(stored).span) }
  }

  spans
}
