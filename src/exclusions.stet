// The routes that exclude a span of a cable's readings, lift that again, and show the records.
import error
import format
import json { Json }
import server/http { Request, Response, SignedIn }
import server/private_rows { Private }
import server/verbs { Verbs }
import ./access { OpenCable }
import ./shapes { NoteJson }
import ./span { Span }
import ./state { database, Exclusion, Note, Reason, State }
import ./timeline { is_covered }

const max_exclusions = 500

pub fn add_routes(edit router: http.Router<Text>) {
  router.write("POST /bridges/:bridge/cables/:cable/exclusions", create)
  router.write("POST /bridges/:bridge/cables/:cable/exclusions/:id/lift", create_lift)
  router.read("GET /bridges/:bridge/cables/:cable/exclusions", list)
}

data NewExclusion is Json { from: Moment, until: Moment, reason: Reason }
data NewLift is Json { reason: Reason }

data RecordReply {
  id: Int,
  from: Moment,
  until: Moment,
  note: format.Flat<NoteJson>,
  lifted: NoteJson?,
}

RecordReply is Json { writes_null = true }
data RecordList is Json { exclusions: List<RecordReply> }

fn reply_for(state: State, cable: OpenCable, id: Int) -> RecordReply {
  claim result.id == id
  claim state.exclusion(cable.bridge(), cable.name, id) is some(saved)
    and result.from == saved.span.from
    and result.until == saved.span.until
    and is_shown_as(saved.note, result.note.value)
  claim is_shown_as(state.lift(cable.bridge(), cable.name, id), result.lifted)

  stored = state.exclusions.get(cable.record_key(id)) else panic("records are never removed")
  Exclusion { span, note } = cable.open(stored)
  lifted = state.lifts.get(cable.record_key(id)).map(lift => NoteJson(cable.open(lift)))
  RecordReply { id, from: span.from, until: span.until, note: format.Flat(NoteJson(note)), lifted }
}

spec fn is_shown_as(saved: Note?, shown: NoteJson?) -> Bool {
  saved?.reason == shown?.reason and saved?.by == shown?.by and saved?.at == shown?.at
}

fn list(caller: SignedIn<Text>, request: Request, bridge: Str, cable: Str) -> RecordList {
  database.read(request, state => {
    opened = access.viewer_for(state, caller, bridge).cable(state, cable)
    keys = state.exclusions.all().under(opened.key()).keys()
    RecordList { exclusions: keys.map(key => reply_for(state, opened, key.2)) }
  })
}

fn create(
  caller: SignedIn<Text>,
  request: Request,
  bridge: Str,
  cable: Str,
  new: NewExclusion,
) -> Response {
  database.write(request, caller, (state, tx) => {
    opened = access.engineer_for(state, tx, bridge).cable(state, cable)
    id = add(edit state, opened, new.from, new.until, Note(tx, new.reason)) catch refusal {
      fail error_for(refusal)
    }

    http.json_of(201, reply_for(state, opened, id))
  })
}

fn create_lift(
  caller: SignedIn<Text>,
  request: Request,
  bridge: Str,
  cable: Str,
  id: Int,
  new: NewLift,
) -> Response {
  database.write(request, caller, (state, tx) => {
    opened = access.engineer_for(state, tx, bridge).cable(state, cable)
    lift(edit state, opened, id, Note(tx, new.reason)) catch refusal { fail error_for(refusal) }
    http.json_of(200, reply_for(state, opened, id))
  })
}

type Refusal = ends_too_soon | in_future | overlaps | too_many | not_saved | already_lifted

fn error_for(refusal: Refusal) -> error.Error {
  match refusal {
    :ends_too_soon => error.bad_request("until can't be before from", code: "ends_too_soon")
    :in_future => error.bad_request("until can't be in the future", code: "future_until")
    :overlaps => error.conflict("the span overlaps another exclusion", code: "exclusions_overlap")
    :too_many => error.conflict(
      "a cable has at most {max_exclusions} exclusions, including lifted ones",
      code: "too_many_exclusions",
    )
    :not_saved => error.not_found()
    :already_lifted => error.conflict("the exclusion is already lifted", code: "already_lifted")
  }
}

// Returns the new record's id.
fn add(edit state: State, cable: OpenCable, from: Moment, until: Moment, note: Note) -> Int {
  spec bridge = cable.bridge()
  spec name = cable.name
  spec count = (old state).exclusions.count_in(:under(cable.key()))
  claim if until < from {
    fails :ends_too_soon
  } else if until > note.at {
    fails :in_future
  } else if any time: Moment {
    from <= time <= until and (old state).excludes(bridge, name, time)
  } {
    fails :overlaps
  } else if count >= 500 {
    fails :too_many
  } else {
    succeeds and result == count + 1
  }

  claim if fails { identical(state, old state) }

  // All that changes is that there's a new record.
  claim identical(state, State { ..old state, exclusions: state.exclusions })
  claim if succeeds {
    state.exclusions.differs_only_at(old state.exclusions, cable.record_key(result))
      and state.exclusion(bridge, name, result) is some(saved)
      and saved.span.from == from
      and saved.span.until == until
      and saved.note == note
  }

  if until < from { fail Refusal.ends_too_soon }
  if until > note.at { fail Refusal.in_future }
  span = Span { from, until }
  if in_force(state, cable).first_where(other => other.overlaps(span)) is some(other) {
    prove state.excludes(bridge, name, max(from, other.from))
    fail Refusal.overlaps
  }

  id = state.exclusion_count(cable.bridge(), cable.name) + 1
  if id > max_exclusions { fail Refusal.too_many }
  state.exclusions.insert(cable.record_key(id), Private(cable.bridge(), Exclusion { span, note }))
  id
}

fn lift(edit state: State, cable: OpenCable, id: Int, note: Note) {
  claim if (old state).exclusions.row(cable.record_key(id)) is none {
    fails :not_saved
  } else if (old state).lifts.row(cable.record_key(id)) is not none {
    fails :already_lifted
  } else {
    succeeds and state.lift(cable.bridge(), cable.name, id) == note
  }

  claim if fails { identical(state, old state) }
  claim identical(state, State { ..old state, lifts: state.lifts })
  claim state.lifts.differs_only_at(old state.lifts, cable.record_key(id))

  if not state.exclusions.has(cable.record_key(id)) { fail Refusal.not_saved }
  if state.lifts.has(cable.record_key(id)) { fail Refusal.already_lifted }
  state.lifts.insert(cable.record_key(id), Private(cable.bridge(), note))
}

// The spans of the cable's exclusions that haven't been lifted.
pub fn in_force(state: State, cable: OpenCable) -> List<Span> {
  claim every time: Moment {
    is_covered(result, time) == state.excludes(cable.bridge(), cable.name, time)
  }

  rows = state.exclusions.all().under(cable.key()).to_list()
  var spans = List<Span>()
  for at, (key, stored) in rows {
    invariant every time: Moment {
      if is_covered(spans, time) { state.excludes(cable.bridge(), cable.name, time) }
    }

    invariant every done in 0..at {
      state.lifts.row(rows[done].0) is not none
        or (state.exclusion(cable.bridge(), cable.name, rows[done].0.2) is some(saved)
          and spans.has(saved.span))
    }

    prove key.0 == cable.bridge() and key.1 == cable.name
    prove identical(state.exclusions.row((cable.bridge(), cable.name, key.2)), some(stored))
    if not state.lifts.has(key) { spans.push(cable.open(stored).span) }
  }

  spans
}
