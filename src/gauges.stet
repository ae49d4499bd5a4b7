// The routes that give a cable's gauge its key, and take its readings.
import error
import json { Json }
import server/account
import server/api_keys
import server/http { Request, Response, SignedIn }
import server/members
import server/rules
import server/saved_state { Tx }
import server/verbs { Verbs }
import ./access
import ./batch { Batch, BatchNumber, is_batch, max_readings }
import ./history
import ./shapes { ReadingJson }
import ./state { database, State }

// A reading from further in the future would make the gauge's next batches out of order.
const max_clock_lead = 5m

pub fn add_routes(edit router: http.Router<Text>) {
  router.write("DELETE /bridges/:bridge/cables/:cable/gauge-key", delete_key)
  router.with(members.slow, group => {
    group.write("POST /bridges/:bridge/cables/:cable/gauge-key", create_key)
  })

  router.with(http.Options { caller_kinds: ["team_key"], max_body: 2_000_000 }, group => {
    group.write("PUT /bridges/:bridge/cables/:cable/batches/:number", put_batch)
  })
}

data KeyReply is Json { id: Text }

// To server/api_keys, each cable is a team.
fn team_of(bridge: Str, cable: Str) -> Text { "{bridge}/{cable}" }

// A cable has one key at a time. It outlasts the session, so an old session needs the password.
fn create_key(caller: SignedIn<Text>, request: Request, bridge: Str, cable: Str) -> Response {
  password = account.password_if_sent(request)
  team = team_of(bridge, cable)
  api_keys.create(
    request,
    caller,
    password,
    "gauge",
    database,
    password_grace: 10m,
    rights: :team(team),
    (state, tx, key) => {
      revoke_key(edit state, edit tx, bridge, cable)
      state.gauge_keys.insert((bridge, cable), key.id)
      http.json_of(201, KeyReply { id: key.id })
    },
  )
}

fn delete_key(caller: SignedIn<Text>, request: Request, bridge: Str, cable: Str) -> Response {
  database.write(request, caller, (state, tx) => {
    revoke_key(edit state, edit tx, bridge, cable)
    http.empty(204)
  })
}

// Fails unless the change is by an engineer, and the cable exists.
pub fn revoke_key(edit state: State, edit tx: Tx, bridge: Str, cable: Str) {
  _ = access.engineer_for(state, tx, bridge).cable(state, cable)
  id = state.gauge_keys.get((bridge, cable)) else return
  api_keys.revoke(edit tx, :team(team_of(bridge, cable)), id)
  state.gauge_keys.remove((bridge, cable))
}

data SentBatch is Json { readings: List<ReadingJson> }
data Receipt is Json { number: Int, readings: Int }

fn SentBatch.checked(self, now: Moment) -> Batch {
  // What's saved is what was sent.
  claim if succeeds {
    result.readings.size == @readings.size and every at, sent in @readings {
      result.readings[at].at == sent.at and result.readings[at].load == sent.kn.units
    }
  }

  readings = @readings.map(sent => batch.Reading { at: sent.at, load: sent.kn.units })
  if not is_batch(readings) {
    fail error.bad_request(
      "a batch has 1 to {max_readings} readings, each later than the one before",
      code: "bad_readings",
    )
  }

  if readings.any(reading => reading.at > now + max_clock_lead) {
    fail error.bad_request("a reading is in the future", code: "future_reading")
  }

  Batch { readings }
}

fn put_batch(
  caller: SignedIn<Text>,
  request: Request,
  bridge: Str,
  cable: Str,
  number: BatchNumber,
  sent: SentBatch,
) -> Response {
  new = sent.checked(Clock.now())

  // The number already makes a repeat safe. A stored reply would go on acknowledging a batch that
  // has been withdrawn, without saving it again.
  sender = rules.caller(caller).ignore_idempotency_key()
  database.write(request, sender, (state, tx) => {
    gauged = access.gauged_cable(state, tx, bridge, cable)
    outcome = history.add(edit state, gauged, number, new) catch refusal { fail error_for(refusal) }
    status: u16 = if outcome is :saved { 201 } else { 200 }
    http.json_of(status, Receipt { number, readings: new.readings.size })
  })
}

fn error_for(refusal: history.Refusal) -> error.Error {
  match refusal {
    :number_reused =>
      error.conflict("that batch arrived with other readings", code: "number_reused")
    :out_of_order => error.conflict(
      "the readings have to come after those of lower numbers, and before those of higher ones",
      code: "out_of_order",
    )
  }
}
