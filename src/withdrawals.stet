// The routes that withdraw a stray batch, and show its record to the bridge's people.
import error
import format
import json { Json }
import server/http { Request, Response, SignedIn }
import server/verbs { Verbs }
import ./access { OpenCable }
import ./history
import ./shapes { NoteJson, ReadingJson }
import ./state { database, Note, Reason, State }

pub fn add_routes(edit router: http.Router<Text>) {
  router.write("POST /bridges/:bridge/cables/:cable/withdrawals", create)
  router.read("GET /bridges/:bridge/cables/:cable/withdrawals/:id", show)
}

// A number that no batch could have gets 404, like any other that isn't saved.
data NewWithdrawal is Json { batch: Int, reason: Reason }
data RecordReply is Json { id: Int, batch: Int, note: format.Flat<NoteJson> }
data WholeRecord is Json { record: format.Flat<RecordReply>, readings: List<ReadingJson> }

fn reply_for(id: Int, number: Int, note: Note) -> RecordReply {
  RecordReply { id, batch: number, note: format.Flat(NoteJson(note)) }
}

fn create(
  caller: SignedIn<Text>,
  request: Request,
  bridge: Str,
  cable: Str,
  new: NewWithdrawal,
) -> Response {
  database.write(request, caller, (state, tx) => {
    opened = access.engineer_for(state, tx, bridge).cable(state, cable)
    note = Note(tx, new.reason)
    id = history.withdraw(edit state, opened, new.batch, note) catch refusal {
      fail error_for(refusal)
    }

    http.json_of(201, reply_for(id, new.batch, note))
  })
}

fn error_for(refusal: history.WithdrawalRefusal) -> error.Error {
  match refusal {
    :not_saved => error.not_found()
    :not_stray => error.conflict(
      "only the highest batch can be withdrawn, and only if the one just below it is missing",
      code: "not_stray",
    )
  }
}

fn show(caller: SignedIn<Text>, request: Request, bridge: Str, cable: Str, id: Int) -> WholeRecord {
  database.read(request, state => {
    whole_record(state, access.viewer_for(state, caller, bridge).cable(state, cable), id)
  })
}

fn whole_record(state: State, cable: OpenCable, id: Int) -> WholeRecord {
  // Any record that's saved is shown, with all of its readings.
  claim if state.withdrawal(cable.bridge(), cable.name, id) is some(saved) {
    succeeds
      and result.record.value.batch == saved.number
      and result.readings.size == saved.batch.readings.size
      and every at, reading in saved.batch.readings {
        result.readings[at].at == reading.at and result.readings[at].kn.units == reading.load
      }
  }

  stored = error.found(state.withdrawals.get(cable.record_key(id)))
  kept = cable.open(stored)
  WholeRecord {
    record: format.Flat(reply_for(id, kept.number, kept.note)),
    readings: kept.batch.readings.map(ReadingJson.new),
  }
}
