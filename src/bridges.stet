// The routes for bridges.
import json { Json }
import server/http { Created, Reply, Request, Response, Staff }
import server/private_rows { Private }
import server/verbs { Verbs }
import ./state { Bridge, database, Title }

pub fn add_routes(edit router: http.Router<Text>) { router.write("POST /bridges", create) }

data NewBridge is Json { name: Title }
data BridgeReply is Json { id: Text, name: Text }

// Anyone may sign up, so leaving this to an admin is what keeps strangers from storing data.
fn create(caller: Staff<Text>, request: Request, new: NewBridge) -> Response {
  database.write(request, caller, (state, tx) => {
    id = tx.new_id()
    state.bridges.insert(id, Private(id, Bridge { name: new.name }))
    Created(BridgeReply { id, name: new.name }).respond()
  })
}
