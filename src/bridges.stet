// The routes for bridges, and for the people who work on each.
import error
import json { Json }
import server/http { Created, Reply, Request, Response, SignedIn, Staff }
import server/members { Member }
import server/private_rows { Private }
import server/saved_state { Tx }
import server/verbs { Verbs }
import ./access
import ./state { Bridge, database, Role, State, Title }

pub fn add_routes(edit router: http.Router<Text>) {
  router.write("POST /bridges", create)
  router.read("GET /bridges", list)
  router.read("GET /bridges/:bridge/people", list_people)
  router.write("PUT /bridges/:bridge/people/:name", set_role)
  router.write("DELETE /bridges/:bridge/people/:name", remove_person)
}

data NewBridge is Json { name: Title }
data BridgeReply is Json { id: Text, name: Text, role: Role }
data BridgeList is Json { bridges: List<BridgeReply> }

// Anyone may sign up, so leaving this to an admin is what keeps strangers from storing data.
fn create(caller: Staff<Text>, request: Request, new: NewBridge) -> Response {
  database.write(request, caller, (state, tx) => {
    id = tx.new_id()
    state.bridges.insert(id, Private(id, Bridge { name: new.name }))
    Created(BridgeReply { id, name: new.name, role: :engineer }).respond()
  })
}

fn list(caller: SignedIn<Text>, request: Request) -> BridgeList {
  database.read(request, state => {
    bridges = access.bridges_of(state, caller).map(id => {
      viewer = access.viewer_for(state, caller, id)
      stored = state.bridges.get(id) else panic("a viewer's bridge exists")
      BridgeReply { id, name: viewer.open(stored).name, role: viewer.role }
    })

    BridgeList { bridges }
  })
}

data NewRole is Json { role: Role }
data GivenRole is Json { name: Text, role: Role }
data Person is Json { name: Text, role: Role, admin: Bool }
data People is Json { people: List<Person> }

// This asks `role_of` about every account, so the list can't disagree with what they may do.
fn list_people(caller: SignedIn<Text>, request: Request, bridge: Str) -> People {
  accounts = database.members()
  database.read(request, state => {
    _ = access.viewer_for(state, caller, bridge)
    people = accounts.list().items.filter_map(member => {
      role = try state.role_of(member.id, member.role, bridge)
      some(Person { name: member.name, role, admin: access.is_admin(member) })
    })

    People { people: people.sorted_by(person => person.name) }
  })
}

// Finds the account whose role an engineer is changing.
fn person_to_change(state: State, tx: Tx, bridge: Str, name: Str) -> Member {
  _ = access.engineer_for(state, tx, bridge)
  member = error.found(tx.members.by_name(name))
  if access.is_admin(member) {
    fail error.conflict("an admin is an engineer on every bridge", code: "is_admin")
  }

  member
}

fn set_role(
  caller: SignedIn<Text>,
  request: Request,
  bridge: Str,
  name: Str,
  new: NewRole,
) -> Response {
  database.write(request, caller, (state, tx) => {
    member = person_to_change(state, tx, bridge, name)
    state.roles.put((bridge, member.id), new.role)
    http.json_of(200, GivenRole { name: member.name, role: new.role })
  })
}

fn remove_person(caller: SignedIn<Text>, request: Request, bridge: Str, name: Str) -> Response {
  database.write(request, caller, (state, tx) => {
    member = person_to_change(state, tx, bridge, name)
    if not state.roles.has((bridge, member.id)) { fail error.not_found() }
    state.roles.remove((bridge, member.id))
    tx.withhold_stored_responses(member.id)
    http.empty(204)
  })
}
