// Who may do what. Handlers look inside rows only through these functions.
import error
import server/http
import server/members { Member }
import server/private_rows { Private, Reader }
import server/saved_state { Tx }
import ./archive { Archive }
import ./schedule { Schedule }
import ./state { admin_role, Cable, Role, State }

pub fn is_admin(member: Member) -> Bool { member.role >= admin_role }

// The ids of the bridges that the caller works on.
pub fn bridges_of(state: State, caller: http.SignedIn<Text>) -> List<Text> {
  if caller.role >= admin_role { return state.bridges.all().keys() }
  state.roles.all_with_key(it => it.member, caller.id).keys().map(key => key.0)
}

// Someone who may read one bridge's rows.
pub check Viewer { reader: Reader, pub readonly role: Role }

// To anyone else, the bridge doesn't exist.
pub fn viewer_for(state: State, caller: http.SignedIn<Text>, bridge: Str) -> Viewer {
  claim if succeeds {
    result.reader.owner == bridge and state.role_of(caller.id, caller.role, bridge) is not none
  }

  role = error.found(state.role_of(caller.id, caller.role, bridge))
  Viewer { reader: private_rows.read_as(bridge), role }
}

// Begins each change that a person makes to a bridge.
pub fn engineer_for(state: State, tx: Tx, bridge: Str) -> Viewer {
  claim if succeeds {
    result.reader.owner == bridge and state.is_engineer(tx, bridge)
  }

  role = error.found(state.role_of(tx.user_id, tx.role, bridge))
  if role is not :engineer {
    fail error.forbidden("only an engineer may", code: "not_engineer")
  }

  Viewer { reader: private_rows.read_as(bridge), role }
}

pub fn Viewer.bridge(self) -> Str { @reader.owner }

pub fn Viewer.open<T>(self, stored: Private<T>) -> read T { open_with(@reader, stored) }

pub fn Viewer.schedule(self, state: State) -> Schedule {
  if state.schedules.get(@bridge()) is some(stored) { @open(stored) } else { Schedule() }
}

// One cable, for someone who may read its rows.
pub check OpenCable { reader: Reader, pub readonly name: Text, pub readonly settings: Cable }

pub fn Viewer.cable(self, state: State, name: Str) -> OpenCable {
  claim if succeeds {
    result.reader.owner == @reader.owner and result.name == name and result.is_from(state)
  }

  stored = error.found(state.cables.get((@bridge(), name)))
  OpenCable { reader: @reader, name, settings: @open(stored) }
}

// A gauge reaches only the cable that its key was made for.
pub fn gauged_cable(state: State, tx: Tx, bridge: Str, name: Str) -> OpenCable {
  claim if succeeds {
    result.reader.owner == bridge and result.name == name and state.is_gauge(tx, bridge, name)
  }

  claim if succeeds { result.is_from(state) }

  if not state.is_gauge(tx, bridge, name) { fail error.not_found() }
  reader = private_rows.read_as(bridge)
  stored = state.cables.get((bridge, name)) else panic("a key goes when its cable does")
  OpenCable { reader, name, settings: open_with(reader, stored) }
}

// This is for the server's own work as it starts. A claim in main.stet keeps routes from using it.
pub fn cable_to_upgrade(state: State, bridge: Str, name: Str) -> OpenCable {
  claim result.reader.owner == bridge and result.name == name and result.is_from(state)

  reader = private_rows.read_as(bridge)
  stored = state.cables.get((bridge, name)) else panic("no cable is removed during an upgrade")
  OpenCable { reader, name, settings: open_with(reader, stored) }
}

pub fn OpenCable.bridge(self) -> Str { @reader.owner }

pub fn OpenCable.key(self) -> (Text, Text) { (@bridge(), @name) }

pub fn OpenCable.batch_key(self, number: Int) -> (Text, Text, Int) { (@bridge(), @name, number) }

pub fn OpenCable.block_key(self, block_size: Int, first: Int) -> (Text, Text, Int, Int) {
  (@bridge(), @name, block_size, first)
}

pub fn OpenCable.record_key(self, id: Int) -> (Text, Text, Int) { (@bridge(), @name, id) }

pub fn OpenCable.open<T>(self, stored: Private<T>) -> read T { open_with(@reader, stored) }

pub spec fn OpenCable.archive(self, state: State) -> Archive { state.archive(@reader.owner, @name) }

pub spec fn OpenCable.is_from(self, state: State) -> Bool {
  state.max_gap_of(@reader.owner, @name) == @settings.max_gap()
}

fn open_with<T>(reader: Reader, stored: Private<T>) -> read T {
  stored.read(reader) else panic("a row under a bridge's key belongs to that bridge")
}
