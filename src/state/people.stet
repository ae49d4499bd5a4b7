// The tables `bridges` and `roles`, and the `Note` that says which engineer made a record.
part of state

pub const admin_role = 1

pub type Title = Text where 1 <= it.char_count() <= 200
pub data Bridge { name: Title }

pub type Role = engineer | contractor | owner
pub Role is Json

pub data RoleIndexes { member: store.Index<Text> }

pub RoleIndexes is store.Indexes<(Text, Text), Role> {
  fn add_keys(edit self, key: (Text, Text), _role: Role) { @member.add(key.1) }
}

pub type Reason = Text
  where not it.is_blank() and it.char_count() <= 500,
    "must have 1 to 500 characters, and can't be blank"

// Why something was withdrawn, excluded or lifted, the name of the engineer who did it, and when.
pub data Note { reason: Reason, by: Text, at: Moment }

pub fn Note.new(tx: Tx, reason: Reason) -> Note { Note { reason, by: author_of(tx), at: tx.now } }

pub fn author_of(tx: Tx) -> Text {
  engineer = tx.members.get(tx.user_id) else panic("accounts are never removed")
  engineer.name
}

// An admin is an engineer on every bridge, so that no bridge is ever left without one.
pub fn State.role_of(self, member: Str, server_role: Int, bridge: Str) -> Role? {
  if not @bridges.has(bridge) { return none }
  if server_role >= admin_role { :engineer } else { @roles.get((bridge, member)) }
}

pub fn State.is_engineer(self, tx: Tx, bridge: Str) -> Bool {
  @role_of(tx.user_id, tx.role, bridge) == :engineer
}

fn protect_bridges(before: State, after: State, edit tx: Tx) {
  by_admin = after.bridges.all_changes(before.bridges, (_, _, _) => tx.role >= admin_role)
  tx.guard_rule("only an admin adds a bridge", by_admin)
}

fn protect_roles(before: State, after: State, edit tx: Tx) {
  by_engineer =
    after.roles.all_changes(before.roles, ((bridge, _), _, _) => before.is_engineer(tx, bridge))
  kept_by_engineer = tx.keeps_rule("only its engineers change a bridge's people", by_engineer)
  proved require kept_by_engineer
}
