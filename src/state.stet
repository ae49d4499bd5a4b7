// The stored data, and the rules that every change to it has to pass.
import server/private_rows { Private }
import server/saved_state { Tx }
import server/store

pub const admin_role = 1

pub type Title = Text where 1 <= it.char_count() <= 200
pub data Bridge { name: Title }

// A `Private` row's owner is its bridge's id.
pub type State { pub bridges: store.Table<Text, Private<Bridge>> = store.Table() }

pub State is store.Tables

pub const database = saved_state.Database<State>.new()

pub State is saved_state.Stored {
  keeps_members = true

  fn rules(before: State, after: State, edit tx: Tx) {
    // A new table won't compile until it's listed here.
    State { bridges } = after

    by_admin = bridges.all_changes(before.bridges, (_, _, _) => tx.role >= admin_role)
    tx.guard_rule("only an admin adds a bridge", by_admin)
  }
}
