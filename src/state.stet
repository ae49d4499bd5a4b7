// The stored data, and the rules that every change to it has to pass. Each file in state/ has the
// rows of one or two tables, and for each table a function with all of its rules.
part state/people, state/cables, state/stages, state/changes, state/batches, state/blocks
part state/exclusions, proofs/state

import json { Json }
import server/private_rows { Private }
import server/saved_state { Tx }
import server/store
import ./archive { Archive, BatchKey }
import ./batch { Batch }
import ./endurance
import ./outline { Outline }
import ./schedule { Schedule, Stage }
import ./span { Span }
import ./stretch { Stretch }

// Every key begins with a bridge's id, which is also the owner of a `Private` row.
pub type State {
  pub bridges: store.Table<Text, Private<Bridge>> = store.Table(),
  pub schedules: store.Table<Text, Private<Schedule>> = store.Table(),

  // By bridge and member.
  pub roles: store.Table<(Text, Text), Role, store.InMemory, RoleIndexes> = store.Table(),

  // By bridge and name.
  pub cables: store.Table<(Text, Text), Private<Cable>> = store.Table(),

  // The id of each gauge's API key, by bridge and cable.
  pub gauge_keys: store.Table<(Text, Text), Text> = store.Table(),

  // By bridge, cable and number.
  pub batches: store.Table<(Text, Text, Int), Private<Batch>, store.OnDisk> = store.Table(),

  // Blocks of batches, by bridge, cable, block size and the first batch's number.
  pub summaries: store.Table<(Text, Text, Int, Int), Private<Stretch>, store.OnDisk> =
    store.Table(),

  // The same blocks, by the same keys. summaries.stet says why these are rows of their own.
  pub outlines: store.Table<(Text, Text, Int, Int), Private<Outline>, store.OnDisk> = store.Table(),

  // By bridge, cable and id. Each cable's ids are 1, 2, 3 and so on.
  pub withdrawals: store.Table<(Text, Text, Int), Private<Withdrawal>, store.OnDisk> =
    store.Table(),

  // These are numbered in the same way, and a lift has the key of its exclusion.
  pub exclusions: store.Table<(Text, Text, Int), Private<Exclusion>, store.OnDisk> = store.Table(),
  pub lifts: store.Table<(Text, Text, Int), Private<Note>, store.OnDisk> = store.Table(),

  // By bridge and id. Each bridge's ids are 1, 2, 3 and so on.
  pub changes: store.Table<(Text, Int), Private<Change>, store.OnDisk> = store.Table(),
}

pub State is store.Tables

pub const database = saved_state.Database<State>.new()

pub State is saved_state.Stored {
  keeps_members = true

  fn rules(before: State, after: State, edit tx: Tx) {
    // A new table won't compile until it's listed here. Give it a function below too.
    State {
      bridges: _,
      roles: _,
      cables: _,
      gauge_keys: _,
      schedules: _,
      changes: _,
      batches: _,
      withdrawals: _,
      summaries: _,
      outlines: _,
      exclusions: _,
      lifts: _,
    } = after

    protect_bridges(before, after, edit tx)
    protect_roles(before, after, edit tx)
    protect_cables(before, after, edit tx)
    protect_gauge_keys(before, after, edit tx)
    protect_schedules(before, after, edit tx)
    protect_changes(before, after, edit tx)
    protect_batches(before, after, edit tx)
    protect_withdrawals(before, after, edit tx)
    protect_summaries(before, after, edit tx)
    protect_outlines(before, after, edit tx)
    protect_exclusions(before, after, edit tx)
    protect_lifts(before, after, edit tx)

    if not tx.skips_proof {
      proved require if before.is_valid() { after.is_valid() }
    }
  }
}

// Whether a change to the record `id` only adds it, with the next id after the `count` that there
// were. `was` is that record before the change. Records that all pass this never change or go.
fn is_appended<T>(was: Private<T>?, id: Int, count: Int) -> Bool { was is none and id == count + 1 }
