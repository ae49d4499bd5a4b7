// The table `changes`. The rules on `cables` and `schedules` say when it has to get a record.
part of state

// A cable's table or a stage, before and after a change.
pub type Versions =
  | endurance(before: endurance.Table, after: endurance.Table)
  | stage(before: Stage?, after: Stage?)

// The record of a change to the cable or the stage that has this name.
pub data Change { name: Text, versions: Versions, by: Text, at: Moment }

pub fn State.change_count(self, bridge: Str) -> Int { @changes.count_under(bridge) }

// The record that the bridge has gained since the state was `before`, if it has gained one.
fn State.change_since(self, before: State, bridge: Str) -> Private<Change>? {
  @changes.get((bridge, before.change_count(bridge) + 1))
}

fn protect_changes(before: State, after: State, edit tx: Tx) {
  by_engineer =
    after.changes.all_changes(before.changes, ((bridge, _), _, _) => before.is_engineer(tx, bridge))
  kept_by_engineer = tx.keeps_rule("only its engineers record a change to a bridge", by_engineer)
  proved require kept_by_engineer

  change_is_appended = after.changes.all_changes(before.changes, ((bridge, id), was, _) => {
    is_appended(was, id, before.change_count(bridge))
  })

  kept_change_is_appended =
    tx.keeps_rule("a change's record has the next id, and never changes", change_is_appended)
  proved require kept_change_is_appended
}
