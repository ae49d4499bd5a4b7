// The table `schedules`. The type `Schedule` keeps a bridge's stages from overlapping.
part of state

fn protect_schedules(before: State, after: State, edit tx: Tx) {
  by_engineer =
    after.schedules.all_changes(before.schedules, (bridge, _, _) => before.is_engineer(tx, bridge))
  kept_by_engineer = tx.keeps_rule("only its engineers change a bridge's stages", by_engineer)
  proved require kept_by_engineer

  stage_is_recorded = after.schedules.all_changes(before.schedules, (bridge, was, now) => {
    accounts_for_stages(after.change_since(before, bridge), bridge, was, now)
  })

  kept_stage_is_recorded =
    tx.keeps_rule("a changed stage leaves a record of both", stage_is_recorded)
  proved require kept_stage_is_recorded
}

// Whether just one stage has changed, and the bridge's people can read how in this record.
fn accounts_for_stages(
  record: Private<Change>?,
  bridge: Str,
  was: Private<Schedule>?,
  now: Private<Schedule>?,
) -> Bool {
  reader = private_rows.read_as(bridge)
  empty = Private(bridge, Schedule())
  earlier = (was else empty).read(reader) else return false
  later = (now else empty).read(reader) else return false
  change = (record else return false).read(reader) else return false
  change.versions == :stage(earlier.find(change.name), later.find(change.name))
    and earlier.all_but(change.name) == later.all_but(change.name)
}
