// The tables `cables` and `gauge_keys`.
part of state

pub type GapMs = Int where 1 <= it <= 86_400_000

// The time between two readings counts as monitored if it's no more than `max_gap_ms`.
pub data Cable { max_gap_ms: GapMs, endurance: endurance.Table }

pub fn Cable.max_gap(self) -> Duration {
  // The claims on reports call this too, so they wouldn't notice a wrong unit.
  claim result.micros() == 1000 * @max_gap_ms

  Duration.from_ms(@max_gap_ms)
}

pub fn State.is_gauge(self, tx: Tx, bridge: Str, cable: Str) -> Bool {
  @gauge_keys.get((bridge, cable)) is some(id) and tx.user_id == "key:{id}"
}

// Whether the cable has a batch or a record, which the bridge's people must always be able to read.
pub fn State.has_history(self, bridge: Str, cable: Str) -> Bool {
  // A rule and a route both call this, so neither would notice if it overlooked a row.
  claim result == not @is_bare(bridge, cable)

  @batches.count_under((bridge, cable)) > 0
    or @withdrawal_count(bridge, cable) > 0
    or @exclusion_count(bridge, cable) > 0
}

fn protect_cables(before: State, after: State, edit tx: Tx) {
  by_engineer =
    after.cables.all_changes(before.cables, ((bridge, _), _, _) => before.is_engineer(tx, bridge))
  kept_by_engineer = tx.keeps_rule("only its engineers change a bridge's cables", by_engineer)
  proved require kept_by_engineer

  // Saved summaries were made with the cable's `max_gap_ms`.
  max_gap_stays = after.cables.all_changes(
    before.cables,
    ((bridge, _), was, now) => keeps_max_gap(bridge, was, now),
  )
  kept_max_gap_stays = tx.keeps_rule("a cable keeps its max_gap_ms", max_gap_stays)
  proved require kept_max_gap_stays

  table_is_recorded = after.cables.all_changes(before.cables, ((bridge, cable), was, now) => {
    accounts_for_table(after.change_since(before, bridge), bridge, cable, was, now)
  })

  kept_table_is_recorded =
    tx.keeps_rule("a replaced table leaves a record of both", table_is_recorded)
  proved require kept_table_is_recorded

  // No key or exclusion is added while it's gone either, so a cable that takes its name inherits
  // nothing.
  removal_leaves_nothing = after.cables.all_changes(before.cables, ((bridge, cable), _, now) => {
    now is not none
      or not (after.has_history(bridge, cable) or after.gauge_keys.has((bridge, cable)))
  })

  kept_removal_leaves_nothing =
    tx.keeps_rule("a removed cable leaves no batch, record or key behind", removal_leaves_nothing)
  proved require kept_removal_leaves_nothing
}

fn protect_gauge_keys(before: State, after: State, edit tx: Tx) {
  by_engineer = after.gauge_keys.all_changes(
    before.gauge_keys,
    ((bridge, _), _, _) => before.is_engineer(tx, bridge),
  )
  kept_by_engineer = tx.keeps_rule("only its engineers change a bridge's gauge keys", by_engineer)
  proved require kept_by_engineer

  key_has_cable = after.gauge_keys.all_changes(
    before.gauge_keys,
    (key, _, now) => now is none or after.cables.has(key),
  )
  kept_key_has_cable = tx.keeps_rule("a key is of a cable that exists", key_has_cable)
  proved require kept_key_has_cable
}

fn keeps_max_gap(bridge: Str, was: Private<Cable>?, now: Private<Cable>?) -> Bool {
  reader = private_rows.read_as(bridge)
  earlier = was else return true
  later = now else return true
  later.read(reader)?.max_gap_ms == earlier.read(reader)?.max_gap_ms
}

// Whether the cable's table wasn't replaced, or the bridge's people can read both in this record.
fn accounts_for_table(
  record: Private<Change>?,
  bridge: Str,
  cable: Str,
  was: Private<Cable>?,
  now: Private<Cable>?,
) -> Bool {
  reader = private_rows.read_as(bridge)
  earlier = (was else return true).read(reader) else return false
  later = (now else return true).read(reader) else return false
  if earlier.endurance == later.endurance { return true }
  change = (record else return false).read(reader) else return false
  change.name == cable and change.versions == :endurance(earlier.endurance, later.endurance)
}
