// The tables `exclusions` and `lifts`.
part of state

// The record of a span whose readings aren't counted, unless it has been lifted.
pub data Exclusion { span: Span, note: Note }

pub fn State.exclusion_count(self, bridge: Str, cable: Str) -> Int {
  @exclusions.count_under((bridge, cable))
}

fn protect_exclusions(before: State, after: State, edit tx: Tx) {
  by_engineer = after.exclusions.all_changes(
    before.exclusions,
    ((bridge, _, _), _, _) => before.is_engineer(tx, bridge),
  )
  kept_by_engineer = tx.keeps_rule("only its engineers exclude a bridge's readings", by_engineer)
  proved require kept_by_engineer

  exclusion_is_appended = after.exclusions.all_changes(
    before.exclusions,
    ((bridge, cable, id), was, _) => {
      is_appended(was, id, before.exclusion_count(bridge, cable))
    },
  )

  kept_exclusion_is_appended =
    tx.keeps_rule("an exclusion has the next id, and never changes", exclusion_is_appended)
  proved require kept_exclusion_is_appended

  exclusion_has_cable = after.exclusions.all_changes(
    before.exclusions,
    ((bridge, cable, _), _, _) => after.cables.has((bridge, cable)),
  )
  kept_exclusion_has_cable =
    tx.keeps_rule("an exclusion is of a cable that exists", exclusion_has_cable)
  proved require kept_exclusion_has_cable
}

fn protect_lifts(before: State, after: State, edit tx: Tx) {
  by_engineer =
    after.lifts.all_changes(before.lifts, ((bridge, _, _), _, _) => before.is_engineer(tx, bridge))
  kept_by_engineer = tx.keeps_rule("only its engineers lift a bridge's exclusions", by_engineer)
  proved require kept_by_engineer

  lifted_once = after.lifts.all_changes(
    before.lifts,
    (key, was, _) => was is none and after.exclusions.has(key),
  )
  kept_lifted_once = tx.keeps_rule("a lift is of an exclusion, and never changes", lifted_once)
  proved require kept_lifted_once
}
