// The tables `summaries` and `outlines`, which summaries.stet fills. That each row is true of its
// block is part of `State.is_valid`.
part of state

fn protect_summaries(before: State, after: State, edit tx: Tx) {
  by_gauge = after.summaries.all_changes(
    before.summaries,
    ((bridge, cable, _, _), _, _) => before.is_gauge(tx, bridge, cable),
  )
  kept_by_gauge = tx.keeps_rule("only its gauge adds to a cable's summaries", by_gauge)
  proved require kept_by_gauge

  summary_is_final = after.summaries.all_old_rows(before.summaries, _ => false)
  kept_summary_is_final = tx.keeps_rule("a summary is never changed or removed", summary_is_final)
  proved require kept_summary_is_final
}

fn protect_outlines(before: State, after: State, edit tx: Tx) {
  outline_is_beside_summary = after.outlines.all_changes(
    before.outlines,
    (key, was, _) => was is none and after.summaries.has(key),
  )
  kept_outline_is_beside_summary = tx.keeps_rule(
    "an outline is of a summarized block, and never changes",
    outline_is_beside_summary,
  )
  proved require kept_outline_is_beside_summary
}
