# Notes

## Open questions about the spec
- **Which stage pays for a cycle that spans several?** Each pays for what its own readings added: a
  stage's wear is the cable's wear at the stage's end, less its wear at the stage's start. So later
  readings never move wear into or out of an earlier stage.
- **What does an unfinished cycle cost?** Each swing that isn't paired yet costs half a cycle, as in
  ASTM E1049. Leaving those out would hide the largest swings.
- **How is the table read between its rows?** A cycle is charged at the next size up, with no
  interpolation, and with no correction for the mean tension. A cycle that's larger than the last
  row is charged at that row, and makes the wear incomplete.
- **Does unmonitored time taint other stages?** It taints the cable's total, its own stage and every
  later stage, since those inherit its unfinished cycles. A stage that ended before it stays
  complete. Time before a gauge's first reading taints only the total and the stages that it's in.
  So if a gauge starts after the work does, its later stages can be `complete`, though their first
  cycles may have begun unseen. The stricter choice would leave a cable that's fitted during the
  work with no complete stage.
- **Is a silent gauge a missing batch?** No. If batch numbers follow on but the readings are far
  apart, cycles are counted across the silence, and the wear is incomplete. That includes the jump
  from an old gauge to its replacement, whose numbers also shut out the old one's unsent batches.
- **Should a gauge's key end when the engineer who made it leaves?** It doesn't, so that no gauge
  goes dark. But that engineer saw the key, and can add readings until someone replaces it.
- **Should earlier tables and stages be kept?** They aren't. An engineer can lower the wear with a
  new table, or make a total `complete` by removing a stage that came before the first reading, and
  the contractor and the owner see no sign of the change.
- **How does someone recover an account?** They can't. No route resets a password or closes an
  account, and a new `ADMIN_PASSWORD` doesn't replace the admin's old one. Names go to whoever joins
  first, so an engineer has to ask a person for theirs before giving it a role.

## Rules that must always hold
1. My cycle counts are the same however the gauge split its readings, and whichever batch came
   first.
2. No cycle is counted across a batch that hasn't arrived.
3. If a cable went unmonitored, I'm never told that its wear is complete.
4. A batch that was acknowledged is never changed. It's always either counted once or kept whole in
   a record that the bridge's people can read, even after a crash. Only a stray is ever withdrawn,
   and no record is changed or removed.
5. Wear is never less than the engineers' table says, and none is lost or charged to two stages.
6. Only a bridge's own people read its data, only its engineers change its tables and stages or
   withdraw a batch, and only a cable's own gauge adds to its readings. The server's admin is an
   engineer on every bridge.
7. After a withdrawal, a cable's figures are just those of a cable that never received that batch.
8. Once I've changed my password, neither the old one nor an old token gets in.

## Other rules
- A cable's name and `max_gap_ms` never change, and a cable is never removed.
- A reading that's exactly on a stage's boundary belongs to the time before it, since that's when
  its swing happened.
- A cable's total covers the time from its first reading or the bridge's first stage, whichever is
  earlier. A cable with no readings is incomplete.
- An `until` in the future means now.
- Changing or removing a stage, even a finished one, reassigns the wear.
- Times are kept to the microsecond, and finer digits are dropped.
