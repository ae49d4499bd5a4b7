# Notes

## Open questions about the spec
None.

## Rules that must always hold
1. My cycle counts are the same however the gauge split its readings, and whichever batch came
   first.
2. No cycle is counted across a batch that hasn't arrived.
3. If a cable went unmonitored, I'm never told that its wear is complete.
4. A batch that was acknowledged is never changed. Each of its readings is always counted once,
   excluded, or kept in a withdrawal's record that the bridge's people can read, even after a crash.
   Only a stray is ever withdrawn. No record is removed, and the only change to one is that an
   exclusion is lifted, once.
5. Wear is never less than the engineers' table says, and none is lost or charged to two stages.
6. Only a bridge's own people read its data, only its engineers change its tables and stages,
   remove a cable, withdraw a batch or make or lift an exclusion, and only a cable's own gauge adds
   to its readings. Each admin is an engineer on every bridge.
7. After a withdrawal, a cable's figures are just those of a cable that never received that batch.
8. Once I've changed my password, neither the old one nor an old token gets in.
9. A cable's wear is just that of its readings that aren't excluded, however they were split, and
   whether they arrived before or after the exclusion.
10. An exclusion hides nothing. Even after a crash, I can see the readings, who excluded them and
    why, and the report without it.
11. Excluding readings never turns unmonitored time into monitored time, or lets a cycle span a
    missing batch.
12. Removing a cable changes nothing about any other cable, and never makes the bridge's report
    fail.
13. Once I'm told that a cable is removed, it stays removed and its key never works again, even
    after a crash.
14. The list of people shows everyone who can read or change my bridge, with their real role.
15. No table is replaced and no stage changes without a lasting record that the bridge's people can
    read, even after a crash.

## Other rules
### Counting
- Each stage pays for what its own readings added: its wear is the cable's wear at its end, less
  the cable's wear at its start. So later readings never move wear into or out of an earlier stage.
- Each swing that isn't paired yet costs half a cycle, as in ASTM E1049.
- A cycle is charged at the table's next size up, with no interpolation, and with no correction for
  the mean tension. One that's larger than the last row is charged at that row, and makes the wear
  incomplete.
- A reading that's exactly on a stage's boundary belongs to the time before it, since that's when
  its swing happened.
- Times are kept to the microsecond, and finer digits are dropped.

### Unmonitored time
- It taints the cable's total, its own stage and every later stage, since those inherit its
  unfinished cycles. A stage that ended before it stays complete.
- A gauge that starts after the work does leaves its cable's total incomplete, along with the stages
  that began before it. Later stages can be complete, since gauges are fitted as the work moves
  along a bridge.
- A silent gauge isn't a missing batch. If batch numbers follow on but the readings are far apart,
  cycles are counted across the silence, and the wear is incomplete. That includes the jump from an
  old gauge to its replacement, whose numbers also shut out the old one's unsent batches.
- A cable's total covers the time from its first reading or the bridge's first stage, whichever is
  earlier. A cable with no readings is incomplete.
- Excluding a cable's first readings may make its total complete, since the total starts at the
  first counted reading. If a silence followed the excluded ones, and no stage had begun, the total
  then starts after the silence, as if the gauge had been fitted then. That time is never called
  monitored, and `from`, `excluded_readings` and `as_received` show what happened.
- An `until` in the future means now.
- Lost batches add time to a report, in proportion to the history, and that's acceptable.

### Changes
- Exclusions never change which batches are missing, `last_batch`, or the answers to batches and
  withdrawals. A withdrawn batch's readings are no longer among the saved or the excluded ones.
- A lifted exclusion still counts toward a cable's 500 records.
- A request to exclude or lift is checked for its reason, then its caller's role, and then its times
  or id.
- A batch's `idempotency-key` header is ignored, since its number says whether it's a repeat.
- Changing or removing a stage, even a finished one, reassigns the wear.
- Each cable's figures go with its own `bridge_changes`. So if a table or a stage changes while a
  page of the bridge's report is being made, the cables on that page may differ in both.
- A cable's name and `max_gap_ms` never change. Removing it frees its name, and leaves no record.
- A cable with a batch, a withdrawal or an exclusion, even a lifted one, can't be removed. It gets
  409 `cable_has_history`.
- The records of changes go by name, so a cable that takes a removed one's name shares it with that
  one's records.
- The list of changes gives 400 for an `after` that's empty, or 2⁶³ or more.
- A cable that's removed while a page of the bridge's report is being made may be left out of it. So
  the page that `next` leads to can be empty.

### Accounts and keys
- A new password that's the same as the `password` sent with it gets 400, even if that one is wrong.
- A gauge's key outlasts the engineer or the admin who made it, so that no gauge goes dark. A gauge
  isn't in the list of people.
- A retired admin keeps their password and their tokens. Having added a bridge gives them no role on
  it.
- An empty `RETIRE_ADMIN` names nobody. If one stops the server from starting, a new `ADMIN_NAME`
  has still been added.
- For now, a forgotten password means joining under a new name. No account is ever closed.
- Names go to whoever joins first, so an engineer has to ask a person for theirs before giving it a
  role.
