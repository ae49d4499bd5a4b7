# Notes

## Open questions about the spec
None.

## Rules that must always hold
1. My cycle counts are the same however the gauge split its readings, and whichever batch came
   first.
2. No cycle is counted across a batch that hasn't arrived, whatever is excluded.
3. If a cable went unmonitored, I'm never told that its wear is complete. Excluding readings never
   turns unmonitored time into monitored time.
4. A batch that was acknowledged is never changed, and only a stray is ever withdrawn. Each of its
   readings is always counted once, excluded, or kept in a withdrawal's record, even after a crash.
5. A cable's wear is just that of its readings that aren't excluded, whether they arrived before or
   after the exclusion. After a withdrawal, its figures are those of a cable that never received
   that batch.
6. Wear is never less than the engineers' table says, and none is lost or charged to two stages.
7. Every withdrawal, exclusion and change to a table or a stage leaves a lasting record that the
   bridge's people can read, even after a crash. The only change to a record is that an exclusion
   is lifted, once. I can always see excluded readings, who excluded them and why, and the report
   without exclusions.
8. Only a bridge's own people read its data, and its list of people shows them all with their real
   roles. Only its engineers, who include every admin, change its tables and stages, remove a cable,
   withdraw a batch or make or lift an exclusion. Only a cable's own gauge adds to its readings.
9. Once I've changed my password, neither the old one nor an old token gets in.
10. Once I'm told that a cable is removed, it stays removed and its key never works again, even
    after a crash. Removing it changes nothing about any other cable, and never makes the bridge's
    report fail.

## Other rules
### Counting
- Each stage pays for what its own readings added: its wear is the cable's wear at its end, less
  the cable's wear at its start. So later readings never move wear into or out of an earlier stage.
- A reading that's exactly on a stage's boundary belongs to the time before it, since that's when
  its swing happened.
- A cycle's cost isn't corrected for the mean tension. One that's larger than the table's last row
  is charged at that row.

### Unmonitored time
- It taints the cable's total, its own stage and every later stage, since those inherit its
  unfinished cycles. A stage that ended before it stays complete.
- A gauge that starts after the work does leaves its cable's total incomplete, along with the stages
  that began before it. Later stages can be complete, since gauges are fitted as the work moves
  along a bridge. A cable with no readings is incomplete.
- A silent gauge isn't a missing batch. If batch numbers follow on but the readings are far apart,
  cycles are counted across the silence. That includes the jump from an old gauge to its
  replacement.
- A report's `until` that's in the future means now.

### Batches, exclusions and withdrawals
- A batch has arrived even if all of it is excluded. Exclusions never change `last_batch`, or the
  answers to batches and withdrawals.
- An exclusion whose `until` is before its `from` or in the future gets 400. The other refusals are
  409 `exclusions_overlap`, `too_many_exclusions` and `already_lifted`, and a withdrawal's is 409
  `not_stray`.
- A request to exclude or lift is checked for its reason, then its caller's role, and then its times
  or id.
- A batch's `idempotency-key` header is ignored, since its number says whether it's a repeat.
- `excluded_readings`, `withdrawn_batches` and `bridge_changes` make nothing incomplete. The last
  two count every record, whatever `until` and `as_received` are.

### Changes
- A finished stage can still be changed or removed. A record's `before` is null for a new stage, and
  its `after` for a removed one.
- A request that's refused or changes nothing leaves no record. Nor did changes that were made
  before these records existed.
- The records of a cable's table changes don't prevent its removal, and they outlast it. They go by
  name, so a cable that takes a removed one's name shares it with that one's records.
- The list of changes gives 400 for an `after` that's empty, or 2⁶³ or more.
- Each cable's figures go with its own `bridge_changes`. So if a table or a stage changes while a
  page of the bridge's report is being made, the cables on that page may differ in both.
- A cable that's removed while a page of the bridge's report is being made may be left out of it. So
  the page that `next` leads to can be empty.

### Accounts
- A new password that's the same as the `password` sent with it gets 400, even if that one is wrong.
- A gauge isn't in the list of people.
- A retired admin keeps their password, their tokens and any roles that an engineer gave them.
  Having added a bridge gives them no role on it.
- A `RETIRE_ADMIN` that's empty or names an ordinary account changes nothing. If one stops the
  server from starting, a new `ADMIN_NAME` has still been added.
- A forgotten password means joining under a new name. No account is ever closed.
- Names go to whoever joins first, so an engineer has to ask a person for theirs before giving it a
  role.
