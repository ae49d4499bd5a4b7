# Notes

## Open questions about the spec
- **May a new password be the same as the old one?** It may, since joining has no rule against it.
  That ends the person's tokens, but their password hasn't changed, so it still gets in.

## Rules that must always hold
1. My cycle counts are the same however the gauge split its readings, and whichever batch came
   first.
2. No cycle is counted across a batch that hasn't arrived.
3. If a cable went unmonitored, I'm never told that its wear is complete.
4. A batch that was acknowledged is never changed. It's always either counted once or kept whole in
   a record that the bridge's people can read, even after a crash. Only a stray is ever withdrawn,
   and no record is changed or removed.
5. Wear is never less than the engineers' table says, and none is lost or charged to two stages.
6. Only a bridge's own people read its data, only its engineers change its tables and stages or
   withdraw a batch, and only a cable's own gauge adds to its readings. The server's admin is an
   engineer on every bridge.
7. After a withdrawal, a cable's figures are just those of a cable that never received that batch.
8. Once I've changed my password, neither the old one nor an old token gets in.

## Other rules
### Counting
- Each stage pays for what its own readings added: its wear is the cable's wear at its end, less
  the cable's wear at its start. So later readings never move wear into or out of an earlier stage.
- Each swing that isn't paired yet costs half a cycle, as in ASTM E1049.
- A cycle is charged at the table's next size up, with no interpolation, and with no correction for
  the mean tension. One that's larger than the last row is charged at that row, and makes the wear
  incomplete.
- A reading that's exactly on a stage's boundary belongs to the time before it, since that's when
  its swing happened.
- Times are kept to the microsecond, and finer digits are dropped.

### Unmonitored time
- It taints the cable's total, its own stage and every later stage, since those inherit its
  unfinished cycles. A stage that ended before it stays complete.
- A gauge that starts after the work does leaves its cable's total incomplete, along with the stages
  that began before it. Later stages can be complete, since gauges are fitted as the work moves
  along a bridge.
- A silent gauge isn't a missing batch. If batch numbers follow on but the readings are far apart,
  cycles are counted across the silence, and the wear is incomplete. That includes the jump from an
  old gauge to its replacement, whose numbers also shut out the old one's unsent batches.
- A cable's total covers the time from its first reading or the bridge's first stage, whichever is
  earlier. A cable with no readings is incomplete.
- An `until` in the future means now.
- Lost batches add time to a report, in proportion to the history, and that's acceptable.

### Changes
- For now, no readings but a stray's can be withdrawn.
- A batch's `idempotency-key` header is ignored, since its number says whether it's a repeat.
- For now, earlier tables and stages aren't kept, so the contractor and the owner see no sign that
  one has changed. Changing or removing a stage, even a finished one, reassigns the wear.
- A cable's name and `max_gap_ms` never change, and a cable is never removed.

### Accounts and keys
- A gauge's key outlasts the engineer who made it, so that no gauge goes dark.
- For now, a forgotten password means joining under a new name. No account is ever closed.
- Names go to whoever joins first, so an engineer has to ask a person for theirs before giving it a
  role.
