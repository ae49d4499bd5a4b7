// The tables `batches` and `withdrawals`.
part of state

// The record of a batch that's no longer counted.
pub data Withdrawal { number: Int, batch: Batch, note: Note }

// A stray is a cable's highest batch, if the one just below it is missing.
pub fn State.is_stray(self, bridge: Str, cable: Str, number: Int) -> Bool {
  number > 1
    and @batches.has((bridge, cable, number))
    and not @batches.has((bridge, cable, number - 1))
    and archive.first_from(@batches, bridge, cable, number + 1) is none
}

pub fn State.withdrawal_count(self, bridge: Str, cable: Str) -> Int {
  @withdrawals.count_under((bridge, cable))
}

fn protect_batches(before: State, after: State, edit tx: Tx) {
  by_gauge = after.batches.all_changes(
    before.batches,
    ((bridge, cable, _), _, now) => now is none or before.is_gauge(tx, bridge, cable),
  )
  kept_by_gauge = tx.keeps_rule("only its gauge adds to a cable's readings", by_gauge)
  proved require kept_by_gauge

  no_batch_is_lost = after.batches.all_changes(
    before.batches,
    ((bridge, cable, number), was, now) => {
      stored = was else return true
      id = before.withdrawal_count(bridge, cable) + 1
      now is none
        and before.is_stray(bridge, cable, number)
        and after.withdrawals.get((bridge, cable, id)) is some(record)
        and is_record_of(record, bridge, number, stored)
    },
  )

  kept_no_batch_is_lost = tx.keeps_rule(
    "a batch never changes, and only a stray is removed, into a record",
    no_batch_is_lost,
  )
  proved require kept_no_batch_is_lost

  batches_in_order =
    after.batches.all_changes(before.batches, (key, _, _) => after.is_between_neighbors(key))
  tx.guard_rule("a cable's batches are numbered in the order of their times", batches_in_order)
  if not tx.skips_proof {
    proved require if before.is_valid() { batches_in_order }
  }
}

fn protect_withdrawals(before: State, after: State, edit tx: Tx) {
  by_engineer = after.withdrawals.all_changes(
    before.withdrawals,
    ((bridge, _, _), _, _) => before.is_engineer(tx, bridge),
  )
  kept_by_engineer = tx.keeps_rule("only its engineers withdraw a bridge's batches", by_engineer)
  proved require kept_by_engineer

  withdrawal_is_appended = after.withdrawals.all_changes(
    before.withdrawals,
    ((bridge, cable, id), was, _) => {
      is_appended(was, id, before.withdrawal_count(bridge, cable))
    },
  )

  kept_withdrawal_is_appended =
    tx.keeps_rule("a withdrawal has the next id, and never changes", withdrawal_is_appended)
  proved require kept_withdrawal_is_appended

  // By the rules on batches, the record is then of the batch that was removed.
  withdrawal_removes_batch = after.withdrawals.all_changes(
    before.withdrawals,
    ((bridge, cable, _), _, _) => {
      after.batches.count_under((bridge, cable)) < before.batches.count_under((bridge, cable))
    },
  )

  kept_withdrawal_removes_batch =
    tx.keeps_rule("a withdrawal removes a batch", withdrawal_removes_batch)
  proved require kept_withdrawal_removes_batch
}

// Whether the bridge's people can read the whole batch in this record.
fn is_record_of(
  record: Private<Withdrawal>,
  bridge: Str,
  number: Int,
  stored: Private<Batch>,
) -> Bool {
  record.read(private_rows.read_as(bridge)) is some(kept)
    and kept.number == number
    and stored == Private(bridge, kept.batch)
}

fn State.is_between_neighbors(self, key: BatchKey) -> Bool {
  claim if @archive(key.0, key.1).is_in_order() { result }

  (bridge, cable, number) = key
  stored = @batches.get(key) else return true
  if archive.last_before(@batches, bridge, cable, number) is some((_, earlier))
      and not ends_before(earlier, stored) {
    return false
  }

  (_, later) = archive.first_from(@batches, bridge, cable, number + 1) else return true
  ends_before(stored, later)
}

fn ends_before(early: Private<Batch>, late: Private<Batch>) -> Bool {
  early.read(private_rows.read_as(early.owner)) is some(first)
    and late.read(private_rows.read_as(late.owner)) is some(second)
    and first.last_at() < second.first_at()
}
