// Finds a cable's saved batches, and describes them for claims.
part proofs/archive

import server/private_rows { Private }
import server/store
import ./batch { Batch }
import ./stretch { Stretch }
import ./timeline { Entry }

// A bridge, a cable and a number.
pub type BatchKey = (Text, Text, Int)
pub type Batches = store.Table<BatchKey, Private<Batch>, store.OnDisk>

// The cable's first batch whose number is `number` or more.
pub fn first_from(
  batches: Batches,
  bridge: Text,
  cable: Text,
  number: Int,
) -> (Int, Private<Batch>)? {
  spec archive = Archive { batches, bridge, cable }
  claim if result is some((found, stored)) {
    found >= number and identical(archive.row(found), some(stored))
  }

  claim every other: Int {
    if other >= number and archive.row(other) is not none {
      result is some((found, _)) and found <= other
    }
  }

  walk = batches.all().under((bridge, cable)).from((bridge, cable, number))
  prove every other: Int {
    identical(
      walk.plan.rows.get((bridge, cable, other)),
      if other >= number { archive.row(other) } else { none },
    )
  } by {
    keys_sort_by_number(bridge, cable, number, other)
  }

  prove every key: BatchKey {
    if walk.plan.rows.get(key) is not none { key.0 == bridge and key.1 == cable }
  }

  ((_, _, found), stored) = try walk.limit(1).to_list().first()
  (found, stored)
}

// The cable's last batch whose number is below `number`.
pub fn last_before(
  batches: Batches,
  bridge: Text,
  cable: Text,
  number: Int,
) -> (Int, Private<Batch>)? {
  spec archive = Archive { batches, bridge, cable }
  claim if result is some((found, stored)) {
    found < number and identical(archive.row(found), some(stored))
  }

  claim every other: Int {
    if other < number and archive.row(other) is not none {
      result is some((found, _)) and found >= other
    }
  }

  walk = batches.all().under((bridge, cable)).before((bridge, cable, number)).reversed()
  prove every other: Int {
    identical(
      walk.plan.rows.get((bridge, cable, other)),
      if other < number { archive.row(other) } else { none },
    )
  } by {
    keys_sort_by_number(bridge, cable, number, other)
  }

  prove every key: BatchKey {
    if walk.plan.rows.get(key) is not none { key.0 == bridge and key.1 == cable }
  }

  ((_, _, found), stored) = try walk.limit(1).to_list().first()
  (found, stored)
}

// One cable's batches.
pub spec data Archive { batches: Batches, bridge: Text, cable: Text }

// A proof's texts and numbers have no limits, but a key's do.
pub spec fn can_be_key(bridge: Str, cable: Str, number: Int) -> Bool {
  max(bridge.size, cable.size) <= Size.max_items() and Int.min_value() <= number <= Int.max_value()
}

pub spec fn Archive.row(self, number: Int) -> Private<Batch>? {
  if not can_be_key(@bridge, @cable, number) { return none }
  @batches.row((@bridge, @cable, number))
}

pub spec fn Archive.batch(self, number: Int) -> Batch? {
  stored = try @row(number)
  stored.read(private_rows.read_as(stored.owner))
}

// Whether `batch` is later than all that have lower numbers, and earlier than all that have higher.
pub spec fn Archive.has_place_for(self, number: Int, batch: Batch) -> Bool {
  every other: Int {
    if @batch(other) is some(saved) {
      (other >= number or saved.last_at() < batch.first_at())
        and (other <= number or batch.last_at() < saved.first_at())
    }
  }
}

pub spec fn Archive.is_in_order(self) -> Bool {
  (every number: Int { number >= 1 or @row(number) is none }) and every early: Int, late: Int {
    if early < late and @batch(early) is some(first) and @batch(late) is some(second) {
      first.last_at() < second.first_at()
    }
  }
}

// The readings of whichever batches have arrived, from `first` up to but not including `end`.
pub spec fn Archive.entries(self, first: Int, end: Int) -> [Entry] {
  decreases end - first

  if end <= first { return [] }
  @entries(first, end - 1) + @entries_of(end - 1)
}

pub spec fn Archive.entries_of(self, number: Int) -> [Entry] {
  if @batch(number) is some(saved) { timeline.numbered(number, saved.readings) } else { [] }
}

// Whether all the batches from `first` to before `end` have arrived, and `stretch` sums them up.
pub spec fn Archive.has_block(
  self,
  first: Int,
  end: Int,
  stretch: Stretch,
  max_gap: Duration,
) -> Bool {
  first < end
    and (every number in first..end { @batch(number) is not none })
    and stretch.sums_up(@entries(first, end), max_gap)
}

// All of the cable's readings.
pub spec fn Archive.timeline(self) -> [Entry] {
  opaque
  @entries(1, Int.max_value() + 1)
}

// The readings of the batches before `number`, and the first `done` of its own.
pub spec fn Archive.entries_before(self, number: Int, done: Int) -> [Entry] {
  @entries(1, number) + @entries_of(number).first_items(max(done, 0))
}
