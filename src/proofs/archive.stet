// How the saved batches fit together.
part of archive

spec fn bound(bridge: Text, cable: Text, number: Int) -> store.Prefix<BatchKey> {
  (bridge, cable, number)
}

proof fn keys_sort_by_number(bridge: Text, cable: Text, number: Int, other: Int) {
  require Int.min_value() <= number <= Int.max_value(), Int.min_value() <= other <= Int.max_value()
  claim bound(bridge, cable, number).follows((bridge, cable, other)) == (other < number)
}

pub proof fn entries_join(archive: Archive, first: Int, middle: Int, end: Int) {
  require first <= middle <= end
  claim archive.entries(first, end) == archive.entries(first, middle) + archive.entries(middle, end)
  decreases end - middle

  if middle < end { entries_join(archive, first, middle, end - 1) }
}

pub proof fn same_batches_have_same_entries(one: Archive, other: Archive, first: Int, end: Int) {
  require every number in first..end { one.batch(number) == other.batch(number) }
  claim one.entries(first, end) == other.entries(first, end)
  decreases end - first

  if first < end { same_batches_have_same_entries(one, other, first, end - 1) }
}

pub proof fn block_has_its_numbers(
  archive: Archive,
  first: Int,
  end: Int,
  stretch: Stretch,
  max_gap: Duration,
) {
  require archive.has_block(first, end, stretch, max_gap)
  claim archive.entries(first, end)[0].batch == first
  claim timeline.last_batch(archive.entries(first, end)) == end - 1

  entries_join(archive, first, first + 1, end)
}

// One block's last reading is followed by the next block's first.
pub proof fn blocks_follow_on(
  archive: Archive,
  first: Int,
  middle: Int,
  end: Int,
  earlier: Stretch,
  later: Stretch,
  max_gap: Duration,
) {
  require archive.has_block(first, middle, earlier, max_gap),
    archive.has_block(middle, end, later, max_gap)
  claim archive.entries(first, end) == archive.entries(first, middle) + archive.entries(middle, end)
  claim not timeline.skips_batch(archive.entries(first, middle), archive.entries(middle, end)[0])

  entries_join(archive, first, middle, end)
  block_has_its_numbers(archive, first, middle, earlier, max_gap)
  block_has_its_numbers(archive, middle, end, later, max_gap)
}

proof fn entries_are_in_order(archive: Archive, end: Int) {
  require archive.is_in_order(), end <= Int.max_value() + 1
  claim timeline.is_in_order(archive.entries(1, end))
  claim if archive.entries(1, end).last() is some(last) {
    1 <= last.batch < end
      and archive.batch(last.batch) is some(saved)
      and saved.last_at() == last.at
  }

  decreases end

  if end > 1 { entries_are_in_order(archive, end - 1) }
}

pub proof fn entries_end_with_batch(archive: Archive, number: Int) {
  require archive.is_in_order(), 1 <= number <= Int.max_value()
  claim if archive.batch(number) is some(saved) {
    every entry in archive.entries(1, number + 1) { entry.at <= saved.last_at() }
  }

  entries_are_in_order(archive, number + 1)
}

pub proof fn timeline_is_in_order(archive: Archive) {
  require archive.is_in_order()
  claim timeline.is_in_order(archive.timeline())

  entries_are_in_order(archive, Int.max_value() + 1)
}

pub proof fn hole_has_no_entries(archive: Archive, first: Int, end: Int) {
  require 1 <= first <= end, every number in first..end { archive.row(number) is none }
  claim archive.entries(1, end) == archive.entries(1, first)
  decreases end - first

  if first < end { hole_has_no_entries(archive, first, end - 1) }
}

pub proof fn timeline_ends(archive: Archive, end: Int) {
  require 1 <= end <= Int.max_value(),
    every number: Int { number < end or archive.row(number) is none }
  claim archive.timeline() == archive.entries(1, end)

  hole_has_no_entries(archive, end, Int.max_value() + 1)
}

pub proof fn timeline_goes_through(archive: Archive, number: Int) {
  require 1 <= number <= Int.max_value()
  claim (archive.entries(1, number) + archive.entries_of(number)).is_prefix_of(archive.timeline())

  entries_join(archive, 1, number + 1, Int.max_value() + 1)
}
