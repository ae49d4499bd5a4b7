// How the counted readings follow from the saved ones.
part of timeline

pub spec fn as_batch(entries: [Entry], batch: Int) -> [Entry] {
  entries.map(entry => Entry { ..entry, batch })
}

pub proof fn excluded_run_adds_nothing(first: [Entry], run: [Entry], spans: [Span]) {
  require every entry in run { is_covered(spans, entry.at) }
  claim counted(first + run, spans) == counted(first, spans)
  claim excluded(first + run, spans).size == excluded(first, spans).size + run.size

  if run.size > 0 { excluded_run_adds_nothing(first, run[..run.size - 1], spans) }
}

pub proof fn counted_run_is_one_batch(first: [Entry], run: [Entry], spans: [Span]) {
  require run.size > 0, has_no_hole(run), every entry in run { not is_covered(spans, entry.at) }
  claim counted(first + run, spans)
    == counted(first, spans) + as_batch(run, 2 * holes(first + [run[0]]).size)
  claim excluded(first + run, spans).size == excluded(first, spans).size

  earlier = run[..run.size - 1]
  if run.size > 1 { counted_run_is_one_batch(first, earlier, spans) }
}

pub proof fn counted_is_in_order(entries: [Entry], spans: [Span]) {
  require is_in_order(entries)
  claim is_in_order(counted(entries, spans))
  claim if counted(entries, spans).last() is some(last) {
    entries.size > 0 and last.at <= entries[entries.size - 1].at
  }

  if entries.size > 0 { counted_is_in_order(entries[..entries.size - 1], spans) }
}

pub proof fn counting_goes_on(entries: [Entry], count: Int, spans: [Span]) {
  require 0 <= count <= entries.size
  claim counted(entries[..count], spans).is_prefix_of(counted(entries, spans))

  if count < entries.size { counting_goes_on(entries[..entries.size - 1], count, spans) }
}

pub proof fn later_entries_count_later(entries: [Entry], count: Int, spans: [Span]) {
  spec all = counted(entries, spans)

  require is_in_order(entries), 0 <= count < entries.size

  claim holes(entries).size >= holes(entries[..count + 1]).size
  claim every at in counted(entries[..count], spans).size..all.size {
    all[at].at >= entries[count].at
      and not is_covered(spans, all[at].at)
      and all[at].batch >= 2 * holes(entries[..count + 1]).size
  }

  if count + 1 < entries.size {
    later_entries_count_later(entries[..entries.size - 1], count, spans)
  }
}

pub proof fn excluded_so_far(entries: [Entry], count: Int, spans: [Span], time: Moment) {
  require is_in_order(entries), splits_at(entries, count, time)
  claim up_to(excluded(entries, spans), time).size == excluded(entries[..count], spans).size

  if entries.size > 0 {
    earlier = entries[..entries.size - 1]
    excluded_so_far(earlier, min(count, earlier.size), spans, time)
  }
}

// Whether the entries after the first `done`, up to `time`, are all excluded or else all counted.
pub spec fn are_alike(
  entries: [Entry],
  done: Int,
  time: Moment,
  spans: [Span],
  is_excluded: Bool,
) -> Bool {
  opaque
  every at in max(done, 0)..entries.size {
    entries[at].at > time or is_covered(spans, entries[at].at) == is_excluded
  }
}

pub proof fn next_run_is_alike(
  entries: [Entry],
  seen: [Entry],
  run: [Entry],
  time: Moment,
  spans: [Span],
  is_excluded: Bool,
) {
  require is_in_order(entries), (seen + run).is_prefix_of(entries)
  require are_alike(entries, seen.size, time, spans, is_excluded)
  require if run.last() is some(last) { last.at <= time }
  claim every entry in run { is_covered(spans, entry.at) == is_excluded }
  claim are_alike(entries, (seen + run).size, time, spans, is_excluded)
}

proof fn one_run_is_one_batch(entries: [Entry], spans: [Span]) {
  require has_no_hole(entries)
  claim counted(entries, spans)
    == as_batch(entries.filter(entry => not is_covered(spans, entry.at)), 2 * holes(entries).size)

  if entries.size > 0 {
    earlier = entries[..entries.size - 1]
    one_run_is_one_batch(earlier, spans)
  }
}

proof fn numbering_keeps_the_runs(entries: [Entry], max_gap: Duration, time: Moment) {
  spec all = counted(entries, [])
  claim all.size == entries.size and all.last()?.at == entries.last()?.at
  claim last_batch(all) == 2 * holes(entries).size
  claim last_run(all) == last_run(entries) and ended_half_cycles(all) == ended_half_cycles(entries)
  claim monitored_micros_by(all, max_gap, time) == monitored_micros_by(entries, max_gap, time)

  if entries.size > 0 {
    earlier = entries[..entries.size - 1]
    numbering_keeps_the_runs(earlier, max_gap, time)
  }
}

proof fn numbers_follow_the_holes(entries: [Entry], spans: [Span]) {
  claim last_batch(counted(entries, spans)) <= 2 * holes(entries).size

  if entries.size > 0 { numbers_follow_the_holes(entries[..entries.size - 1], spans) }
}

proof fn hole_keeps_its_place(before: [Entry], after: [Entry], spans: [Span]) {
  spec all = counted(before + after, spans)
  spec earlier = counted(before, spans)

  require after.size > 0, skips_batch(before, after[0])

  claim holes(before + after).size > holes(before).size and earlier.is_prefix_of(all)
  claim if all.size > earlier.size { all[earlier.size].batch >= 2 * holes(before).size + 2 }

  if after.size > 1 { hole_keeps_its_place(before, after[..after.size - 1], spans) }
}

proof fn gaps_only_widen(entries: [Entry], spans: [Span], max_gap: Duration, time: Moment) {
  spec all = counted(entries, spans)

  require is_in_order(entries)

  claim if is_monitored_at(all, max_gap, time) { is_monitored_at(entries, max_gap, time) }

  // The same goes for the time since the last counted reading, if the next could still vouch for
  // it.
  claim if all.last() is some(from) and entries.last() is some(last) {
    if from.at < time <= last.at
        and last.at - from.at <= max_gap
        and 2 * holes(entries).size <= from.batch + 1 {
      is_monitored_at(entries, max_gap, time)
    }
  }

  last = entries.last() else return
  earlier = entries[..entries.size - 1]
  gaps_only_widen(earlier, spans, max_gap, time)
  counted_is_in_order(earlier, spans)
  numbers_follow_the_holes(earlier, spans)
  prove entries == earlier + [last]
  one_more_may_vouch(earlier, last, max_gap, time)
  one_more_may_vouch(
    counted(earlier, spans),
    Entry { ..last, batch: 2 * holes(entries).size },
    max_gap,
    time,
  )
}

proof fn one_more_may_vouch(entries: [Entry], next: Entry, max_gap: Duration, time: Moment) {
  claim is_monitored_at(entries + [next], max_gap, time)
    == (is_monitored_at(entries, max_gap, time)
      or (entries.last() is some(last)
        and last.at < time <= next.at
        and is_watched(last, next, max_gap)))
}
