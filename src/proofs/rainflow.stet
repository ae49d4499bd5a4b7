// What a count is, and why two counts can be joined without their loads.
part of rainflow

spec fn lies_between(from: Int, load: Int, to: Int) -> Bool {
  from <= load <= to or from >= load >= to
}

spec fn extends_swing(open: [Int], load: Int) -> Bool {
  open.size >= 2 and lies_between(open[open.size - 2], open[open.size - 1], load)
}

spec fn closes_cycle(open: [Int], load: Int) -> Bool {
  open.size >= 3
    and lies_between(open[open.size - 3], open[open.size - 2], load)
    and lies_between(open[open.size - 3], open[open.size - 1], load)
}

// 1 if the swing between two loads has this size, and otherwise 0.
spec fn one_if_size(from: Int, to: Int, size: Int) -> Int {
  if max(from, to) - min(from, to) == size { 1 } else { 0 }
}

// The open peaks and valleys after one more load.
pub spec fn open_after(open: [Int], load: Int) -> [Int] {
  claim result.size >= 1 and result[result.size - 1] == load

  if open.size >= 1 and open[open.size - 1] == load { return open }
  if extends_swing(open, load) { return open_after(open[..open.size - 1], load) }
  if closes_cycle(open, load) { return open_after(open[..open.size - 2], load) }
  open + [load]
}

// How many cycles of this size that load closes.
spec fn closed_by(open: [Int], load: Int, size: Int) -> Int {
  if open.size >= 1 and open[open.size - 1] == load { return 0 }
  if extends_swing(open, load) { return closed_by(open[..open.size - 1], load, size) }
  if not closes_cycle(open, load) { return 0 }
  one_if_size(open[open.size - 2], open[open.size - 1], size)
    + closed_by(open[..open.size - 2], load, size)
}

pub spec fn open_after_all(open: [Int], loads: [Int]) -> [Int] {
  last = loads.last() else return open
  open_after(open_after_all(open, loads[..loads.size - 1]), last)
}

spec fn closed_by_all(open: [Int], loads: [Int], size: Int) -> Int {
  last = loads.last() else return 0
  earlier = loads[..loads.size - 1]
  closed_by_all(open, earlier, size) + closed_by(open_after_all(open, earlier), last, size)
}

// Each load is a peak or a valley, and no cycle is left to close.
spec fn is_settled(open: [Int]) -> Bool {
  last = open.last() else return true
  earlier = open[..open.size - 1]
  is_settled(earlier)
    and not (earlier.size >= 1 and earlier[earlier.size - 1] == last)
    and not extends_swing(earlier, last)
    and not closes_cycle(earlier, last)
}

proof fn stays_settled(open: [Int], load: Int) {
  require is_settled(open)
  claim is_settled(open_after(open, load))

  if open.size >= 1 { stays_settled(open[..open.size - 1], load) }
  if open.size >= 2 { stays_settled(open[..open.size - 2], load) }
}

proof fn all_stay_settled(open: [Int], loads: [Int]) {
  require is_settled(open)
  claim is_settled(open_after_all(open, loads))

  if loads.last() is some(last) {
    all_stay_settled(open, loads[..loads.size - 1])
    stays_settled(open_after_all(open, loads[..loads.size - 1]), last)
  }
}

// A load on the way to another makes no difference.
proof fn passing_load_is_ignored(open: [Int], passing: Int, load: Int, size: Int) {
  require is_settled(open), open.size >= 1, lies_between(open[open.size - 1], passing, load)
  claim open_after(open_after(open, passing), load) == open_after(open, load)
  claim closed_by(open, passing, size) + closed_by(open_after(open, passing), load, size)
    == closed_by(open, load, size)

  count = open.size
  if open[count - 1] == passing or passing == load { return }
  if extends_swing(open, passing) {
    passing_load_is_ignored(open[..count - 1], passing, load, size)
  } else if closes_cycle(open, passing) {
    passing_load_is_ignored(open[..count - 2], passing, load, size)
  }
}

// A swing reaches at least as far back as the load before it.
proof fn swing_spans_last_step(open: [Int], load: Int) {
  require is_settled(open), open.size >= 1, open[open.size - 1] != load
  claim open_after(open, load).size >= 2
  claim lies_between(
    open_after(open, load)[open_after(open, load).size - 2],
    open[open.size - 1],
    load,
  )

  count = open.size
  if extends_swing(open, load) {
    swing_spans_last_step(open[..count - 1], load)
  } else if closes_cycle(open, load) {
    swing_spans_last_step(open[..count - 2], load)
  }
}

// Turning back partway along the last swing, and then going past its tip, adds just one cycle.
proof fn dip_adds_one_cycle(open: [Int], dip: Int, load: Int, size: Int) {
  require is_settled(open), open.size >= 2, dip != open[open.size - 1]
  require lies_between(open[open.size - 2], dip, open[open.size - 1]), extends_swing(open, load)
  claim open_after(open_after(open, dip), load) == open_after(open, load)
  claim closed_by(open, dip, size) + closed_by(open_after(open, dip), load, size)
    == closed_by(open, load, size) + one_if_size(open[open.size - 1], dip, size)

  count = open.size
  if closes_cycle(open, dip) {
    // The dip is level with the start of the swing, so the same cycle closes a step sooner.
    prove dip == open[count - 2]
  }
}

// A nested swing adds one cycle and changes nothing else, whatever came before it.
proof fn nested_swing_adds_one_cycle(open: [Int], turn: Int, dip: Int, load: Int, size: Int) {
  require is_settled(open), open.size >= 1, turn != dip
  require lies_between(open[open.size - 1], dip, turn),
    lies_between(open[open.size - 1], turn, load)
  claim open_after(open_after(open_after(open, turn), dip), load) == open_after(open, load)
  claim closed_by(open, turn, size)
      + closed_by(open_after(open, turn), dip, size)
      + closed_by(open_after(open_after(open, turn), dip), load, size)
    == closed_by(open, load, size) + one_if_size(turn, dip, size)

  stays_settled(open, turn)
  swing_spans_last_step(open, turn)
  dip_adds_one_cycle(open_after(open, turn), dip, load, size)
  passing_load_is_ignored(open, turn, load, size)
}

// It makes no difference whether a load is counted in the later part first.
proof fn step_can_go_first(open: [Int], later: [Int], load: Int, size: Int) {
  require is_settled(open), is_settled(later)
  claim open_after_all(open, open_after(later, load))
    == open_after(open_after_all(open, later), load)
  claim closed_by_all(open, open_after(later, load), size) + closed_by(later, load, size)
    == closed_by_all(open, later, size) + closed_by(open_after_all(open, later), load, size)

  count = later.size
  if count >= 1 and later[count - 1] == load { return }
  if extends_swing(later, load) {
    step_can_go_first(open, later[..count - 1], load, size)
    all_stay_settled(open, later[..count - 1])
    passing_load_is_ignored(open_after_all(open, later[..count - 1]), later[count - 1], load, size)
  } else if closes_cycle(later, load) {
    earlier = later[..count - 2]
    step_can_go_first(open, earlier, load, size)
    nested_swing_adds_one_cycle(
      open_after_all(open, earlier),
      later[count - 2],
      later[count - 1],
      load,
      size,
    )
  }
}

proof fn joining_is_exact_for(first: [Int], second: [Int], size: Int) {
  claim open_after_all([], first + second)
    == open_after_all(open_after_all([], first), open_after_all([], second))
  claim closed_by_all([], first + second, size)
    == closed_by_all([], first, size)
      + closed_by_all([], second, size)
      + closed_by_all(open_after_all([], first), open_after_all([], second), size)

  if second.last() is some(last) {
    earlier = second[..second.size - 1]
    joining_is_exact_for(first, earlier, size)
    all_stay_settled([], first)
    step_can_go_first(open_after_all([], first), open_after_all([], earlier), last, size)
  }
}

proof fn joining_is_exact(first: [Int], second: [Int]) {
  claim open_after_all([], first + second)
    == open_after_all(open_after_all([], first), open_after_all([], second))
  claim every size: Int {
    closed_by_all([], first + second, size)
      == closed_by_all([], first, size)
        + closed_by_all([], second, size)
        + closed_by_all(open_after_all([], first), open_after_all([], second), size)
  } by {
    joining_is_exact_for(first, second, size)
  }

  joining_is_exact_for(first, second, 0)
}

// This is `append`'s claim, for more loads than a list could hold.
pub proof fn joined_tally_counts_all(
  joined: Tally,
  earlier: Tally,
  later: Tally,
  first: [Int],
  second: [Int],
) {
  require joined.joins(earlier, later), earlier.counts(first), later.counts(second)
  claim joined.counts(first + second)

  joining_is_exact(first, second)
}
