// Why a tally has every half cycle of its loads once, and why more loads never cost less.
part of rainflow

spec fn distance(from: Int, to: Int) -> Int { max(from, to) - min(from, to) }

// The size of each swing from one open peak or valley to the next.
pub spec fn swings(open: [Int]) -> [Int] {
  if open.size < 2 { return [] }
  swings(open[..open.size - 1]) + [distance(open[open.size - 2], open[open.size - 1])]
}

// The size of each cycle that one more load closes.
spec fn cycles_closed(open: [Int], load: Int) -> [Int] {
  if open.size >= 1 and open[open.size - 1] == load { return [] }
  if extends_swing(open, load) { return cycles_closed(open[..open.size - 1], load) }
  if not closes_cycle(open, load) { return [] }
  cycles_closed(open[..open.size - 2], load) + [distance(open[open.size - 2], open[open.size - 1])]
}

spec fn whole_cycles(open: [Int], loads: [Int]) -> [Int] {
  last = loads.last() else return []
  earlier = loads[..loads.size - 1]
  whole_cycles(open, earlier) + cycles_closed(open_after_all(open, earlier), last)
}

spec fn are_loads(numbers: [Int]) -> Bool {
  every number in numbers { -1_000_000 <= number <= 1_000_000 }
}

spec fn are_sizes(numbers: [Int]) -> Bool {
  every number in numbers { 0 <= number <= 2_000_000 }
}

proof fn step_stays_in_range(open: [Int], load: Load) {
  require are_loads(open)
  claim are_loads(open_after(open, load)) and are_sizes(cycles_closed(open, load))

  if open.size >= 1 { step_stays_in_range(open[..open.size - 1], load) }
  if open.size >= 2 { step_stays_in_range(open[..open.size - 2], load) }
}

proof fn all_stay_in_range(open: [Int], loads: [Load]) {
  require are_loads(open)
  claim are_loads(open_after_all(open, loads)) and are_sizes(whole_cycles(open, loads))

  if loads.last() is some(last) {
    all_stay_in_range(open, loads[..loads.size - 1])
    step_stays_in_range(open_after_all(open, loads[..loads.size - 1]), last)
  }
}

proof fn step_lists_its_cycles(open: [Int], load: Int, size: Int) {
  claim closed_by(open, load, size) == cycles_closed(open, load).count_of(size)

  if open.size >= 1 { step_lists_its_cycles(open[..open.size - 1], load, size) }
  if open.size >= 2 { step_lists_its_cycles(open[..open.size - 2], load, size) }
}

proof fn all_cycles_are_listed(open: [Int], loads: [Int], size: Int) {
  claim closed_by_all(open, loads, size) == whole_cycles(open, loads).count_of(size)

  if loads.last() is some(last) {
    all_cycles_are_listed(open, loads[..loads.size - 1], size)
    step_lists_its_cycles(open_after_all(open, loads[..loads.size - 1]), last, size)
  }
}

spec fn total_by_size(keys: [Int], sizes: [Int], cost: fn(Int) -> Int) -> Int {
  last = keys.last() else return 0
  total_by_size(keys[..keys.size - 1], sizes, cost) + sizes.count_of(last) * cost(last)
}

proof fn one_more_by_size(keys: [Int], sizes: [Int], size: Int, cost: fn(Int) -> Int) {
  require every late in 0..keys.size {
    every early in 0..late { keys[early] != keys[late] }
  }

  claim total_by_size(keys, sizes + [size], cost)
    == total_by_size(keys, sizes, cost) + if keys.has(size) { cost(size) } else { 0 }

  if keys.size > 0 { one_more_by_size(keys[..keys.size - 1], sizes, size, cost) }
}

// Adding up size by size gives the same total as adding up cycle by cycle.
proof fn order_of_adding_is_ignored(keys: [Int], sizes: [Int], cost: fn(Int) -> Int) {
  require every late in 0..keys.size {
    every early in 0..late { keys[early] != keys[late] }
  }

  require every size in sizes { keys.has(size) }
  claim total_by_size(keys, sizes, cost) == sizes.sum(cost)

  if sizes.last() is some(last) {
    order_of_adding_is_ignored(keys, sizes[..sizes.size - 1], cost)
    one_more_by_size(keys, sizes[..sizes.size - 1], last, cost)
  }
}

proof fn entries_add_up_by_size(entries: [MapEntry<Int, Int>], sizes: [Int], cost: fn(Int) -> Int) {
  require every entry in entries { entry.value == sizes.count_of(entry.key) }
  claim entries.sum(entry => 2 * entry.value * cost(entry.key))
    == 2 * total_by_size(entries.map(entry => entry.key), sizes, cost)

  if entries.size > 0 {
    entries_add_up_by_size(entries[..entries.size - 1], sizes, cost)
  }
}

proof fn each_whole_cycle_costs_once(tally: Tally, loads: [Load], cost: fn(Int) -> Int) {
  require tally.counts(loads)
  claim tally.closed_cost(cost) == 2 * whole_cycles([], loads).sum(cost)

  sizes = whole_cycles([], loads)
  entries = tally.closed.entry_list()
  keys = entries.map(entry => entry.key)
  all_stay_in_range([], loads)
  prove every size: Int { tally.closed_of(size) == sizes.count_of(size) } by {
    all_cycles_are_listed([], loads, size)
  }

  order_of_adding_is_ignored(keys, sizes, cost)
  entries_add_up_by_size(entries, sizes, cost)
}

// What a later tally adds to a count is what its loads would have, one at a time.
pub proof fn each_half_cycle_costs_once(
  first: [Load],
  second: [Load],
  later: Tally,
  cost: fn(Int) -> Int,
) {
  require later.counts(second)

  spec open = open_after_all([], first)
  claim open_after_all([], first + second) == open_after_all(open, later.open)
  claim half_cycles(first + second).sum(cost)
    == half_cycles(first).sum(cost) + added_cost(open, later.open, cost) + later.closed_cost(cost)

  together = whole_cycles([], first + second)
  apart = whole_cycles([], first) + whole_cycles([], second) + whole_cycles(open, later.open)
  joining_is_exact(first, second)
  prove every size: Int { together.count_of(size) == apart.count_of(size) } by {
    // Joining is exact for each size's count, and each of the four lists has its count.
    all_cycles_are_listed([], first + second, size)
    all_cycles_are_listed([], first, size)
    all_cycles_are_listed([], second, size)
    all_cycles_are_listed(open, later.open, size)
  }

  all_stay_in_range([], first)
  all_stay_in_range([], second)
  all_stay_in_range([], first + second)
  all_stay_in_range(open, later.open)
  prove is_permutation(together, apart)
  permutation_sum(together, apart, cost)
  each_whole_cycle_costs_once(later, second, cost)
}

// No half cycle is a gain, and none costs less than a smaller one.
pub spec fn is_rising(cost: fn(Int) -> Int) -> Bool {
  every small: Size, large: Size { small > large or 0 <= cost(small) <= cost(large) }
}

// The open swings and the cycles that it closes, after one more load.
pub spec fn cost_after(open: [Int], load: Int, cost: fn(Int) -> Int) -> Int {
  swings(open_after(open, load)).sum(cost) + 2 * cycles_closed(open, load).sum(cost)
}

// A swing that goes further never costs less, even if it closes cycles on the way.
proof fn going_further_never_costs_less(open: [Int], tip: Int, load: Int, cost: fn(Int) -> Int) {
  require is_rising(cost), are_loads(open + [tip, load]), is_settled(open + [tip])
  require open.size >= 1, lies_between(open[open.size - 1], tip, load)
  claim cost_after(open, load, cost) >= swings(open + [tip]).sum(cost)

  count = open.size
  prove is_settled(open) and not extends_swing(open, load)
  if closes_cycle(open, load) {
    prove open[..count - 2] + [open[count - 2]] == open[..count - 1]
    going_further_never_costs_less(open[..count - 2], open[count - 2], load, cost)
    prove cost(distance(open[count - 1], tip)) <= cost(distance(open[count - 2], open[count - 1]))
  } else {
    prove cost(distance(open[count - 1], tip)) <= cost(distance(open[count - 1], load))
  }
}

proof fn step_never_costs_less(open: [Int], load: Int, cost: fn(Int) -> Int) {
  require is_rising(cost), are_loads(open + [load]), is_settled(open)
  claim cost_after(open, load, cost) >= swings(open).sum(cost)

  count = open.size
  if count == 0 or open[count - 1] == load { return }
  if extends_swing(open, load) {
    prove open[..count - 1] + [open[count - 1]] == open
    going_further_never_costs_less(open[..count - 1], open[count - 1], load, cost)
  } else if closes_cycle(open, load) {
    prove open[..count - 2] + [open[count - 2]] == open[..count - 1]
    going_further_never_costs_less(open[..count - 2], open[count - 2], load, cost)
    prove cost(distance(open[count - 2], open[count - 1])) >= 0
  } else {
    prove cost(distance(open[count - 1], load)) >= 0
  }
}

pub proof fn another_load_never_costs_less(loads: [Load], load: Load, cost: fn(Int) -> Int) {
  require is_rising(cost)
  claim half_cycles(loads + [load]).sum(cost) >= half_cycles(loads).sum(cost)

  all_stay_settled([], loads)
  all_stay_in_range([], loads)
  step_never_costs_less(open_after_all([], loads), load, cost)
}
