// Rainflow counting, by the four-point method. It gives the same counts as ASTM E1049.
part proofs/rainflow, proofs/half_cycles

import server/store

// A cable's tension, in tenths of a kilonewton. A slack cable's gauge may read below zero.
pub type Load = Int where -1_000_000 <= it <= 1_000_000

// The count of an unbroken series of loads.
pub type Tally {
  // The peaks and valleys that aren't paired yet, oldest first, ending with the latest load. Each
  // swing from one to the next is half a cycle.
  pub readonly open: List<Load> = [],

  // How many whole cycles there have been of each size, from valley to peak.
  pub readonly closed: Map<Int, Int> = Map(),
}

pub Tally is store.Row

pub fn Tally.add(edit self, load: Load) {
  claim @open == open_after(old @open, load)
  claim every size: Int {
    @closed_of(size) == (old self).closed_of(size) + closed_by(old @open, load, size)
  }

  loop {
    invariant open_after(@open, load) == open_after(old @open, load)
    invariant every size: Int {
      @closed_of(size) + closed_by(@open, load, size)
        == (old self).closed_of(size) + closed_by(old @open, load, size)
    }

    count = @open.size
    match next_step(@open, load) {
      :repeats => return
      :extends_swing => @open.truncate(count - 1)
      :closes_cycle => {
        @closed.get_or_insert((@open[count - 1] - @open[count - 2]).abs(), 0) += 1
        @open.truncate(count - 2)
      }
      :turns => break
    }
  }

  @open.push(load)
}

// What a load does to the open peaks and valleys.
pub type Step = repeats | extends_swing | closes_cycle | turns

pub inline fn next_step(open: [Load], load: Load) -> Step {
  count = open.size
  tip = open.last() else return :turns
  if load == tip { return :repeats }

  // The swing goes on, so the tip wasn't a peak or a valley.
  if count >= 2 and is_between(open[count - 2], tip, load) { return :extends_swing }

  // The last swing is nested in a larger one, which makes it a whole cycle.
  if count >= 3
      and is_between(open[count - 3], open[count - 2], load)
      and is_between(open[count - 3], tip, load) {
    return :closes_cycle
  }

  :turns
}

// Adds the loads that `later` counted, without needing them. Its whole cycles stay as they are,
// whatever came before, so only its open peaks and valleys have to be counted again.
pub fn Tally.append(edit self, later: Tally) {
  // Wherever the loads were split, the result is the count of them all.
  claim every first: List<Load>, second: List<Load> {
    if (old self).counts(first) and later.counts(second) { @counts(first + second) }
  } by {
    joining_is_exact(first, second)
  }

  claim @joins(old self, later)

  @add_all(later.open)
  @add_closed(later.closed)
}

fn Tally.add_all(edit self, loads: [Load]) {
  claim @open == open_after_all(old @open, loads)
  claim every size: Int {
    @closed_of(size) == (old self).closed_of(size) + closed_by_all(old @open, loads, size)
  }

  for load in loads { @add(load) }
}

fn Tally.add_closed(edit self, cycles: Map<Int, Int>) {
  claim @open == old @open
  claim every size: Int {
    @closed_of(size) == (old self).closed_of(size) + (cycles.get(size) else 0)
  }

  for size, count in cycles { @closed.get_or_insert(size, 0) += count }
}

pub fn count_cycles(loads: [Load]) -> Tally {
  claim result.counts(loads)

  var tally = Tally {}
  tally.add_all(loads)
  tally
}

fn is_between(from: Load, load: Load, to: Load) -> Bool { from <= load <= to or from >= load >= to }

// Whether this is the count of those loads, taken one at a time. Any loads have just one count.
pub spec fn Tally.counts(self, loads: [Int]) -> Bool {
  @open == open_after_all([], loads)
    and every size: Int { @closed_of(size) == closed_by_all([], loads, size) }
}

// Whether this is what `append` makes of those two.
pub spec fn Tally.joins(self, earlier: Tally, later: Tally) -> Bool {
  @open == open_after_all(earlier.open, later.open) and every size: Int {
    @closed_of(size)
      == earlier.closed_of(size)
        + later.closed_of(size)
        + closed_by_all(earlier.open, later.open, size)
  }
}

spec fn Tally.closed_of(self, size: Int) -> Int { @closed.get(size) else 0 }

// The size of each half cycle in these loads. A whole cycle is listed twice.
pub spec fn half_cycles(loads: [Load]) -> [Int] {
  whole_cycles([], loads) + whole_cycles([], loads) + swings(open_after_all([], loads))
}

// What its whole cycles come to, if half a cycle of each size costs `cost(size)`.
pub spec fn Tally.closed_cost(self, cost: fn(Int) -> Int) -> Int {
  @closed.entry_list().sum(entry => 2 * entry.value * cost(entry.key))
}

// How much more a count with these open peaks and valleys comes to after some more loads.
pub spec fn added_cost(open: [Int], loads: [Int], cost: fn(Int) -> Int) -> Int {
  2 * whole_cycles(open, loads).sum(cost)
    + swings(open_after_all(open, loads)).sum(cost)
    - swings(open).sum(cost)
}
