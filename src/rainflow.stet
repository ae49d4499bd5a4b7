// Rainflow counting, by the four-point method. It gives the same counts as ASTM E1049.

// A cable's tension, in tenths of a kilonewton. A slack cable's gauge may read below zero.
pub type Load = Int where -1_000_000 <= it <= 1_000_000

// The count of an unbroken series of loads.
pub type Tally {
  // The peaks and valleys that aren't paired yet, oldest first, ending with the latest load. Each
  // swing from one to the next is half a cycle.
  pub readonly open: List<Load> = [],

  // How many whole cycles there have been of each size, from valley to peak.
  pub readonly closed: Map<Int, Int> = Map(),
}

pub fn Tally.add(edit self, load: Load) {
  while @open.last() is some(tip) {
    count = @open.size
    if load == tip { return }
    if count >= 2 and is_between(@open[count - 2], tip, load) {
      // The swing goes on, so the tip wasn't a peak or a valley.
      @open.truncate(count - 1)
    } else if count >= 3
        and is_between(@open[count - 3], @open[count - 2], load)
        and is_between(@open[count - 3], tip, load) {
      // The last swing is nested in a larger one, which makes it a whole cycle.
      @closed.increment((tip - @open[count - 2]).abs())
      @open.truncate(count - 2)
    } else {
      break
    }
  }

  @open.push(load)
}

// Adds the loads that `later` counted, without needing them. Its whole cycles stay as they are,
// whatever came before, so only its open peaks and valleys have to be counted again.
pub fn Tally.append(edit self, later: Tally) {
  for load in later.open { @add(load) }
  for size, count in later.closed { @closed.get_or_insert(size, 0) += count }
}

pub fn count_cycles(loads: [Load]) -> Tally {
  var tally = Tally {}
  for load in loads { tally.add(load) }
  tally
}

// How many half cycles there have been of each size. A whole cycle is two.
pub fn Tally.half_cycles(self) -> Map<Int, Int> {
  var halves = Map<Int, Int>()
  for size, count in @closed { halves[size] = 2 * count }
  for at in 1..@open.size { halves.increment((@open[at] - @open[at - 1]).abs()) }
  halves
}

fn is_between(from: Load, load: Load, to: Load) -> Bool { from <= load <= to or from >= load >= to }
