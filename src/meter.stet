// Charges a cable's cycles as they're counted, so that its wear so far is always at hand.
import ./endurance { Measure, Rating }
import ./rainflow { Load, Tally }

pub type Meter {
  pub readonly limits: endurance.Table,

  // The peaks and valleys that later loads may still pair, as in a `Tally`.
  pub readonly open: List<Load> = [],

  // What all the cycles so far come to, with each open swing as half a cycle.
  pub readonly rating: Rating,
}

pub fn Meter.new(limits: endurance.Table) -> Meter {
  claim identical(result.limits, limits) and result.counts([], [])

  Meter { limits, rating: limits.empty_rating() }
}

// Begins a new run of loads. The swings that were open stay half cycles.
pub fn Meter.restart(edit self) {
  claim identical(self, Meter { ..old self, open: [] })

  @open.clear()
}

// Adds the loads that `later` counted, as `Tally.append` does.
pub fn Meter.append(edit self, later: Tally) {
  claim identical(@limits, old @limits)
  claim @open == rainflow.open_after_all(old @open, later.open)
  claim every measure: Measure {
    @rating.amount(measure)
      == (old @rating).amount(measure)
        + rainflow.added_cost(old @open, later.open, size => @limits.cost(measure, size))
        + later.closed_cost(size => @limits.cost(measure, size))
  }

  @add_all(later.open)
  @limits.charge_closed(edit @rating, later)
}

fn Meter.add_all(edit self, loads: [Load]) {
  claim identical(@limits, old @limits)
  claim @open == rainflow.open_after_all(old @open, loads)
  claim every measure: Measure {
    @rating.amount(measure)
      == (old @rating).amount(measure)
        + rainflow.added_cost(old @open, loads, size => @limits.cost(measure, size))
  }

  for load in loads { @add(load) }
}

fn Meter.add(edit self, load: Load) {
  claim identical(@limits, old @limits)
  claim @open == rainflow.open_after(old @open, load)
  claim every measure: Measure {
    @rating.amount(measure) == (old self).amount_after(measure, load)
  }

  loop {
    invariant identical(@limits, old @limits)
    invariant rainflow.open_after(@open, load) == rainflow.open_after(old @open, load)
    invariant every measure: Measure {
      @amount_after(measure, load) == (old self).amount_after(measure, load)
    }

    count = @open.size
    match rainflow.next_step(@open, load) {
      :repeats => return
      :extends_swing => {
        // The longer swing is charged in its place.
        @charge_swing(count - 1, -1)
        @open.truncate(count - 1)
      }
      :closes_cycle => {
        // The cycle gets its second half, and the swing that led to it goes on.
        @charge_swing(count - 1, 1)
        @charge_swing(count - 2, -1)
        @open.truncate(count - 2)
      }
      :turns => break
    }
  }

  @open.push(load)
  if @open.size >= 2 { @charge_swing(@open.size - 1, 1) }
}

// Adds `count` half cycles, each as large as the swing that ends at `open[end]`.
fn Meter.charge_swing(edit self, end: Int, count: Int) {
  @limits.charge(edit @rating, (@open[end] - @open[end - 1]).abs(), count)
}

// What that number will be after one more load.
spec fn Meter.amount_after(self, measure: Measure, load: Load) -> Int {
  @rating.amount(measure)
    + rainflow.cost_after(@open, load, size => @limits.cost(measure, size))
    - @limits.cost_of_all(measure, rainflow.swings(@open))
}

// Whether it has charged just the half cycles of the runs that `ended`, and those of this `run`.
pub spec fn Meter.counts(self, ended: [Int], run: [Load]) -> Bool {
  @open == rainflow.open_after_all([], run)
    and @limits.rates(@rating, ended + rainflow.half_cycles(run))
}
