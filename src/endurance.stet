// The engineers' table of how many cycles of each size a cable can endure, and the wear that
// follows from it by Miner's rule: a cycle that can be endured n times uses 1/n of the cable's
// life.
import json { Json }
import ./rainflow { Tally }

// A cable's whole life, in the units that wear is counted in. With whole units, totals are exact.
pub const whole_life = 1_000_000_000_000_000_000

pub type Kilonewtons = Decimal(1)
pub type Range = Kilonewtons where 0 <= it <= 200_000
pub type CycleLimit = Int where 1 <= it <= 1_000_000_000_000_000

// The cable endures `cycles` cycles of up to `range_kn`, from valley to peak.
pub data Row { range_kn: Range, cycles: CycleLimit }

pub data Table { harmless_up_to_kn: Range = 0, rows: List<Row> }
  where 1 <= rows.size <= 200, "must have 1 to 200 rows",
    harmless_up_to_kn < rows[0].range_kn, "must have only rows above harmless_up_to_kn",
    is_in_order(rows), "must have rising ranges, and no more cycles for a larger range"

pub Table is Json

fn is_in_order(rows: [Row]) -> Bool {
  claim result == every late in 0..rows.size {
    every early in 0..late { rows[early].comes_before(rows[late]) }
  }

  for at in 1..rows.size {
    if not rows[at - 1].comes_before(rows[at]) { return false }
  }

  true
}

fn Row.comes_before(self, next: Row) -> Bool {
  @range_kn < next.range_kn and @cycles >= next.cycles
}

// Where a cycle falls in a table.
type Band = harmless | row(Size) | beyond

// A size is in tenths of a kilonewton, as rainflow counts it.
fn Table.band(self, size: Int) -> Band {
  if size <= @harmless_up_to_kn.units { return :harmless }
  at = @rows.partition_point(row => row.range_kn.units < size)
  if at < @rows.size { :row(at) } else { :beyond }
}

pub fn Table.half_cycle_wear(self, size: Int) -> Int {
  claim result == @cost(:wear, size)
  claim (result == 0) == (size <= @harmless_up_to_kn.units)

  // As many cycles as a row allows, of its size or larger, always use up the whole life.
  claim every row in @rows {
    if size >= row.range_kn.units { 2 * row.cycles * result >= whole_life }
  }

  // Between two rows, the larger one applies.
  claim every at in 1..@rows.size {
    if size > @rows[at - 1].range_kn.units { 2 * @rows[at].cycles * result >= whole_life }
  }

  // Rounding up adds less than one unit.
  claim every row in @rows {
    if size <= row.range_kn.units { 2 * row.cycles * (result - 1) < whole_life }
  }

  limit = match @band(size) {
    :harmless => return 0
    :row(at) => @rows[at].cycles
    :beyond => @rows[@rows.size - 1].cycles
  }

  whole_life.ceil_div(2 * limit)
}

// What some cycles come to. All the counts are of half cycles.
pub data Rating { wear: i128 = 0, harmless: Int = 0, by_row: List<Int>, beyond: Int = 0 }

pub fn Rating.half_cycles(self) -> Int { @harmless + @by_row.sum() + @beyond }

pub fn Table.empty_rating(self) -> Rating {
  claim every measure: Measure { result.amount(measure) == 0 }

  Rating { by_row: List.filled(@rows.size, 0) }
}

// Adds a tally's whole cycles to a rating that this table began.
pub fn Table.charge_closed(self, edit rating: Rating, tally: Tally) {
  claim rating.by_row.size == old rating.by_row.size
  claim every measure: Measure {
    rating.amount(measure)
      == (old rating).amount(measure) + tally.closed_cost(size => @cost(measure, size))
  }

  for size, count in tally.closed { @charge(edit rating, size, 2 * count) }
}

// Adds `count` half cycles of this size. A negative count takes them back.
pub fn Table.charge(self, edit rating: Rating, size: Int, count: Int) {
  claim rating.wear == old rating.wear + count * @half_cycle_wear(size)
  claim rating.by_row.size == old rating.by_row.size
  claim every measure: Measure {
    rating.amount(measure) == (old rating).amount(measure) + count * @cost(measure, size)
  }

  rating.wear += i128(count) * i128(@half_cycle_wear(size))
  match @band(size) {
    :harmless => rating.harmless += count
    :row(at) => rating.by_row[at] += count
    :beyond => rating.beyond += count
  }
}

// Each number that a rating has, so that a claim can be about them all.
pub type Measure = wear | half_cycles | harmless | row(Size) | beyond

pub spec fn Rating.amount(self, measure: Measure) -> Int {
  match measure {
    :wear => @wear
    :half_cycles => @harmless + @by_row.sum() + @beyond
    :harmless => @harmless
    :row(at) => @by_row.get(at) else 0
    :beyond => @beyond
  }
}

// What half a cycle of this size adds to that number.
pub spec fn Table.cost(self, measure: Measure, size: Int) -> Int {
  is_harmless = size <= @harmless_up_to_kn.units
  row = @rows.find_where(row => size <= row.range_kn.units)
  match measure {
    :wear => if is_harmless {
      0
    } else {
      whole_life.ceil_div(2 * @rows[row else @rows.size - 1].cycles)
    }
    :half_cycles => 1
    :harmless => if is_harmless { 1 } else { 0 }
    :row(at) => if not is_harmless and row == at { 1 } else { 0 }
    :beyond => if row is none { 1 } else { 0 }
  }
}

pub spec fn Table.cost_of_all(self, measure: Measure, sizes: [Int]) -> Int {
  sizes.sum(size => @cost(measure, size))
}

// Whether the rating is just what half cycles of these sizes come to.
pub spec fn Table.rates(self, rating: Rating, sizes: [Int]) -> Bool {
  every measure: Measure { rating.amount(measure) == @cost_of_all(measure, sizes) }
}

pub proof fn larger_cycles_never_cost_less(limits: Table, measure: Measure) {
  require measure is :wear | :half_cycles | :beyond
  claim rainflow.is_rising(size => limits.cost(measure, size))
}
