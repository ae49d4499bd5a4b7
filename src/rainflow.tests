import ./astm

// With so few values, ties and flat stretches are common.
type Coarse = Int where -3 <= it <= 3

fn Tally.half_cycles(self) -> Map<Int, Int> {
  var halves = Map<Int, Int>()
  for size, count in @closed { halves[size] = 2 * count }
  for at in 1..@open.size { halves.increment((@open[at] - @open[at - 1]).abs()) }
  halves
}

test "the worked example in ASTM E1049" {
  tally = count_cycles([-2, 1, -3, 5, -1, 3, -4, 4, -2])
  expect tally.half_cycles() == Map.of_pairs([(3, 1), (4, 3), (6, 1), (8, 2), (9, 1)])
  expect tally.closed == Map.of_pairs([(4, 1)])
}

test "only peaks and valleys are kept" {
  expect count_cycles([0, 1, 1, 2, 5, 5, 4, 4, 3]).open == [0, 5, 3]
  expect count_cycles([7, 7, 7]).half_cycles().is_empty()
  expect count_cycles([]).half_cycles().is_empty()
}

test "a steady vibration doesn't pile up open peaks" {
  tally = count_cycles(List.filled_by(1001, at => if at % 2 == 0 { 0 } else { 10 }))
  expect tally.open.size == 3 and tally.half_cycles() == Map.of_pairs([(10, 1000)])
}

test "counts agree with the standard's own steps" (loads: List<Load>, coarse: List<Coarse>) {
  expect count_cycles(loads).half_cycles() == astm.half_cycles(loads.map(load => Int(load)))
  expect count_cycles(coarse.map(load => Load(load))).half_cycles()
    == astm.half_cycles(coarse.map(load => Int(load)))
}

test "batches that are counted apart add up to the whole" (batches: List<List<Coarse>>) {
  var joined = Tally {}, whole = Tally {}
  for batch in batches {
    joined.append(count_cycles(batch.map(load => Load(load))))
    for load in batch { whole.add(load) }
  }

  expect joined == whole
}
