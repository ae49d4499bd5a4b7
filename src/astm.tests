// A plain version of rainflow counting, from the steps in section 5.4.4 of ASTM E1049. It pairs by
// three points where the server pairs by four, and shares no code with it.

fn peaks_and_valleys(loads: [Int]) -> List<Int> {
  var distinct = List<Int>()
  for load in loads {
    if distinct.last() != load { distinct.push(load) }
  }

  var turns = List<Int>()
  for at, load in distinct {
    is_end = at == 0 or at == distinct.size - 1
    if is_end or (load > distinct[at - 1]) == (load > distinct[at + 1]) { turns.push(load) }
  }

  turns
}

// Returns how many half cycles there are of each size.
pub fn half_cycles(loads: [Int]) -> Map<Int, Int> {
  var halves = Map<Int, Int>(), points = List<Int>()
  for turn in peaks_and_valleys(loads) {
    points.push(turn)
    while points.size >= 3 {
      last = points.size - 1
      x = (points[last] - points[last - 1]).abs()
      y = (points[last - 1] - points[last - 2]).abs()
      if x < y { break }
      if points.size == 3 {
        halves.get_or_insert(y, 0) += 1  // Y has the starting point.
        _ = points.remove(0)
      } else {
        halves.get_or_insert(y, 0) += 2
        points.remove_range(last - 2, last)
      }
    }
  }

  for at in 1..points.size { halves.increment((points[at] - points[at - 1]).abs()) }
  halves
}
