fn sample() -> Table {
  rows: List<Row> = [Row { range_kn: 10, cycles: 1000 }, Row { range_kn: 20, cycles: 100 }]
  Table { harmless_up_to_kn: 1, rows }
}

test "a cycle is charged at the next size up, or at the last row" {
  costs = [10, 11, 100, 101, 200, 201].map(size => sample().half_cycle_wear(size))
  (small, large) = (whole_life / 2000, whole_life / 200)
  expect costs == [0, small, small, large, large, large]
}

test "a rating adds up each band" {
  var rating = sample().empty_rating()
  for (size, count) in [(5, 7), (50, 600), (100, 400), (150, 99), (900, 1)] {
    sample().charge(edit rating, size, count)
  }

  expect rating == Rating { wear: whole_life, harmless: 7, by_row: [1000, 99], beyond: 1 }
  expect rating.half_cycles() == 1107
}

test "a table that's empty, out of order or too fine is refused" {
  text = each(
    `{"rows":[]}`,
    `{"rows":[{"range_kn":10,"cycles":0}]}`,
    `{"rows":[{"range_kn":0,"cycles":5}]}`,
    `{"rows":[{"range_kn":10.05,"cycles":5}]}`,
    `{"rows":[{"range_kn":10,"cycles":5},{"range_kn":10,"cycles":4}]}`,
    `{"rows":[{"range_kn":10,"cycles":5},{"range_kn":20,"cycles":6}]}`,
    `{"harmless_up_to_kn":10,"rows":[{"range_kn":10,"cycles":5}]}`,
  )
  expect json.try_decode<Table>(text) is none
}
