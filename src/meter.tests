import ./astm
import ./endurance { Row, Table }

fn limits() -> Table {
  rows: List<Row> = [Row { range_kn: 10, cycles: 1000 }, Row { range_kn: 20, cycles: 100 }]
  Table { harmless_up_to_kn: 1, rows }
}

// With so few levels, ties are common. Their swings fall in every band of the table.
type Level = Int where 0 <= it <= 8

fn load_at(level: Level) -> Load { level * level * 5 }

test "the rating so far agrees with the standard's own steps" (batches: List<List<Level>>) {
  var meter = Meter(limits()), loads = List<Int>()
  for batch in batches {
    meter.append(rainflow.count_cycles(batch.map(load_at)))
    for level in batch { loads.push(load_at(level)) }

    var expected = limits().empty_rating()
    for size, count in astm.half_cycles(loads) { limits().charge(edit expected, size, count) }
    expect meter.rating == expected
  }
}

// A stage's wear is the difference of two totals, so this is why it's never negative.
test "another reading never lowers the wear" (levels: List<Level>) {
  var meter = Meter(limits()), wear: i128 = 0
  for level in levels {
    meter.add(load_at(level))
    expect meter.rating.wear >= wear
    wear = meter.rating.wear
  }
}
