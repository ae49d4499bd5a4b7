import ./batch { Reading }
import ./endurance { Row, Table }
import ./rainflow { Load }
import ./times { second }

fn limits() -> Table {
  Table { rows: [Row { range_kn: 1, cycles: 1000 }, Row { range_kn: 10, cycles: 100 }] }
}

// Each batch is its number, and its readings as a second and a load. They may be 2 s apart.
fn tracker_of(batches: [(Int, List<(Int, Load)>)]) -> Tracker {
  var tracker = Tracker(2s, limits(), [])
  for (number, sent) in batches {
    readings = sent.map(((at, load)) => Reading { at: second(at), load })
    piece = Piece {
      batches: Numbers { first: number, last: number },
      stretch: Stretch(readings, 2s),
      outline: Outline(readings),
    }

    tracker.add(piece, is_excluded: false)
  }

  tracker
}

fn Tracker.at(self, time: Moment, upcoming: Upcoming?) -> Snapshot {
  @snapshot(@intake(time, upcoming), upcoming)
}

test "a swing from one batch to the next is counted" {
  seen = tracker_of([(1, [(0, 0), (1, 5)]), (2, [(2, 100), (3, 95)])]).at(second(3), none)
  expect seen.rating.by_row == [1, 1] and seen.monitored == 3s and seen.missing.is_empty()
}

test "nothing is counted across a missing batch" {
  seen = tracker_of([(1, [(0, 0), (1, 5)]), (4, [(2, 100), (3, 95)])]).at(second(3), none)
  expect seen.rating.by_row == [2, 0] and seen.monitored == 2s
  expect seen.missing == [Numbers { first: 2, last: 3 }]
}

test "a silence is counted across, but isn't monitored" {
  seen = tracker_of([(1, [(0, 0), (3, 100), (5, 95)])]).at(second(5), none)
  expect seen.rating.by_row == [1, 1] and seen.monitored == 2s
}

test "the time since the last reading is monitored only if the very next one came soon" {
  tracker = tracker_of([(1, [(0, 0), (1, 5)])])
  soon = tracker.at(second(2), Upcoming { batch: 2, at: second(3) })
  late = tracker.at(second(2), Upcoming { batch: 2, at: second(4) })
  skipped = tracker.at(second(2), Upcoming { batch: 3, at: second(3) })
  expect soon.monitored == 2s and late.monitored == 1s and skipped.monitored == 1s
  expect tracker.at(second(2), none).monitored == 1s
  expect skipped.missing == [Numbers { first: 2, last: 2 }]
}

test "only the first holes are listed" {
  tracker = tracker_of(List.filled_by(150, at => (2 * at + 2, [(at, 0)])))
  expect tracker.at(second(150), none).missing.size == 100
}
