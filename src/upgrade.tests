import server/private_rows { Private }
import ./batch { Batch, Reading }
import ./endurance { Row, Table }
import ./history
import ./state { Cable }

// Two cables, with blocks of three sizes and a missing batch.
fn current_state() -> State {
  var state = State {}
  endurance = Table { rows: [Row { range_kn: 1, cycles: 1 }] }
  for name in ["N1", "N2"] {
    state.cables.put(("b", name), Private("b", Cable { max_gap_ms: 1000, endurance }))
    cable = access.cable_to_upgrade(state, "b", name)
    for number in 1..=600 {
      reading = Reading { at: Moment.from_seconds(number), load: number * 37 % 101 }
      if number != 530 {
        _ = history.add(edit state, cable, number, Batch { readings: [reading] })
      }
    }
  }

  state
}

test "an upgrade adds just the outlines that new batches get, wherever it was stopped" {
  expected = current_state()
  var state = copy expected
  for key in state.outlines.all().keys()[each(0, 5, 75, 100)..] { state.outlines.remove(key) }
  for name in ["N1", "N2"] {
    outline_blocks(edit state, "b", name, blocks_to_outline(state, "b", name))
    expect blocks_to_outline(state, "b", name).is_empty()
  }

  expect state.outlines.all().to_list() == expected.outlines.all().to_list()
  expect state.outlines.size() == 2 * (74 + 8 + 1)
}
