import random
import server/saved_state
import ./access
import ./astm
import ./batch { Reading }
import ./endurance { Row, Table, whole_life }
import ./schedule { Stage }
import ./state { Cable }

fn second(count: Int) -> Moment { Moment.from_seconds(count) }

// One cable, whose readings may be 2 s apart. Its table stops at a size of 5, and a size of 1 is
// harmless.
fn new_cable() -> (State, OpenCable) {
  rows: List<Row> = [Row { range_kn: 0.3, cycles: 50 }, Row { range_kn: 0.5, cycles: 5 }]
  settings = Cable { max_gap_ms: 2000, endurance: Table { harmless_up_to_kn: 0.1, rows } }
  var state = State {}
  state.cables.put(("b", "N1"), Private("b", settings))
  state.gauge_keys.put(("b", "N1"), "g")
  cable = access.gauged_cable(state, saved_state.fake_tx("key:g", second(0)), "b", "N1")
  (state, cable)
}

// A plain model of README.md's rules, which works in whole seconds and starts afresh for each
// question.
data Arrived { batch: Int, second: Int, load: Int }
data Model { readings: List<Arrived> }

fn Model.half_cycles(self, until: Int) -> List<Int> {
  var runs = List<List<Int>>()
  for at, reading in @readings {
    if reading.second > until { break }
    if at == 0 or reading.batch > @readings[at - 1].batch + 1 { runs.push([]) }
    runs[runs.size - 1].push(reading.load)
  }

  var sizes = List<Int>()
  for run in runs {
    for size, count in astm.half_cycles(run) { sizes.grow_by(count, size) }
  }

  sizes
}

fn Model.hundredths_of_life(self, until: Int) -> Int {
  @half_cycles(until).sum(size => if size <= 1 { 0 } else if size <= 3 { 1 } else { 10 })
}

fn Model.unmonitored_seconds(self, from: Int, until: Int) -> Int {
  var count = 0
  for start in from..until {
    is_monitored = any at in 1..@readings.size {
      @readings[at - 1].second <= start < @readings[at].second
        and @readings[at].second - @readings[at - 1].second <= 2
        and @readings[at].batch - @readings[at - 1].batch <= 1
    }

    if not is_monitored { count += 1 }
  }

  count
}

fn Model.is_complete(self, from: Int, until: Int) -> Bool {
  first = @readings.first() else return false
  first.batch == 1
    and first.second <= from
    and @unmonitored_seconds(first.second, until) == 0
    and @half_cycles(until).all(size => size <= 5)
}

// `counted_after` is the last second whose readings the figure leaves out.
fn Model.expect_figure(self, figure: wear.Figure, counted_after: Int, from: Int, until: Int) {
  expect figure.from == second(from) and figure.until == second(until)
  hundredths = @hundredths_of_life(until) - @hundredths_of_life(counted_after)
  expect figure.wear == i128(hundredths) * i128(whole_life / 100)
  expect figure.half_cycles == @half_cycles(until).size - @half_cycles(counted_after).size
  expect figure.unmonitored == @unmonitored_seconds(from, until) * 1s
  expect figure.doubts.is_empty() == @is_complete(from, until)
}

// Sends up to 40 batches in a random order, with holes, silences and repeats, and compares a report
// with the model's after each few.
test "reports agree with a plain model as batches arrive" (seed: u32) {
  var rng = random.new(seed)
  (batches, end) = random_batches(edit rng)
  (schedule, stages) = random_stages(edit rng, end)
  var order = List.filled_by(batches.size, at => at)
  if rng.below(2) == 0 { rng.shuffle(edit order) }

  (empty, cable) = new_cable()
  var state = empty, model = Model { readings: [] }
  for step, at in order {
    number = BatchNumber(at + 1)
    expect add(edit state, cable, number, batches[at]) == :saved
    expect add(edit state, cable, number, batches[at]) == :repeated
    for reading in batches[at].readings {
      model.readings.push(Arrived {
        batch: number,
        second: reading.at.seconds(),
        load: reading.load,
      })
    }

    if step < order.size - 2 and rng.below(8) > 0 { continue }
    model.readings.sort_by(reading => reading.second)
    until = rng.below(end + 3)
    seen = report(state, cable, schedule, second(until))

    begun = stages.filter(((from, _)) => from < until)
    expect seen.stages.size == begun.size
    for place, (from, to) in begun {
      model.expect_figure(seen.stages[place].figure, from, from, min(to, until))
    }

    began = min(min(model.readings[0].second, begun.first()?.0 else until), until)
    model.expect_figure(seen.total, -1, began, until)
    expect seen.wear_outside_stages() >= 0
  }
}

fn expect_same_without_summaries(state: State, cable: OpenCable, times: [Moment]) {
  var plain = copy state
  plain.summaries.clear()
  expect snapshots(state, cable, times) == snapshots(plain, cable, times)
}

test "summaries of every level leave a report as it was" {
  set_time_limit(2m)
  count = 33_000
  var rng = random.new(7), order = List.filled_by(count, at => at + 1)
  rng.shuffle(edit order)

  (empty, cable) = new_cable()
  var state = empty
  for step, number in order {
    // One pair of readings in every three is too far apart.
    readings = List.filled_by(2, at => {
      Reading { at: second(4 * number + at * (1 + number % 3)), load: rng.below(30) }
    })

    _ = add(edit state, cable, BatchNumber(number), Batch { readings })
    if step != count - 20 and step != count - 1 { continue }
    times = List.filled_by(30, _ => second(rng.below(4 * count))).sorted()
    expect_same_without_summaries(state, cable, times)
    expect_same_without_summaries(state, cable, [second(5 * count)])
  }

  expect state.summaries.has(cable.summary_key(32_768, 1))
}

test "a block that's too varied to summarize is still counted" {
  set_time_limit(2m)
  (empty, cable) = new_cable()
  var state = empty
  for number in 1..=64 {
    // Each swing is larger than the last, so none ever closes.
    readings = List.filled_by(7000, at => {
      place = 7000 * number + at
      Reading { at: second(place), load: if at % 2 == 0 { place } else { -place } }
    })

    _ = add(edit state, cable, BatchNumber(number), Batch { readings })
  }

  expect state.summaries.size() == 8
  expect report(state, cable, Schedule(), second(999_999)).total.half_cycles == 64 * 7000 - 1
}

// Also returns the second of the last reading.
fn random_batches(edit rng: random.Rng) -> (List<Batch>, Int) {
  (longest_step, spread) = (2 + rng.below(2), 6 + rng.below(2))
  var batches = List<Batch>(), now = rng.below(3)
  for _ in 0..=rng.below(40) {
    var readings = List<Reading>()
    for _ in 0..=rng.below(3) {
      now += if rng.below(6) == 0 { 1 + rng.below(longest_step) } else { 1 }
      readings.push(Reading { at: second(now), load: rng.below(spread) })
    }

    batches.push(Batch { readings })
  }

  (batches, now)
}

// Also returns each stage's start and end, in seconds.
fn random_stages(edit rng: random.Rng, end: Int) -> (Schedule, List<(Int, Int)>) {
  var schedule = Schedule(), stages = List<(Int, Int)>(), from = rng.below(6)
  for at in 0..rng.below(4) {
    to = from + 1 + rng.below(end / 2 + 1)
    schedule.put(Stage { name: "s{at}", starts_at: second(from), ends_at: second(to) })
    stages.push((from, to))
    from = to + rng.below(2) * rng.below(5)
  }

  (schedule, stages)
}
