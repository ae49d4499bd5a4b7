import random
import tasks
import server/private_rows { Private }
import server/saved_state
import ./access
import ./arrivals { Numbers }
import ./astm
import ./batch { Batch, BatchNumber, Reading }
import ./endurance { Rating, Row, Table, whole_life }
import ./history
import ./rainflow { Load }
import ./schedule { max_stages, Stage }
import ./state { Cable, GapMs, Note }
import ./outline { Outline }
import ./times { second }

// One cable. Its table stops at a size of 5, and a size of 1 is harmless.
fn new_cable(max_gap_ms: GapMs = 2000) -> (State, OpenCable) {
  rows: List<Row> = [Row { range_kn: 0.3, cycles: 50 }, Row { range_kn: 0.5, cycles: 5 }]
  settings = Cable { max_gap_ms, endurance: Table { harmless_up_to_kn: 0.1, rows } }
  var state = State {}
  state.cables.put(("b", "N1"), Private("b", settings))
  state.gauge_keys.put(("b", "N1"), "g")
  cable = access.gauged_cable(state, saved_state.fake_tx("key:g", second(0)), "b", "N1")
  (state, cable)
}

// A plain model of README.md's rules, which starts afresh for each question.
data Arrived { batch: Int, at: Moment, load: Int }
data Model { readings: List<Arrived>, spans: List<Span> = [] }

fn Model.is_excluded(self, reading: Arrived) -> Bool {
  @spans.any(span => span.from <= reading.at and reading.at <= span.until)
}

fn Model.counted(self) -> List<Arrived> { @readings.filter(reading => not @is_excluded(reading)) }

fn Model.has_hole_between(self, earlier: Arrived, later: Arrived) -> Bool {
  any number in earlier.batch + 1..later.batch { not @readings.any(it => it.batch == number) }
}

fn Model.half_cycles(self, until: Moment) -> List<Int> {
  counted = @counted()
  var runs = List<List<Int>>()
  for place, reading in counted {
    if reading.at > until { break }
    if place == 0 or @has_hole_between(counted[place - 1], reading) { runs.push([]) }
    runs[runs.size - 1].push(reading.load)
  }

  var sizes = List<Int>()
  for run in runs {
    for size, count in astm.half_cycles(run) { sizes.grow_by(count, size) }
  }

  sizes
}

fn Model.rating(self, until: Moment) -> Rating {
  sizes = @half_cycles(until)
  hundredths = sizes.sum(size => if size <= 1 { 0 } else if size <= 3 { 1 } else { 10 })
  Rating {
    wear: i128(hundredths) * i128(whole_life / 100),
    harmless: sizes.count(size => size <= 1),
    by_row: [sizes.count(size => size is 2 | 3), sizes.count(size => size is 4 | 5)],
    beyond: sizes.count(size => size > 5),
  }
}

// The readings are in order, and a sort keeps the earliest of a tie first.
fn Model.outline(self, until: Moment) -> Outline? {
  seen =
    @counted().filter(it => it.at <= until).map(it => Reading { at: it.at, load: Load(it.load) })
  lowest = try seen.sorted_by(reading => reading.load).first()
  Outline { count: seen.size, lowest, highest: seen.sorted_by(reading => -reading.load)[0] }
}

// Cuts the time at each reading, and asks of each part whether two readings vouch for it.
fn Model.unmonitored(self, from: Moment, until: Moment) -> Duration {
  counted = @counted()
  var cuts = counted.map(reading => reading.at).filter(at => from < at < until)
  cuts.push(until)

  var start = from, total = 0s
  for end in cuts {
    is_monitored = any next in 1..counted.size {
      counted[next - 1].at <= start
        and end <= counted[next].at
        and counted[next].at - counted[next - 1].at <= 2s
        and not @has_hole_between(counted[next - 1], counted[next])
    }

    if not is_monitored { total += end - start }
    start = end
  }

  total
}

// The batches that a later one shows to be missing, and that may have readings up to `until`.
fn Model.missing(self, until: Moment) -> List<Numbers> {
  var ranges = List<Numbers>()
  for number in 1..(@readings.last()?.batch else 0) {
    if @readings.any(it => it.batch == number or (it.batch < number and it.at >= until)) {
      continue
    }

    if ranges.last()?.last == number - 1 {
      ranges[ranges.size - 1].last = number
    } else {
      ranges.push(Numbers { first: number, last: number })
    }
  }

  ranges
}

fn Model.doubts(self, from: Moment, until: Moment) -> List<wear.Doubt> {
  var doubts = List<wear.Doubt>()
  is_unbroken =
    @counted().first() is some(first) and first.at <= from and @unmonitored(first.at, until) == 0s
  if not is_unbroken { doubts.push(:unmonitored_time) }
  if not @missing(until).is_empty() { doubts.push(:missing_batch) }
  if @half_cycles(until).any(size => size > 5) { doubts.push(:cycles_beyond_table) }
  doubts
}

// The figure leaves out the readings up to and including `counted_after`.
fn Model.expect_figure(
  self,
  figure: wear.Figure,
  counted_after: Moment,
  from: Moment,
  until: Moment,
) {
  expect figure.from == from and figure.until == until
  expect figure.wear == @rating(until).wear - @rating(counted_after).wear
  expect figure.half_cycles == @half_cycles(until).size - @half_cycles(counted_after).size
  expect figure.unmonitored == @unmonitored(from, until)
  expect figure.excluded
    == @readings.count(it => counted_after < it.at <= until and @is_excluded(it))
  expect figure.doubts == @doubts(from, until)
}

fn Model.expect_report(self, seen: wear.Report, stages: [Stage], until: Moment) {
  begun = stages.filter(stage => stage.starts_at < until)
  expect seen.stages.map(stage => stage.name) == begun.map(stage => stage.name)
  for place, stage in begun {
    end = if stage.ends_at is some(end) and end < until { end } else { until }
    @expect_figure(seen.stages[place].figure, stage.starts_at, stage.starts_at, end)
  }

  began = min(min(@counted().first()?.at else until, begun.first()?.starts_at else until), until)
  @expect_figure(seen.total, @readings[0].at - 1s, began, until)
  expect seen.wear_outside_stages() >= 0
  expect seen.latest.rating == @rating(until)
  expect seen.latest.missing == @missing(until)
  expect seen.latest.last_at == @counted().last_where(reading => reading.at <= until)?.at
  expect seen.latest.outline == @outline(until)
}

// Tries to withdraw a batch, and forgets it if it's a stray.
fn Model.expect_withdrawal(edit self, edit state: State, cable: OpenCable, number: Int) {
  note = Note { reason: "glitch", by: "ann", at: second(0) }
  numbers = @readings.map(reading => reading.batch)
  if not numbers.has(number) {
    expect history.withdraw(edit state, cable, number, note) fails :not_saved
  } else if numbers.max() == number and number > 1 and not numbers.has(number - 1) {
    _ = history.withdraw(edit state, cable, number, note)
    @readings.retain(reading => reading.batch != number)
  } else {
    expect history.withdraw(edit state, cable, number, note) fails :not_stray
  }
}

// Sends up to 40 batches in a random order, with holes, silences, repeats and withdrawals, and
// compares reports with the model's after each few, as received and with exclusions.
test "reports agree with a plain model as batches arrive" (seed: u32) {
  var rng = random.new(seed)
  batches = random_batches(edit rng)
  schedule = random_schedule(edit rng, batches)
  var order = List.filled_by(batches.size, at => at)
  if rng.below(2) == 0 { rng.shuffle(edit order) }

  (empty, cable) = new_cable()
  var state = empty, model = Model { readings: [] }
  for step, at in order {
    number = BatchNumber(at + 1)
    expect history.add(edit state, cable, number, batches[at]) == :saved
    expect history.add(edit state, cable, number, batches[at]) == :repeated
    for reading in batches[at].readings {
      model.readings.push(Arrived { batch: number, at: reading.at, load: reading.load })
    }

    model.readings.sort_by(reading => reading.at)
    chosen = if rng.below(2) == 0 { number } else { rng.below(batches.size + 2) }

    // The model needs at least one reading.
    if model.readings.any(reading => reading.batch != chosen) and rng.below(3) == 0 {
      model.expect_withdrawal(edit state, cable, chosen)
    }

    if step < order.size - 2 and rng.below(8) > 0 { continue }
    until = random_time(edit rng, batches)
    received = report(state, cable, [], schedule, until)
    model.expect_report(received, schedule.stages, until)

    spans = random_spans(edit rng, batches)
    seen = report(state, cable, spans, schedule, until)
    Model { ..model, spans }.expect_report(seen, schedule.stages, until)
    expect seen.latest.missing == received.latest.missing
    for place, stage in seen.stages {
      expect stage.figure.unmonitored >= received.stages[place].figure.unmonitored
    }

    expect history.last_number(state, cable) == model.readings.last()?.batch
  }
}

fn expect_same_without_summaries(state: State, cable: OpenCable, spans: [Span], times: [Moment]) {
  var plain = copy state
  plain.summaries.clear()
  expect snapshots(state, cable, spans, times) == snapshots(plain, cable, spans, times)
}

test "summaries of every level leave a report as it was" {
  set_time_limit(2m)
  count = 33_000
  var rng = random.new(7), order = List.filled_by(count, at => at + 1)
  rng.shuffle(edit order)

  (empty, cable) = new_cable()
  var state = empty
  for step, number in order {
    // One pair of readings in every three is too far apart.
    readings = List.filled_by(2, at => {
      Reading { at: second(4 * number + at * (1 + number % 3)), load: rng.below(30) }
    })

    _ = history.add(edit state, cable, BatchNumber(number), Batch { readings })
    if step != count - 20 and step != count - 1 { continue }
    times = List.filled_by(30, _ => second(rng.below(4 * count))).sorted()
    ends = List.filled_by(10, _ => second(rng.below(4 * count))).sorted()
    spans = List.filled_by(5, at => Span { from: ends[2 * at], until: ends[2 * at + 1] })
    expect_same_without_summaries(state, cable, [], times)
    expect_same_without_summaries(state, cable, [], [second(5 * count)])
    expect_same_without_summaries(state, cable, spans, times)
  }

  expect state.summaries.has(cable.block_key(32_768, 1))
  expect state.outlines.all().keys() == state.summaries.all().keys()
}

test "a block that's too varied to summarize is still counted" {
  set_time_limit(2m)
  (empty, cable) = new_cable()
  var state = empty
  for number in 1..=64 {
    // Each swing is larger than the last, so none ever closes.
    readings = List.filled_by(7000, at => {
      place = 7000 * number + at
      Reading { at: second(place), load: if at % 2 == 0 { place } else { -place } }
    })

    _ = history.add(edit state, cable, BatchNumber(number), Batch { readings })
  }

  expect state.summaries.size() == 8
  expect report(state, cable, [], Schedule(), second(999_999)).total.half_cycles == 64 * 7000 - 1
}

// Noise closes cycles of many sizes, and the other two leave every swing open.
type Fault = noise | growing_swings | shrinking_swings

fn faulty_load(fault: Fault, place: Int, edit rng: random.Rng) -> Int {
  side = if place % 2 == 0 { 1 } else { -1 }
  match fault {
    :noise => rng.below(2_000_001) - 1_000_000
    :growing_swings => side * place
    :shrinking_swings => side * (1_000_000 - place)
  }
}

test "a faulty gauge doesn't hold up a report of the most stages" {
  set_time_limit(2m)
  fault = each(Fault.all)
  (empty, cable) = new_cable()
  var state = empty, rng = random.new(7), schedule = Schedule()
  for number in 1..=64 {
    readings = List.filled_by(10_000, at => {
      place = 10_000 * number + at
      Reading { at: second(place), load: faulty_load(fault, place, edit rng) }
    })

    _ = history.add(edit state, cable, BatchNumber(number), Batch { readings })
  }

  // The work is all before the readings or all after them, so no stage has anything to count.
  work_began = each(0, 3_000_000)
  for at in 0..max_stages {
    starts_at = second(work_began + 2 * at)
    schedule.put(Stage { name: "s{at}", starts_at, ends_at: starts_at + 1s })
  }

  seen = tasks.isolated(limits: tasks.Limits { cpu: :total(1s) }, () => {
    report(state, cable, [], schedule, second(4_000_000))
  })

  expect seen.stages.size == max_stages and seen.wear_outside_stages() == seen.total.wear
}

test "an exclusion of nearly all of a history reads only the batches near its ends" {
  (empty, cable) = new_cable()
  var state = empty
  for number in 1..=1024 {
    readings = List.filled_by(3, at => Reading { at: second(3 * number + at), load: at })
    _ = history.add(edit state, cable, BatchNumber(number), Batch { readings })
  }

  // Reading one of these would panic.
  for number in 10..=1016 {
    stored = state.batches.get(cable.batch_key(number)) else panic("it was just added")
    state.batches.put(cable.batch_key(number), Private("another bridge", cable.open(stored)))
  }

  spans = [Span { from: second(4), until: second(3073) }]
  seen = report(state, cable, spans, Schedule(), second(9999))
  expect seen.total.excluded == 3070 and seen.total.half_cycles == 1
}

// Opening any later batch, or the summary of a later block, then panics.
fn forbid_reads_after(edit state: State, cable: OpenCable, last: Int) {
  for (key, stored) in state.batches.all().to_list() {
    if key.2 > last {
      state.batches.put(key, Private("another bridge", cable.open(stored)))
    }
  }

  for (key, stored) in state.summaries.all().to_list() {
    if key.3 > last {
      state.summaries.put(key, Private("another bridge", cable.open(stored)))
    }
  }
}

test "a report doesn't follow a long exclusion past its own end" {
  (empty, cable) = new_cable()
  var state = empty
  for number in 1..=100 {
    readings = List.filled_by(3, at => Reading { at: second(3 * number + at), load: at })
    if number % 8 != 0 {
      _ = history.add(edit state, cable, BatchNumber(number), Batch { readings })
    }
  }

  forbid_reads_after(edit state, cable, 2)
  spans = [Span { from: second(6), until: second(9999) }]
  expect report(state, cable, spans, Schedule(), second(7)).total.excluded == 2
}

// After `until`, all that matters is whether a counted reading comes soon, with no batch missing.
test "a report reads no further than it needs to tell whether its end was monitored" (seed: u32) {
  var rng = random.new(seed)
  (empty, cable) = new_cable(if rng.below(2) == 0 { 2000 } else { 86_400_000 })
  batches = random_batches(edit rng)
  var state = empty, model = Model { readings: [], spans: random_spans(edit rng, batches) }
  for at, batch in batches {
    if rng.below(8) == 0 { continue }
    _ = history.add(edit state, cable, BatchNumber(at + 1), batch)
    model.readings.append(batch.readings.map(it => Arrived {
      batch: at + 1,
      at: it.at,
      load: it.load,
    }))
  }

  schedule = random_schedule(edit rng, batches)
  for until in model.spans.flat_map(span => [span.from - 1us, span.from, span.until]) {
    later = model.readings.filter(reading => reading.at > until)
    decisive = later.first_where(reading => {
      not model.is_excluded(reading)
        or reading.at > until + cable.settings.max_gap()
        or model.has_hole_between(later[0], reading)
    }) else continue

    var fenced = copy state
    forbid_reads_after(edit fenced, cable, decisive.batch)
    expect report(fenced, cable, model.spans, schedule, until).latest
      == report(state, cable, model.spans, schedule, until).latest
  }
}

// The last two of these are silences.
const steps = [1us, 999us, 1500ms, 2s, 2_000_001us, 3s]

fn random_batches(edit rng: random.Rng) -> List<Batch> {
  (step_kinds, spread) = (steps.size - 2 * rng.below(2), 6 + rng.below(2))
  var batches = List<Batch>(), now = second(rng.below(3))
  for _ in 0..=rng.below(40) {
    var readings = List<Reading>()
    for _ in 0..=rng.below(3) {
      now += if rng.below(6) == 0 { steps[rng.below(step_kinds)] } else { 1s }
      readings.push(Reading { at: now, load: rng.below(spread) })
    }

    batches.push(Batch { readings })
  }

  batches
}

// A time that's exactly on a reading, or just beside one, or some way off.
fn random_time(edit rng: random.Rng, batches: [Batch]) -> Moment {
  readings = batches[rng.below(batches.size)].readings
  offsets = [0s, 0s, 0s, 1us, -1us, 400ms, 3s, -3s]
  readings[rng.below(readings.size)].at + offsets[rng.below(offsets.size)]
}

// Stages may touch or have time between them, and the last may have no end.
fn random_schedule(edit rng: random.Rng, batches: [Batch]) -> Schedule {
  var cuts = List.filled_by(rng.below(7), _ => random_time(edit rng, batches)).sorted()
  cuts.dedup()

  var schedule = Schedule()
  for at, starts_at in cuts {
    if rng.below(3) > 0 {
      schedule.put(Stage { name: "s{at}", starts_at, ends_at: cuts.get(at + 1) })
    }
  }

  schedule
}

// Spans may be one moment long, touch each other or cover whole blocks, and are in no order.
fn random_spans(edit rng: random.Rng, batches: [Batch]) -> List<Span> {
  var spans = List<Span>()
  for _ in 0..=rng.below(8) {
    from = if rng.below(4) == 0 and spans.last() is some(last) {
      last.until + 1us
    } else {
      random_time(edit rng, batches)
    }

    lengths = [0s, 0s, 0s, 1us, 1s, 2s, 5s, 40s]
    new = Span { from, until: from + lengths[rng.below(lengths.size)] }
    if not spans.any(other => other.overlaps(new)) { spans.push(new) }
  }

  spans
}
