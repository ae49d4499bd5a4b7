fn stage(name: Name, from: Int, to: Int?) -> Stage {
  Stage {
    name,
    starts_at: Moment.from_seconds(from),
    ends_at: to.map(end => Moment.from_seconds(end)),
  }
}

test "stages may touch, and are kept in order" {
  var schedule = Schedule()
  for next in [stage("c", 20, none), stage("a", 0, 10), stage("b", 10, 20)] { schedule.put(next) }
  expect schedule.stages.map(it => it.name) == ["a", "b", "c"]

  schedule.put(stage("a", -5, 10))
  expect schedule.stages == [stage("a", -5, 10), stage("b", 10, 20), stage("c", 20, none)]
}

test "a stage that overlaps another, or takes no time, is refused" {
  var schedule = Schedule()
  for next in [stage("a", 10, 20), stage("b", 30, none)] { schedule.put(next) }
  (from, to) = each((5, 11), (19, 25), (12, 13), (0, 25), (25, 31), (90, 99))
  expect schedule.put(stage("c", from, to)) fails :overlaps
  expect schedule.put(stage("a", 10, none)) fails :overlaps
  expect schedule.put(stage("c", 5, 5)) fails :ends_too_soon
}

test "a full schedule can still be corrected" {
  var schedule = Schedule { stages: List.filled_by(max_stages, at => stage("s{at}", at, at + 1)) }
  expect schedule.put(stage("more", -9, -8)) fails :too_many
  schedule.put(stage("s0", -9, -8))
}
