// These tests break each rule in `State.rules` on purpose. The routes never do, so nothing else
// would notice if a rule were weakened or removed.
import ./times { second }

// Returns whether the rules let `user_id` make this edit to the bridge "b", where Ann is the
// engineer and Bo is the contractor. Cable N1 has the key g1, batches 1 and 4, two summaries, an
// outline, a withdrawal and two exclusions, of which the first is lifted. Cable N3 has only the
// key g3, and N4 has nothing. The bridge has the stage A, and one record of a change.
fn is_allowed(user_id: Str, make_edit: fn(edit State)) -> Bool {
  var before = State {}
  before.bridges.put("b", Private("b", Bridge { name: "Narrows" }))
  before.roles.put(("b", "ann"), :engineer)
  before.roles.put(("b", "bo"), :contractor)
  before.cables.put(("b", "N1"), cable_of(1000, cycles: 1))
  before.gauge_keys.put(("b", "N1"), "g1")
  before.batches.put(("b", "N1", 1), batch_at(10))
  before.batches.put(("b", "N1", 4), batch_at(20))
  before.summaries.put(("b", "N1", 8, 1), summary())
  before.summaries.put(("b", "N1", 8, 17), summary())
  before.outlines.put(("b", "N1", 8, 17), Private("b", Outline(open_batch_at(40).readings)))
  before.withdrawals.put(("b", "N1", 1), record_of(9, 30))
  for id in [1, 2] { before.exclusions.put(("b", "N1", id), exclusion_at(id)) }
  before.lifts.put(("b", "N1", 1), Private("b", note_of("real")))
  for name in ["N3", "N4"] { before.cables.put(("b", name), cable_of(1000, cycles: 1)) }
  before.gauge_keys.put(("b", "N3"), "g3")
  before.set_stages([stage_of("A", 0)])
  before.record(1, "A", :stage(none, stage_of("A", 0)))

  var after = copy before, tx = saved_state.fake_tx(user_id, Moment.epoch())
  make_edit(edit after)
  saved_state.run_rules(before, after, edit tx)
  tx.broken_rule is none
}

fn table_of(cycles: endurance.CycleLimit) -> endurance.Table {
  endurance.Table { rows: [endurance.Row { range_kn: 1, cycles }] }
}

fn cable_of(max_gap_ms: GapMs, cycles: endurance.CycleLimit) -> Private<Cable> {
  Private("b", Cable { max_gap_ms, endurance: table_of(cycles) })
}

// It lasts for a second.
fn stage_of(name: Text, from: Int) -> Stage {
  Stage { name, starts_at: second(from), ends_at: second(from + 1) }
}

fn State.set_stages(edit self, stages: [Stage]) {
  var new = Schedule()
  for stage in stages {
    new.put(stage) catch _ { panic("the stages don't overlap") }
  }

  @schedules.put("b", Private("b", new))
}

fn State.record(edit self, id: Int, name: Str, versions: Versions, owner: Str = "b") {
  @changes.put(("b", id), Private(owner, Change { name, versions, by: "ann", at: Moment.epoch() }))
}

// Its readings are at `second(from)`, and a second later.
fn open_batch_at(from: Int) -> Batch {
  readings = List.filled_by(2, at => batch.Reading { at: second(from + at), load: 0 })
  Batch { readings }
}

fn batch_at(from: Int) -> Private<Batch> { Private("b", open_batch_at(from)) }

fn note_of(reason: Reason) -> Note { Note { reason, by: "ann", at: Moment.epoch() } }

fn exclusion_at(from: Int) -> Private<Exclusion> {
  at = second(from)
  Private("b", Exclusion { span: Span { from: at, until: at }, note: note_of("noise") })
}

fn record_of(number: Int, from: Int, owner: Str = "b") -> Private<Withdrawal> {
  note = note_of("glitch")
  Private(owner, Withdrawal { number, batch: open_batch_at(from), note })
}

// Removes N1's batch `number`, and saves the record under `id`.
fn State.move_to(edit self, id: Int, number: Int, record: Private<Withdrawal>) {
  @batches.remove(("b", "N1", number))
  @withdrawals.put(("b", "N1", id), record)
}

fn summary() -> Private<Stretch> {
  Private("b", Stretch([batch.Reading { at: Moment.epoch(), load: 0 }], 1s))
}

fn is_only_for_engineers(make_edit: fn(edit State)) -> Bool {
  is_allowed("ann", make_edit) and not is_allowed("bo", make_edit) and not is_allowed("", make_edit)
}

test "only an admin adds a bridge" {
  expect not is_allowed("ann", state => state.bridges.put("c", Private("c", Bridge { name: "C" })))
}

test "only its engineers change a bridge" {
  expect is_only_for_engineers(state => state.roles.put(("b", "bo"), :engineer))
  expect is_only_for_engineers(state => {
    state.set_stages([])
    state.record(2, "A", :stage(stage_of("A", 0), none))
  })

  expect is_only_for_engineers(state => state.record(2, "A", :stage(none, none)))
  expect is_only_for_engineers(state => state.gauge_keys.remove(("b", "N1")))
  expect is_only_for_engineers(state => {
    state.cables.put(("b", "N1"), cable_of(1000, cycles: 2))
    state.record(2, "N1", :endurance(table_of(1), table_of(2)))
  })

  expect is_only_for_engineers(state => state.cables.put(("b", "N2"), cable_of(5, cycles: 2)))
  expect is_only_for_engineers(state => state.cables.remove(("b", "N4")))
  expect is_only_for_engineers(state => state.move_to(2, 4, record_of(4, 20)))
  expect is_only_for_engineers(state => state.exclusions.put(("b", "N1", 3), exclusion_at(3)))
  expect is_only_for_engineers(
    state => state.lifts.put(("b", "N1", 2), Private("b", note_of("real")))
  )
  expect not is_allowed("key:g1", state => state.move_to(2, 4, record_of(4, 20)))
}

test "only its gauge adds to a cable's readings" {
  expect not is_allowed("ann", state => state.summaries.put(("b", "N1", 8, 9), summary()))
  expect is_allowed("key:g1", state => state.batches.put(("b", "N1", 2), batch_at(12)))
  expect not is_allowed("key:g1", state => state.batches.put(("b", "N2", 2), batch_at(12)))
  expect not is_allowed(
    each("key:g2", "ann"),
    state => state.batches.put(("b", "N1", 2), batch_at(12)),
  )
}

test "a summary or a withdrawal is never changed or removed" {
  expect not is_allowed("key:g1", state => state.summaries.remove(("b", "N1", 8, 1)))
  expect not is_allowed("ann", state => state.withdrawals.remove(("b", "N1", 1)))
  expect not is_allowed("ann", state => state.withdrawals.put(("b", "N1", 1), record_of(9, 31)))
}

test "an outline is of a summarized block, and never changes" {
  saved = Private("b", Outline(open_batch_at(10).readings))
  expect is_allowed("key:g1", state => state.outlines.put(("b", "N1", 8, 1), saved))
  expect not is_allowed("key:g1", state => state.outlines.put(("b", "N1", 8, 9), saved))
  expect not is_allowed("key:g1", state => state.outlines.put(("b", "N1", 8, 17), saved))
  expect not is_allowed("key:g1", state => state.outlines.remove(("b", "N1", 8, 17)))
}

test "a batch never changes, and only a stray is removed, into a record" {
  user_id = each("key:g1", "ann")
  expect not is_allowed(user_id, state => state.batches.put(("b", "N1", 1), batch_at(9)))
  expect not is_allowed(user_id, state => state.batches.remove(("b", "N1", each(1, 4))))
  expect not is_allowed(user_id, state => state.move_to(2, 1, record_of(1, 10)))
  expect not is_allowed(user_id, state => state.move_to(2, 4, record_of(4, 21)))
  expect not is_allowed(user_id, state => state.move_to(2, 4, record_of(5, 20)))
  expect not is_allowed(user_id, state => state.move_to(2, 4, record_of(4, 20, owner: "c")))
}

test "a withdrawal has the next id, and removes a batch" {
  expect not is_allowed("ann", state => state.withdrawals.put(("b", "N1", 2), record_of(4, 20)))
  expect not is_allowed("ann", state => {
    state.move_to(2, 4, record_of(4, 20))
    state.withdrawals.put(("b", "N1", 3), record_of(4, 20))
  })
}

test "an exclusion has the next id, and never changes" {
  expect not is_allowed(
    "ann",
    state => state.exclusions.put(("b", "N1", each(0, 2, 4)), exclusion_at(3)),
  )
  expect not is_allowed("ann", state => state.exclusions.remove(("b", "N1", 2)))
}

test "a lift is of an exclusion, and never changes" {
  lift = Private("b", note_of("another reason"))
  expect not is_allowed("ann", state => state.lifts.put(("b", "N1", each(1, 3)), lift))
  expect not is_allowed("ann", state => state.lifts.remove(("b", "N1", 1)))
}

test "a change's record has the next id, and lasts" {
  expect not is_allowed("ann", state => state.record(each(0, 1, 3), "A", :stage(none, none)))
  expect not is_allowed("ann", state => state.changes.remove(("b", 1)))
}

type Flaw = unsaved | wrong_name | wrong_before | wrong_after | unreadable

test "a replaced table leaves a record of both" {
  flaw = each(Flaw.all)
  expect not is_allowed("ann", state => {
    state.cables.put(("b", "N1"), cable_of(1000, cycles: 2))
    match flaw {
      :unsaved => {}
      :wrong_name => state.record(2, "N3", :endurance(table_of(1), table_of(2)))
      :wrong_before => state.record(2, "N1", :endurance(table_of(3), table_of(2)))
      :wrong_after => state.record(2, "N1", :endurance(table_of(1), table_of(3)))
      :unreadable => state.record(2, "N1", :endurance(table_of(1), table_of(2)), owner: "c")
    }
  })
}

test "a changed stage leaves a record of both" {
  (flaw, was, now) = (each(Flaw.all), stage_of("A", 0), stage_of("A", 1))
  expect not is_allowed("ann", state => {
    state.set_stages([now])
    match flaw {
      :unsaved => {}
      :wrong_name => state.record(2, "B", :stage(was, now))
      :wrong_before => state.record(2, "A", :stage(none, now))
      :wrong_after => state.record(2, "A", :stage(was, none))
      :unreadable => state.record(2, "A", :stage(was, now), owner: "c")
    }
  })

  expect not is_allowed("ann", state => state.schedules.remove("b"))
  expect not is_allowed("ann", state => {
    state.set_stages([now, stage_of("B", 5)])
    state.record(2, "A", :stage(was, now))
  })
}

test "a cable keeps its max_gap_ms" {
  changed = cable_of(each(999, 1001), cycles: 1)
  expect not is_allowed("ann", state => state.cables.put(("b", "N1"), changed))
}

fn State.remove_with_key(edit self, cable: Str) {
  @cables.remove(("b", cable))
  @gauge_keys.remove(("b", cable))
}

test "a removed cable leaves no batch, record or key behind" {
  expect not is_allowed("ann", state => state.cables.remove(("b", each("N1", "N3"))))
  expect not is_allowed("ann", state => state.remove_with_key("N1"))
  expect is_allowed("ann", state => state.remove_with_key("N3"))
}

test "a key or an exclusion is of a cable that exists" {
  (cable, exists) = each(("N4", true), ("N5", false))
  expect is_allowed("ann", state => state.gauge_keys.put(("b", cable), "g4")) == exists
  expect is_allowed("ann", state => state.exclusions.put(("b", cable, 1), exclusion_at(1)))
    == exists
}

test "a cable's batches are numbered in the order of their times" {
  for from in 5..25 {
    is_saved = is_allowed("key:g1", state => state.batches.put(("b", "N1", 3), batch_at(from)))
    expect is_saved == (12 <= from <= 18)
  }

  expect is_allowed("key:g1", state => state.batches.put(("b", "N1", 5), batch_at(22)))
  expect not is_allowed("key:g1", state => state.batches.put(("b", "N1", 5), batch_at(21)))
}
