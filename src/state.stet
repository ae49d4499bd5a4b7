// The stored data, and the rules that every change to it has to pass.
import json { Json }
import server/private_rows { Private }
import server/saved_state { Tx }
import server/store
import ./archive { Archive, BatchKey }
import ./batch { Batch }
import ./endurance
import ./outline { Outline }
import ./schedule { Schedule, Stage }
import ./span { Span }
import ./stretch { Stretch }

pub const admin_role = 1

pub type Title = Text where 1 <= it.char_count() <= 200
pub data Bridge { name: Title }

pub type Role = engineer | contractor | owner
pub Role is Json

pub data RoleIndexes { member: store.Index<Text> }

pub RoleIndexes is store.Indexes<(Text, Text), Role> {
  fn add_keys(edit self, key: (Text, Text), _role: Role) { @member.add(key.1) }
}

pub type GapMs = Int where 1 <= it <= 86_400_000

// The time between two readings counts as monitored if it's no more than `max_gap_ms`.
pub data Cable { max_gap_ms: GapMs, endurance: endurance.Table }

pub fn Cable.max_gap(self) -> Duration {
  // The claims on reports call this too, so they wouldn't notice a wrong unit.
  claim result.micros() == 1000 * @max_gap_ms

  Duration.from_ms(@max_gap_ms)
}

pub type Reason = Text
  where not it.is_blank() and it.char_count() <= 500,
    "must have 1 to 500 characters, and can't be blank"

// Why something was withdrawn, excluded or lifted, the name of the engineer who did it, and when.
pub data Note { reason: Reason, by: Text, at: Moment }

pub fn Note.new(tx: Tx, reason: Reason) -> Note { Note { reason, by: author_of(tx), at: tx.now } }

pub fn author_of(tx: Tx) -> Text {
  engineer = tx.members.get(tx.user_id) else panic("accounts are never removed")
  engineer.name
}

// The record of a batch that's no longer counted.
pub data Withdrawal { number: Int, batch: Batch, note: Note }

// The record of a span whose readings aren't counted, unless it has been lifted.
pub data Exclusion { span: Span, note: Note }

// A cable's table or a stage, before and after a change.
pub type Versions =
  | endurance(before: endurance.Table, after: endurance.Table)
  | stage(before: Stage?, after: Stage?)

// The record of a change to the cable or the stage that has this name.
pub data Change { name: Text, versions: Versions, by: Text, at: Moment }

// Every key begins with a bridge's id, which is also the owner of a `Private` row.
pub type State {
  pub bridges: store.Table<Text, Private<Bridge>> = store.Table(),
  pub schedules: store.Table<Text, Private<Schedule>> = store.Table(),

  // By bridge and member.
  pub roles: store.Table<(Text, Text), Role, store.InMemory, RoleIndexes> = store.Table(),

  // By bridge and name.
  pub cables: store.Table<(Text, Text), Private<Cable>> = store.Table(),

  // The id of each gauge's API key, by bridge and cable.
  pub gauge_keys: store.Table<(Text, Text), Text> = store.Table(),

  // By bridge, cable and number.
  pub batches: store.Table<(Text, Text, Int), Private<Batch>, store.OnDisk> = store.Table(),

  // Blocks of batches, by bridge, cable, how many batches and the first one's number.
  pub summaries: store.Table<(Text, Text, Int, Int), Private<Stretch>, store.OnDisk> =
    store.Table(),

  // The same blocks, by the same keys.
  pub outlines: store.Table<(Text, Text, Int, Int), Private<Outline>, store.OnDisk> = store.Table(),

  // By bridge, cable and id. Each cable's ids are 1, 2, 3 and so on.
  pub withdrawals: store.Table<(Text, Text, Int), Private<Withdrawal>, store.OnDisk> =
    store.Table(),

  // These are numbered in the same way, and a lift has the key of its exclusion.
  pub exclusions: store.Table<(Text, Text, Int), Private<Exclusion>, store.OnDisk> = store.Table(),
  pub lifts: store.Table<(Text, Text, Int), Private<Note>, store.OnDisk> = store.Table(),

  // By bridge and id. Each bridge's ids are 1, 2, 3 and so on.
  pub changes: store.Table<(Text, Int), Private<Change>, store.OnDisk> = store.Table(),
}

pub State is store.Tables

pub const database = saved_state.Database<State>.new()

// An admin is an engineer on every bridge, so that no bridge is ever left without one.
pub fn State.role_of(self, member: Str, server_role: Int, bridge: Str) -> Role? {
  if not @bridges.has(bridge) { return none }
  if server_role >= admin_role { :engineer } else { @roles.get((bridge, member)) }
}

pub fn State.is_engineer(self, tx: Tx, bridge: Str) -> Bool {
  @role_of(tx.user_id, tx.role, bridge) == :engineer
}

pub fn State.is_gauge(self, tx: Tx, bridge: Str, cable: Str) -> Bool {
  @gauge_keys.get((bridge, cable)) is some(id) and tx.user_id == "key:{id}"
}

// A stray is a cable's highest batch, if the one just below it is missing.
pub fn State.is_stray(self, bridge: Str, cable: Str, number: Int) -> Bool {
  number > 1
    and @batches.has((bridge, cable, number))
    and not @batches.has((bridge, cable, number - 1))
    and archive.first_from(@batches, bridge, cable, number + 1) is none
}

pub fn State.withdrawal_count(self, bridge: Str, cable: Str) -> Int {
  @withdrawals.count_under((bridge, cable))
}

pub fn State.exclusion_count(self, bridge: Str, cable: Str) -> Int {
  @exclusions.count_under((bridge, cable))
}

pub fn State.change_count(self, bridge: Str) -> Int { @changes.count_under(bridge) }

// Whether the cable has a batch or a record, which the bridge's people must always be able to read.
pub fn State.has_history(self, bridge: Str, cable: Str) -> Bool {
  // A rule and a route both call this, so neither would notice if it overlooked a row.
  claim result == not @is_bare(bridge, cable)

  @batches.count_under((bridge, cable)) > 0
    or @withdrawal_count(bridge, cable) > 0
    or @exclusion_count(bridge, cable) > 0
}

pub State is saved_state.Stored {
  keeps_members = true

  fn rules(before: State, after: State, edit tx: Tx) {
    // A new table won't compile until it's listed here.
    State {
      bridges,
      schedules,
      roles,
      cables,
      gauge_keys,
      batches,
      summaries,
      outlines,
      withdrawals,
      exclusions,
      lifts,
      changes,
    } = after

    by_admin = bridges.all_changes(before.bridges, (_, _, _) => tx.role >= admin_role)
    tx.guard_rule("only an admin adds a bridge", by_admin)

    by_engineer = roles.all_changes(
      before.roles,
      ((bridge, _), _, _) => before.is_engineer(tx, bridge),
    )
      and cables.all_changes(before.cables, ((bridge, _), _, _) => before.is_engineer(tx, bridge))
      and schedules.all_changes(before.schedules, (bridge, _, _) => before.is_engineer(tx, bridge))
      and gauge_keys.all_changes(
        before.gauge_keys,
        ((bridge, _), _, _) => before.is_engineer(tx, bridge),
      )
      and withdrawals.all_changes(
        before.withdrawals,
        ((bridge, _, _), _, _) => before.is_engineer(tx, bridge),
      )
      and exclusions.all_changes(
        before.exclusions,
        ((bridge, _, _), _, _) => before.is_engineer(tx, bridge),
      )
      and lifts.all_changes(before.lifts, ((bridge, _, _), _, _) => before.is_engineer(tx, bridge))
      and changes.all_changes(before.changes, ((bridge, _), _, _) => before.is_engineer(tx, bridge))
    kept_by_engineer = tx.keeps_rule("only its engineers change a bridge", by_engineer)
    proved require kept_by_engineer

    by_gauge = batches.all_changes(
      before.batches,
      ((bridge, cable, _), _, now) => now is none or before.is_gauge(tx, bridge, cable),
    )
      and summaries.all_changes(
        before.summaries,
        ((bridge, cable, _, _), _, _) => before.is_gauge(tx, bridge, cable),
      )
    kept_by_gauge = tx.keeps_rule("only its gauge adds to a cable's readings", by_gauge)
    proved require kept_by_gauge

    is_final = summaries.all_old_rows(before.summaries, _ => false)
      and withdrawals.all_old_rows(before.withdrawals, _ => false)
    kept_is_final = tx.keeps_rule("a summary or a withdrawal is never changed or removed", is_final)
    proved require kept_is_final

    is_beside_summary =
      outlines.all_changes(before.outlines, (key, was, _) => { was is none and summaries.has(key) })

    kept_is_beside_summary =
      tx.keeps_rule("an outline is of a summarized block, and never changes", is_beside_summary)
    proved require kept_is_beside_summary

    is_kept = batches.all_changes(before.batches, ((bridge, cable, number), was, now) => {
      stored = was else return true
      id = before.withdrawal_count(bridge, cable) + 1
      now is none
        and before.is_stray(bridge, cable, number)
        and withdrawals.get((bridge, cable, id)) is some(record)
        and is_record_of(record, bridge, number, stored)
    })

    kept_is_kept =
      tx.keeps_rule("a batch never changes, and only a stray is removed, into a record", is_kept)
    proved require kept_is_kept

    // By the rule above, the record is then of the batch that was removed.
    is_moved = withdrawals.all_changes(before.withdrawals, ((bridge, cable, id), _, _) => {
      id == before.withdrawal_count(bridge, cable) + 1
        and batches.count_under((bridge, cable)) < before.batches.count_under((bridge, cable))
    })

    kept_is_moved = tx.keeps_rule("a withdrawal has the next id, and removes a batch", is_moved)
    proved require kept_is_moved

    is_next = exclusions.all_changes(before.exclusions, ((bridge, cable, id), was, _) => {
      was is none and id == before.exclusion_count(bridge, cable) + 1
    })

    kept_is_next = tx.keeps_rule("an exclusion has the next id, and never changes", is_next)
    proved require kept_is_next

    is_lifted_once =
      lifts.all_changes(before.lifts, (key, was, _) => was is none and exclusions.has(key))
    kept_is_lifted_once =
      tx.keeps_rule("a lift is of an exclusion, and never changes", is_lifted_once)
    proved require kept_is_lifted_once

    is_appended = changes.all_changes(before.changes, ((bridge, id), was, _) => {
      was is none and id == before.change_count(bridge) + 1
    })

    kept_is_appended = tx.keeps_rule("a change's record has the next id, and lasts", is_appended)
    proved require kept_is_appended

    shows_table = cables.all_changes(before.cables, ((bridge, cable), was, now) => {
      record = changes.get((bridge, before.change_count(bridge) + 1))
      accounts_for_table(record, bridge, cable, was, now)
    })

    kept_shows_table = tx.keeps_rule("a replaced table leaves a record of both", shows_table)
    proved require kept_shows_table

    shows_stage = schedules.all_changes(before.schedules, (bridge, was, now) => {
      record = changes.get((bridge, before.change_count(bridge) + 1))
      accounts_for_stages(record, bridge, was, now)
    })

    kept_shows_stage = tx.keeps_rule("a changed stage leaves a record of both", shows_stage)
    proved require kept_shows_stage

    // Saved summaries were made with the cable's `max_gap_ms`.
    is_lasting =
      cables.all_changes(before.cables, ((bridge, _), was, now) => keeps_max_gap(bridge, was, now))
    kept_is_lasting = tx.keeps_rule("a cable keeps its max_gap_ms", is_lasting)
    proved require kept_is_lasting

    // By these two, a cable that takes a removed one's name inherits nothing.
    leaves_nothing = cables.all_changes(before.cables, ((bridge, cable), _, now) => {
      now is not none or not (after.has_history(bridge, cable) or gauge_keys.has((bridge, cable)))
    })

    kept_leaves_nothing =
      tx.keeps_rule("a removed cable leaves no batch, record or key behind", leaves_nothing)
    proved require kept_leaves_nothing

    has_cable = gauge_keys.all_changes(
      before.gauge_keys,
      (key, _, now) => now is none or cables.has(key),
    )
      and exclusions.all_changes(
        before.exclusions,
        ((bridge, cable, _), _, _) => cables.has((bridge, cable)),
      )
    kept_has_cable = tx.keeps_rule("a key or an exclusion is of a cable that exists", has_cable)
    proved require kept_has_cable

    in_order = batches.all_changes(before.batches, (key, _, _) => after.is_between_neighbors(key))
    tx.guard_rule("a cable's batches are numbered in the order of their times", in_order)

    if not tx.skips_proof {
      proved require if before.is_valid() { after.is_valid() }
      proved require if before.is_valid() { in_order }
    }
  }
}

fn keeps_max_gap(bridge: Str, was: Private<Cable>?, now: Private<Cable>?) -> Bool {
  reader = private_rows.read_as(bridge)
  earlier = was else return true
  later = now else return true
  later.read(reader)?.max_gap_ms == earlier.read(reader)?.max_gap_ms
}

// Whether the cable's table wasn't replaced, or the bridge's people can read both in this record.
fn accounts_for_table(
  record: Private<Change>?,
  bridge: Str,
  cable: Str,
  was: Private<Cable>?,
  now: Private<Cable>?,
) -> Bool {
  reader = private_rows.read_as(bridge)
  earlier = (was else return true).read(reader) else return false
  later = (now else return true).read(reader) else return false
  if earlier.endurance == later.endurance { return true }
  change = (record else return false).read(reader) else return false
  change.name == cable and change.versions == :endurance(earlier.endurance, later.endurance)
}

// Whether just one stage has changed, and the bridge's people can read how in this record.
fn accounts_for_stages(
  record: Private<Change>?,
  bridge: Str,
  was: Private<Schedule>?,
  now: Private<Schedule>?,
) -> Bool {
  reader = private_rows.read_as(bridge)
  empty = Private(bridge, Schedule())
  earlier = (was else empty).read(reader) else return false
  later = (now else empty).read(reader) else return false
  change = (record else return false).read(reader) else return false
  change.versions == :stage(earlier.find(change.name), later.find(change.name))
    and earlier.all_but(change.name) == later.all_but(change.name)
}

// Whether the bridge's people can read the whole batch in this record.
fn is_record_of(
  record: Private<Withdrawal>,
  bridge: Str,
  number: Int,
  stored: Private<Batch>,
) -> Bool {
  record.read(private_rows.read_as(bridge)) is some(kept)
    and kept.number == number
    and stored == Private(bridge, kept.batch)
}

fn State.is_between_neighbors(self, key: BatchKey) -> Bool {
  claim if @archive(key.0, key.1).is_in_order() { result }

  (bridge, cable, number) = key
  stored = @batches.get(key) else return true
  if archive.last_before(@batches, bridge, cable, number) is some((_, earlier))
      and not ends_before(earlier, stored) {
    return false
  }

  (_, later) = archive.first_from(@batches, bridge, cable, number + 1) else return true
  ends_before(stored, later)
}

fn ends_before(early: Private<Batch>, late: Private<Batch>) -> Bool {
  early.read(private_rows.read_as(early.owner)) is some(first)
    and late.read(private_rows.read_as(late.owner)) is some(second)
    and first.last_at() < second.first_at()
}

pub spec fn State.archive(self, bridge: Str, cable: Str) -> Archive {
  Archive { batches: @batches, bridge, cable }
}

pub spec fn State.max_gap_of(self, bridge: Str, cable: Str) -> Duration? {
  stored = try @cables.row((bridge, cable))
  stored.read(private_rows.read_as(bridge))?.max_gap()
}

pub spec fn State.summary(self, bridge: Str, cable: Str, span: Int, first: Int) -> Stretch? {
  stored = try @summaries.row((bridge, cable, span, first))
  stored.read(private_rows.read_as(bridge))
}

pub spec fn State.outline(self, bridge: Str, cable: Str, span: Int, first: Int) -> Outline? {
  stored = try @outlines.row((bridge, cable, span, first))
  stored.read(private_rows.read_as(bridge))
}

pub spec fn State.withdrawal(self, bridge: Str, cable: Str, id: Int) -> Withdrawal? {
  stored = try @withdrawals.row((bridge, cable, id))
  stored.read(private_rows.read_as(bridge))
}

pub spec fn State.exclusion(self, bridge: Str, cable: Str, id: Int) -> Exclusion? {
  stored = try @exclusions.row((bridge, cable, id))
  stored.read(private_rows.read_as(bridge))
}

pub spec fn State.lift(self, bridge: Str, cable: Str, id: Int) -> Note? {
  stored = try @lifts.row((bridge, cable, id))
  stored.read(private_rows.read_as(bridge))
}

pub spec fn State.is_bare(self, bridge: Str, cable: Str) -> Bool {
  every number: Int {
    if archive.can_be_key(bridge, cable, number) {
      @batches.row((bridge, cable, number)) is none
        and @withdrawals.row((bridge, cable, number)) is none
        and @exclusions.row((bridge, cable, number)) is none
    }
  }
}

// Whether one of the cable's records covers this time, and hasn't been lifted.
pub spec fn State.excludes(self, bridge: Str, cable: Str, time: Moment) -> Bool {
  any id: Int {
    @exclusion(bridge, cable, id) is some(record)
      and @lifts.row((bridge, cable, id)) is none
      and record.span.from <= time <= record.span.until
  }
}

// This is true of a new server, and no change makes it false. It's proved, and never runs.
pub spec fn State.is_valid(self) -> Bool {
  (every bridge: Text, cable: Text { @archive(bridge, cable).is_in_order() })
    and @has_true_summaries()
    and @has_true_outlines()
}

// Each summary is of just its block's batches. There are several, and they have all arrived.
pub spec fn State.has_true_summaries(self) -> Bool {
  every bridge: Text, cable: Text, span: Int, first: Int {
    if @summary(bridge, cable, span, first) is some(stretch) {
      span > 1
        and @max_gap_of(bridge, cable) is some(max_gap)
        and @archive(bridge, cable).has_block(first, first + span, stretch, max_gap)
    }
  }
}

// So is each outline, whose block has a summary too.
pub spec fn State.has_true_outlines(self) -> Bool {
  every bridge: Text, cable: Text, span: Int, first: Int {
    if @outline(bridge, cable, span, first) is some(found) {
      @summary(bridge, cable, span, first) is not none
        and found.describes(@archive(bridge, cable).entries(first, first + span))
    }
  }
}

pub proof fn new_state_is_valid() { claim State {}.is_valid() }
