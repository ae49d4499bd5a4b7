// Works out a cable's wear by stage, and says where it's incomplete.
part proofs/wear

import json { Json }
import ./counter { Snapshot }
import ./endurance
import ./schedule { Schedule }
import ./timeline { Entry, History }

pub type Doubt = unmonitored_time | missing_batch | cycles_beyond_table
pub Doubt is Json

// What a cable went through after `from`, up to and including `until`. It's complete if there are
// no doubts. Only this module makes one, so no wear is reported without them.
pub type Figure {
  pub readonly from: Moment,
  pub readonly until: Moment,
  pub readonly wear: i128,
  pub readonly half_cycles: Int,
  pub readonly unmonitored: Duration,
  pub readonly excluded: Int,
  pub readonly doubts: List<Doubt>,
}
  claim if @unmonitored > 0s { not @doubts.is_empty() }

pub data StageWear { name: Text, figure: Figure }
pub data Report { total: Figure, stages: List<StageWear>, latest: Snapshot }

// The part of a stage that a report covers.
pub data Period { name: Text, from: Moment, until: Moment }

// A stage that hasn't begun has none.
pub fn periods(schedule: Schedule, until: Moment) -> List<Period> {
  spec begun = schedule.stages.filter(stage => stage.starts_at < until)
  claim result.size == begun.size and every at, stage in begun {
    result[at].name == stage.name
      and result[at].from == stage.starts_at
      and result[at].until == min(stage.ends_at else until, until)
  }

  claim every period in result { period.from < period.until <= until }
  claim every at in 1..result.size { result[at - 1].until <= result[at].from }

  schedule.stages.filter(stage => stage.starts_at < until).map(stage => {
    Period { name: stage.name, from: stage.starts_at, until: min(stage.ends_at else until, until) }
  })
}

// The times at which a report needs snapshots: each period's start and end, and then `until`.
pub fn boundaries(schedule: Schedule, until: Moment) -> List<Moment> {
  claim are_boundaries(result, periods(schedule, until), until)
  claim result.is_sorted()

  begun = periods(schedule, until)
  var times = List<Moment>()
  for period in begun { times.extend([period.from, period.until]) }
  times.push(until)
  times
}

pub fn report(schedule: Schedule, until: Moment, snapshots: [Snapshot]) -> Report {
  proved require are_boundaries(
    snapshots.map(snapshot => snapshot.at),
    periods(schedule, until),
    until,
  )
  claim result.has_periods(schedule, until)
  claim every stage in result.stages { stage.figure.from < stage.figure.until <= until }
  claim every at in 1..result.stages.size {
    result.stages[at - 1].figure.until <= result.stages[at].figure.from
  }

  claim every history: History, max_gap: Duration, limits: endurance.Table {
    if timeline.is_in_order(history.counted)
        and every snapshot in snapshots { snapshot.describes(history, max_gap, limits) } {
      result.describes(history, max_gap, limits)
    }
  }

  begun = periods(schedule, until)
  stages = List.filled_by(begun.size, at => {
    StageWear { name: begun[at].name, figure: between(snapshots[2 * at], snapshots[2 * at + 1]) }
  })

  latest = snapshots[snapshots.size - 1]
  Report { total: total(snapshots[0].at, latest), stages, latest }
}

pub fn Report.wear_outside_stages(self) -> i128 {
  claim result + @stages.sum(stage => stage.figure.wear) == @total.wear

  @total.wear - @stages.sum(stage => stage.figure.wear)
}

fn between(start: Snapshot, end: Snapshot) -> Figure {
  claim result.wear == end.rating.wear - start.rating.wear
  claim result.from == start.at and result.until == end.at
  claim every history: History, max_gap: Duration, limits: endurance.Table {
    if timeline.is_in_order(history.counted)
        and start.describes(history, max_gap, limits)
        and end.describes(history, max_gap, limits) {
      result.describes_stage(history, max_gap, limits)
    }
  } by {
    timeline.monitored_time_is_bounded(history.counted, max_gap, end.first_at else end.at)
  }

  unmonitored = (end.at - start.at) - (end.monitored - start.monitored)
  Figure {
    from: start.at,
    until: end.at,
    wear: end.rating.wear - start.rating.wear,
    half_cycles: end.rating.half_cycles() - start.rating.half_cycles(),
    unmonitored,
    excluded: end.excluded - start.excluded,
    doubts: doubts(unmonitored, end),
  }
}

// The total begins with the work or with the counted readings, whichever came first.
fn total(work_began: Moment, end: Snapshot) -> Figure {
  claim result.from == min(work_began, end.first_at else work_began) and result.until == end.at
  claim every history: History, max_gap: Duration, limits: endurance.Table {
    if timeline.is_in_order(history.counted)
        and work_began <= end.at
        and end.describes(history, max_gap, limits) {
      result.describes_total(history, max_gap, limits)
    }
  } by {
    timeline.monitored_time_is_bounded(history.counted, max_gap, result.from)
  }

  from = min(work_began, end.first_at else work_began)
  unmonitored = (end.at - from) - end.monitored
  Figure {
    from,
    until: end.at,
    wear: end.rating.wear,
    half_cycles: end.rating.half_cycles(),
    unmonitored,
    excluded: end.excluded,
    doubts: doubts(unmonitored, end),
  }
}

// A period inherits the unfinished cycles of all that came before it, so it inherits the doubts
// too.
fn doubts(unmonitored: Duration, end: Snapshot) -> List<Doubt> {
  claim result.is_empty()
    == (unmonitored <= 0s
      and (end.first_at is some(first) and end.monitored >= end.at - first)
      and end.missing.is_empty()
      and end.rating.beyond == 0)
  claim result.has(:unmonitored_time)
    == (unmonitored > 0s or not (end.first_at is some(first) and end.monitored >= end.at - first))
  claim result.has(:missing_batch) == not end.missing.is_empty()
  claim result.has(:cycles_beyond_table) == (end.rating.beyond != 0)

  var found = List<Doubt>()
  is_unbroken = end.first_at is some(first) and end.monitored >= end.at - first
  if unmonitored > 0s or not is_unbroken { found.push(:unmonitored_time) }
  if not end.missing.is_empty() { found.push(:missing_batch) }
  if end.rating.beyond != 0 { found.push(:cycles_beyond_table) }
  found
}
