// Works out a cable's wear by stage, and says where it's incomplete.
import json { Json }
import ./counter { Snapshot }
import ./schedule { Schedule }

pub type Doubt = unmonitored_time | missing_batch | cycles_beyond_table
pub Doubt is Json

// What a cable went through after `from`, up to and including `until`. It's complete if there are
// no doubts. Only this module makes one, so no wear is reported without them.
pub type Figure {
  pub readonly from: Moment,
  pub readonly until: Moment,
  pub readonly wear: i128,
  pub readonly half_cycles: Int,
  pub readonly unmonitored: Duration,
  pub readonly doubts: List<Doubt>,
}
  claim if @unmonitored > 0s { not @doubts.is_empty() }

pub data StageWear { name: Text, figure: Figure }
pub data Report { total: Figure, stages: List<StageWear>, latest: Snapshot }

// The part of a stage that a report covers.
data Period { name: Text, from: Moment, until: Moment }

// A stage that hasn't begun has none.
fn periods(schedule: Schedule, until: Moment) -> List<Period> {
  schedule.stages.filter(stage => stage.starts_at < until).map(stage => {
    Period { name: stage.name, from: stage.starts_at, until: min(stage.ends_at else until, until) }
  })
}

// `snapshots_at` is given times in order, and returns a snapshot for each.
pub fn report(
  schedule: Schedule,
  until: Moment,
  snapshots_at: fn([Moment]) -> List<Snapshot>,
) -> Report {
  begun = periods(schedule, until)
  var times = List<Moment>()
  for period in begun { times.extend([period.from, period.until]) }
  times.push(until)

  snapshots = snapshots_at(times)
  stages = List.filled_by(begun.size, at => {
    StageWear { name: begun[at].name, figure: between(snapshots[2 * at], snapshots[2 * at + 1]) }
  })

  latest = snapshots[times.size - 1]
  Report { total: total(times[0], latest), stages, latest }
}

pub fn Report.wear_outside_stages(self) -> i128 {
  @total.wear - @stages.sum(stage => stage.figure.wear)
}

fn between(start: Snapshot, end: Snapshot) -> Figure {
  claim result.wear == end.rating.wear - start.rating.wear

  unmonitored = (end.at - start.at) - (end.monitored - start.monitored)
  Figure {
    from: start.at,
    until: end.at,
    wear: end.rating.wear - start.rating.wear,
    half_cycles: end.rating.half_cycles() - start.rating.half_cycles(),
    unmonitored,
    doubts: doubts(unmonitored, end),
  }
}

// The total begins with the work or with the readings, whichever came first.
fn total(work_began: Moment, end: Snapshot) -> Figure {
  from = min(work_began, end.first_at else work_began)
  unmonitored = (end.at - from) - end.monitored
  Figure {
    from,
    until: end.at,
    wear: end.rating.wear,
    half_cycles: end.rating.half_cycles(),
    unmonitored,
    doubts: doubts(unmonitored, end),
  }
}

// A period inherits the unfinished cycles of all that came before it, so it inherits the doubts
// too.
fn doubts(unmonitored: Duration, end: Snapshot) -> List<Doubt> {
  claim result.is_empty()
    == (unmonitored <= 0s
      and (end.first_at is some(first) and end.monitored >= end.at - first)
      and end.missing.is_empty()
      and end.rating.beyond == 0)

  var found = List<Doubt>()
  is_unbroken = end.first_at is some(first) and end.monitored >= end.at - first
  if unmonitored > 0s or not is_unbroken { found.push(:unmonitored_time) }
  if not end.missing.is_empty() { found.push(:missing_batch) }
  if end.rating.beyond != 0 { found.push(:cycles_beyond_table) }
  found
}
