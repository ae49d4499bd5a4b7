// The routes that report wear.
part proofs/reports

import format
import json { Json }
import server/http { Request, SignedIn }
import server/verbs { Verbs }
import ./access { OpenCable }
import ./arrivals { Numbers }
import ./endurance { Kilonewtons, Rating, whole_life }
import ./exclusions
import ./paging
import ./schedule { Schedule }
import ./shapes { ReadingJson }
import ./state { database, State }
import ./walk
import ./wear { Doubt, Figure }

pub fn add_routes(edit router: http.Router<Text>) {
  router.with(http.Options { slow: :cut }, group => {
    group.read("GET /bridges/:bridge/cables/:cable/wear", cable_wear)
  })

  router.with(http.Options { slow: :cut, cpu: paging.cpu_limit }, group => {
    group.read("GET /bridges/:bridge/wear", bridge_wear)
  })
}

data Until is http.Query { until: Moment?, as_received: Bool = false }

fn cable_wear(
  caller: SignedIn<Text>,
  request: Request,
  bridge: Str,
  cable: Str,
  wanted: Until,
) -> CableWear {
  until = not_after_now(wanted.until)
  database.read(request, state => {
    viewer = access.viewer_for(state, caller, bridge)
    wear_of(state, viewer.cable(state, cable), viewer.schedule(state), until, wanted.as_received)
  })
}

type PageSize = Int where 1 <= it <= 50

data Wanted is http.Query {
  until: Moment?,
  as_received: Bool = false,
  after: Text = "",
  limit: PageSize = 10,
}

data BridgeWear { cables: List<CableWear>, next: Text? }
BridgeWear is Json { writes_null = true }

// The cables are all given the same `until`, but each has a read of its own. That includes the
// stages, so that its figures always go with its `bridge_changes`.
fn bridge_wear(
  caller: SignedIn<Text>,
  request: Request,
  bridge: Str,
  wanted: Wanted,
) -> BridgeWear {
  until = not_after_now(wanted.until)
  names = database.read(request, state => {
    _ = access.viewer_for(state, caller, bridge)
    state.cables.all().under(bridge).after((bridge, wanted.after)).keys().map(key => key.1)
  })

  page = paging.fill(names, wanted.limit, name => database.read(request, state => {
    viewer = access.viewer_for(state, caller, bridge)

    // It may have been removed since the names were read.
    if not state.cables.has((bridge, name)) { return none }
    some(
      wear_of(state, viewer.cable(state, name), viewer.schedule(state), until, wanted.as_received)
    )
  }))

  BridgeWear { cables: page.items, next: page.next }
}

fn not_after_now(until: Moment?) -> Moment {
  now = Clock.now()
  min(until else now, now)
}

type Status = complete | incomplete

// `wear` is a fraction of the cable's life.
data FigureReply is Json {
  wear: F64,
  status: Status,
  incomplete_because: List<Doubt>,
  cycles: F64,
  from: Moment,
  until: Moment,
  unmonitored_seconds: F64,
  excluded_readings: Int,
}

data StageReply is Json { stage: Text, figure: format.Flat<FigureReply> }
data SizeCount is Json { above_kn: Kilonewtons, up_to_kn: Kilonewtons?, cycles: F64 }

data CableWear {
  cable: Text,
  total: format.Flat<FigureReply>,
  wear_outside_stages: F64,
  stages: List<StageReply>,
  cycles_by_size: List<SizeCount>,
  last_reading_at: Moment?,
  lowest_reading: ReadingJson?,
  highest_reading: ReadingJson?,
  missing_batches: List<Numbers>,
  withdrawn_batches: Int,
  bridge_changes: Int,
  as_received: Bool,
}

CableWear is Json { writes_null = true }

fn wear_of(
  state: State,
  cable: OpenCable,
  schedule: Schedule,
  until: Moment,
  as_received: Bool,
) -> CableWear {
  // The reply shows its own cable's report, with every figure in its place.
  claim any walk.report(saved, asked, spans, stages, time) returned report {
    identical(saved, state)
      and identical(asked, cable)
      and identical(stages, schedule)
      and time == until
      and (if as_received { spans.is_empty() } else { are_in_force(spans, state, cable) })
      and result.shows(report, cable.settings.endurance)
  }

  claim result.as_received == as_received
  claim result.withdrawn_batches == state.withdrawals.count_in(:under(cable.key()))
  claim result.bridge_changes == state.changes.count_in(:under(cable.bridge()))

  left_out = if as_received { [] } else { exclusions.in_force(state, cable) }
  report = walk.report(state, cable, left_out, schedule, until)
  CableWear {
    cable: cable.name,
    total: format.Flat(reply_for(report.total)),
    wear_outside_stages: fraction_of_life(report.wear_outside_stages()),
    stages: report.stages.map(it => StageReply {
      stage: it.name,
      figure: format.Flat(reply_for(it.figure)),
    }),
    cycles_by_size: counts_by_size(report.latest.rating, cable.settings.endurance),
    last_reading_at: report.latest.last_at,
    lowest_reading: report.latest.outline.map(found => ReadingJson(found.lowest)),
    highest_reading: report.latest.outline.map(found => ReadingJson(found.highest)),
    missing_batches: report.latest.missing,
    withdrawn_batches: state.withdrawal_count(cable.bridge(), cable.name),
    bridge_changes: state.change_count(cable.bridge()),
    as_received,
  }
}

fn reply_for(figure: Figure) -> FigureReply {
  claim result.shows(figure)

  FigureReply {
    wear: fraction_of_life(figure.wear),
    status: if figure.doubts.is_empty() { :complete } else { :incomplete },
    incomplete_because: figure.doubts,
    cycles: cycles(figure.half_cycles),
    from: figure.from,
    until: figure.until,
    unmonitored_seconds: figure.unmonitored.float_seconds(),
    excluded_readings: figure.excluded,
  }
}

// There's one count for harmless cycles, one for each row, and one for cycles beyond the table.
fn counts_by_size(rating: Rating, limits: endurance.Table) -> List<SizeCount> {
  claim are_counts_of(result, rating, limits)

  var above_kn = limits.harmless_up_to_kn
  var counts: List<SizeCount> = [
    SizeCount { above_kn: 0, up_to_kn: above_kn, cycles: cycles(rating.harmless) },
  ]
  for at, row in limits.rows {
    counts.push(SizeCount { above_kn, up_to_kn: row.range_kn, cycles: cycles(rating.by_row[at]) })
    above_kn = row.range_kn
  }

  counts.push(SizeCount { above_kn, up_to_kn: none, cycles: cycles(rating.beyond) })
  counts
}

fn fraction_of_life(wear: i128) -> F64 { F64(wear) / F64(whole_life) }

fn cycles(half_cycles: Int) -> F64 { F64(half_cycles) / 2.0 }
