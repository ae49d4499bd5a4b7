// The route that shows a cable's saved readings to the bridge's people.
import json { Json }
import server/http { Request, SignedIn }
import server/verbs { Verbs }
import ./access { OpenCable }
import ./archive
import ./batch { Reading }
import ./endurance { Kilonewtons }
import ./exclusions
import ./history
import ./span
import ./state { database, State }
import ./timeline { Entry }

pub fn add_routes(edit router: http.Router<Text>) {
  router.read("GET /bridges/:bridge/cables/:cable/readings", list)
}

type PageSize = Int where 1 <= it <= 1000
data Wanted is http.Query { from: Moment?, limit: PageSize = 100 }
data Listed is Json { batch: Int, at: Moment, kn: Kilonewtons, excluded: Bool }
data Page { readings: List<Listed>, next: Moment? }
Page is Json { writes_null = true }

fn list(caller: SignedIn<Text>, request: Request, bridge: Str, cable: Str, wanted: Wanted) -> Page {
  database.read(request, state => {
    page_of(state, access.viewer_for(state, caller, bridge).cable(state, cable), wanted)
  })
}

fn page_of(state: State, cable: OpenCable, wanted: Wanted) -> Page {
  // It shows the saved readings in turn and hides none, whether or not they're excluded.
  spec due = starting_at(cable.archive(state).timeline(), wanted.from)
  claim if state.is_valid() {
    result.readings.size == min(due.size, wanted.limit) and result.next == due.get(wanted.limit)?.at
  }

  claim if state.is_valid() {
    every at, shown in result.readings {
      at < due.size
        and shown.batch == due[at].batch
        and shown.at == due[at].at
        and shown.kn.units == due[at].load
        and shown.excluded == state.excludes(cable.bridge(), cable.name, shown.at)
    }
  }

  found = readings_from(state, cable, wanted.from, wanted.limit + 1)
  spans = exclusions.in_force(state, cable)
  readings = found.first_items(wanted.limit).map(saved => Listed {
    batch: saved.batch,
    at: saved.reading.at,
    kn: Kilonewtons.units(saved.reading.load),
    excluded: span.containing(spans, saved.reading.at) is not none,
  })

  Page { readings, next: found.get(wanted.limit)?.reading.at }
}

data Saved { batch: Int, reading: Reading }

// Reads whole batches, until it has `count` readings or there are no more.
fn readings_from(state: State, cable: OpenCable, from: Moment?, count: Int) -> List<Saved> {
  spec saved = cable.archive(state)
  spec all_due = starting_at(saved.timeline(), from)
  claim if state.is_valid() {
    as_entries(result).is_prefix_of(all_due) and result.size >= min(count, all_due.size)
  }

  var found = List<Saved>()
  var next = if from is some(time) { first_batch_to_reach(state, cable, time) } else { 1 }
  while found.size < count {
    invariant if state.is_valid() {
      as_entries(found) == starting_at(saved.entries(1, next), from)
    }

    (number, stored) = archive.first_from(state.batches, cable.bridge(), cable.name, next) else {
      proof archive.timeline_ends(saved, next)
      return found
    }

    due = cable.open(stored).readings.filter(reading => reading.at >= (from else reading.at))
    proof archive.hole_has_no_entries(saved, next, number)
    proof filtering_commutes(number, cable.open(stored).readings, from)
    found.append(due.map(reading => Saved { batch: number, reading }))
    next = number + 1
  }

  proof archive.timeline_goes_through(saved, next)
  proof later_part_adds_on(saved.entries(1, next), saved.timeline(), from)
  found
}

// Searches by halves for the number below which every batch ends before `time`.
fn first_batch_to_reach(state: State, cable: OpenCable, time: Moment) -> Int {
  spec saved = cable.archive(state)
  claim result >= 1
  claim if state.is_valid() { starting_at(saved.entries(1, result), time).is_empty() }

  var low = 1, high = (history.last_number(state, cable) else 0) + 1
  while low < high {
    invariant if state.is_valid() { starting_at(saved.entries(1, low), time).is_empty() }

    middle = low + (high - low) / 2
    if archive.first_from(state.batches, cable.bridge(), cable.name, middle)
          is some((number, stored))
        and cable.open(stored).last_at() < time {
      proof if state.is_valid() { archive.entries_end_with_batch(saved, number) }
      low = number + 1
    } else {
      high = middle
    }
  }

  low
}

spec fn starting_at(entries: [Entry], from: Moment?) -> [Entry] {
  entries.filter(entry => entry.at >= (from else entry.at))
}

spec fn as_entries(found: [Saved]) -> [Entry] {
  found.map(it => Entry { batch: it.batch, at: it.reading.at, load: it.reading.load })
}

proof fn filtering_commutes(number: Int, readings: [Reading], from: Moment?) {
  claim starting_at(timeline.numbered(number, readings), from)
    == timeline.numbered(number, readings.filter(reading => reading.at >= (from else reading.at)))

  if readings.size > 0 {
    filtering_commutes(number, readings[..readings.size - 1], from)
  }
}

proof fn later_part_adds_on(part: [Entry], whole: [Entry], from: Moment?) {
  require part.is_prefix_of(whole)
  claim starting_at(part, from).is_prefix_of(starting_at(whole, from))
}
