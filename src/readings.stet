// The route that shows a cable's saved readings to the bridge's people.
import json { Json }
import server/http { Request, SignedIn }
import server/verbs { Verbs }
import ./access { OpenCable }
import ./archive
import ./batch { Reading }
import ./endurance { Kilonewtons }
import ./exclusions
import ./history
import ./span
import ./state { database, State }

pub fn add_routes(edit router: http.Router<Text>) {
  router.read("GET /bridges/:bridge/cables/:cable/readings", list)
}

type PageSize = Int where 1 <= it <= 1000
data Wanted is http.Query { from: Moment?, limit: PageSize = 100 }
data Listed is Json { batch: Int, at: Moment, kn: Kilonewtons, excluded: Bool }
data Page { readings: List<Listed>, next: Moment? }
Page is Json { writes_null = true }

fn list(caller: SignedIn<Text>, request: Request, bridge: Str, cable: Str, wanted: Wanted) -> Page {
  database.read(request, state => {
    page_of(state, access.viewer_for(state, caller, bridge).cable(state, cable), wanted)
  })
}

fn page_of(state: State, cable: OpenCable, wanted: Wanted) -> Page {
  found = readings_from(state, cable, wanted.from, wanted.limit + 1)
  spans = exclusions.in_force(state, cable)
  readings = found.first_items(wanted.limit).map(saved => Listed {
    batch: saved.batch,
    at: saved.reading.at,
    kn: Kilonewtons.units(saved.reading.load),
    excluded: span.containing(spans, saved.reading.at) is not none,
  })

  Page { readings, next: found.get(wanted.limit)?.reading.at }
}

data Saved { batch: Int, reading: Reading }

// Reads whole batches, until it has `count` readings or there are no more.
fn readings_from(state: State, cable: OpenCable, from: Moment?, count: Int) -> List<Saved> {
  var found = List<Saved>()
  var next = if from is some(time) { first_batch_to_reach(state, cable, time) } else { 1 }
  while found.size < count {
    (number, stored) =
      archive.first_from(state.batches, cable.bridge(), cable.name, next) else break
    due = cable.open(stored).readings.filter(reading => reading.at >= (from else reading.at))
    found.append(due.map(reading => Saved { batch: number, reading }))
    next = number + 1
  }

  found
}

// Searches by halves for the number below which every batch ends before `time`.
fn first_batch_to_reach(state: State, cable: OpenCable, time: Moment) -> Int {
  var low = 1, high = (history.last_number(state, cable) else 0) + 1
  while low < high {
    middle = low + (high - low) / 2
    if archive.first_from(state.batches, cable.bridge(), cable.name, middle)
          is some((number, stored))
        and cable.open(stored).last_at() < time {
      low = number + 1
    } else {
      high = middle
    }
  }

  low
}
