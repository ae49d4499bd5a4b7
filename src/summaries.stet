// Saves a summary and an outline of each full block of batches, so that a report needn't count a
// whole history.
//
// A block is 8 batches, or 8 smaller blocks, so the first two are batches 1 to 8 and 9 to 16. Its
// summary and outline depend on neither the stages nor the endurance table, so they never go out of
// date. If it lacks either, a report reads the block's parts instead.
import server/private_rows { Private }
import ./access { OpenCable }
import ./archive
import ./arrivals { Numbers }
import ./outline { Outline }
import ./state { State }
import ./stretch { Stretch }
import ./tracker { Piece }

const parts_per_block = 8

// How many batches are in a block of each level.
const spans = [8, 64, 512, 4096, 32_768]

// Other writers wait while a summary is made, so a block gets none if its parts have more open
// peaks and distinct sizes than this. A real cable's have a few thousand each.
const max_entries = 400_000

// Summarizes the blocks that this batch has completed.
pub fn add_around(edit state: State, cable: OpenCable, number: Int) {
  claim identical(state, State {
    ..old state,
    summaries: state.summaries,
    outlines: state.outlines,
  })

  claim if can_trust(old state, cable) { can_trust(state, cable) }

  for span in spans {
    invariant if can_trust(old state, cable) { can_trust(state, cable) }

    first = number - (number - 1) % span
    summary = join_parts(state, cable, span / parts_per_block, first) else return
    state.summaries.insert(cable.summary_key(span, first), Private(cable.bridge(), summary))
    prove if can_trust(old state, cable) { state.has_true_summaries() }
    prove if can_trust(old state, cable) { state.has_true_outlines() }
    add_outline(edit state, cable, span, first)
  }
}

// Outlines a summarized block that has no outline yet, if its parts have theirs.
pub fn add_outline(edit state: State, cable: OpenCable, span: Int, first: Int) {
  claim identical(state, State { ..old state, outlines: state.outlines })
  claim if can_trust(old state, cable) { can_trust(state, cable) }

  if read_part(state, cable, span, first) is none { return }
  joined = join_outlines(state, cable, span, first) else return
  state.outlines.insert(cable.summary_key(span, first), Private(cable.bridge(), joined))
  prove state.summary(cable.bridge(), cable.name, span, first) is not none
}

fn join_outlines(state: State, cable: OpenCable, span: Int, first: Int) -> Outline? {
  require span > 0, span % parts_per_block == 0
  claim if can_trust(state, cable) and result is some(joined) {
    joined.describes(cable.archive(state).entries(first, first + span))
  }

  part_span = span / parts_per_block
  var joined: Outline? = none
  for at in 0..parts_per_block {
    invariant if can_trust(state, cable) {
      outline.is_outline_of(joined, cable.archive(state).entries(first, first + at * part_span))
    }

    spec start = first + at * part_span
    proof archive.entries_join(cable.archive(state), first, start, start + part_span)
    next = try read_outline(state, cable, part_span, first + at * part_span)
    joined = outline.join(joined, next)
  }

  joined
}

fn read_outline(state: State, cable: OpenCable, span: Int, first: Int) -> Outline? {
  claim if can_trust(state, cable) and result is some(found) {
    found.describes(cable.archive(state).entries(first, first + span))
  }

  if span == 1 {
    stored = try state.batches.get(cable.batch_key(first))
    return Outline(cable.open(stored).readings)
  }

  stored = try state.outlines.get(cable.summary_key(span, first))
  cable.open(stored)
}

fn join_parts(state: State, cable: OpenCable, part_span: Int, first: Int) -> Stretch? {
  claim if can_trust(state, cable) and result is some(stretch) {
    is_block(state, cable, first, first + parts_per_block * part_span, stretch)
  }

  starts = List.filled_by(parts_per_block, at => first + at * part_span)

  // The last part is usually the one that's absent.
  if not starts.reversed().all(start => has_part(state, cable, part_span, start)) { return none }

  var joined: Stretch? = none, entries = 0
  for at, start in starts {
    invariant (joined is none) == (at == 0)
    invariant if can_trust(state, cable) and joined is some(so_far) {
      is_block(state, cable, first, first + at * part_span, so_far)
    }

    next = read_part(state, cable, part_span, start) else panic("the part was just found")
    entries += next.tally.open.size + next.tally.closed.size
    if entries > max_entries { return none }
    if edit joined is some(so_far) {
      spec saved = cable.archive(state)
      spec end = start + part_span
      spec max_gap = cable.settings.max_gap()
      proof if can_trust(state, cable) {
        archive.blocks_follow_on(saved, first, start, end, so_far, next, max_gap)
      }

      so_far.append(next, cable.settings.max_gap())
    } else {
      joined = next
    }
  }

  joined
}

fn has_part(state: State, cable: OpenCable, span: Int, first: Int) -> Bool {
  if span == 1 {
    state.batches.has(cable.batch_key(first))
  } else {
    state.summaries.has(cable.summary_key(span, first))
  }
}

fn read_part(state: State, cable: OpenCable, span: Int, first: Int) -> Stretch? {
  claim if can_trust(state, cable) and result is some(stretch) {
    is_block(state, cable, first, first + span, stretch)
  }

  if span == 1 {
    stored = try state.batches.get(cable.batch_key(first))
    return Stretch(cable.open(stored).readings, cable.settings.max_gap())
  }

  stored = try state.summaries.get(cable.summary_key(span, first))
  cable.open(stored)
}

// The largest summary that begins with batch `first` and has no reading after `until`.
pub fn largest_from(state: State, cable: OpenCable, first: Int, until: Moment) -> Piece? {
  claim if result is some(piece) {
    piece.batches.first == first and piece.stretch.last_at <= until
  }

  claim if can_trust(state, cable) and result is some(piece) {
    is_block(state, cable, first, piece.batches.last + 1, piece.stretch)
      and piece.outline.describes(cable.archive(state).entries(first, piece.batches.last + 1))
  }

  for _, span in reverse spans {
    if (first - 1) % span != 0 { continue }
    stretch = read_part(state, cable, span, first) else continue
    if stretch.last_at <= until and read_outline(state, cable, span, first) is some(found) {
      return Piece { batches: Numbers { first, last: first + span - 1 }, stretch, outline: found }
    }
  }

  none
}

spec fn can_trust(state: State, cable: OpenCable) -> Bool {
  state.has_true_summaries() and state.has_true_outlines() and cable.is_from(state)
}

spec fn is_block(state: State, cable: OpenCable, first: Int, end: Int, stretch: Stretch) -> Bool {
  cable.archive(state).has_block(first, end, stretch, cable.settings.max_gap())
}
