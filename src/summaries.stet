// Saves a summary and an outline of each full block of batches, so that a report needn't count a
// whole history.
//
// A block is made of 8 parts, which are batches or smaller blocks, so the first two are batches 1
// to 8 and 9 to 16. Its `block_size` is how many batches it has. Here, one batch is treated as a
// block of size 1, whose summary and outline are worked out when they're needed.
//
// A summary is a `Stretch`, which has the cycles and the monitored time. An `Outline` has the
// number of readings, and the lowest and highest. They're separate rows because outlines came in a
// later release, and a saved summary never changes. So upgrade.stet adds an outline beside each old
// one.
//
// Neither depends on the stages or the endurance table, so they never go out of date. If a block
// lacks either, a report reads its parts instead.
import server/private_rows { Private }
import ./access { OpenCable }
import ./archive
import ./arrivals { Numbers }
import ./outline { Outline }
import ./state { State }
import ./stretch { Stretch }
import ./tracker { Piece }

const parts_per_block = 8

const block_sizes = [8, 64, 512, 4096, 32_768]

// Other writers wait while a summary is made, so a block gets none if its parts have more open
// peaks and distinct sizes than this. A real cable's have a few thousand each.
const max_tally_size = 400_000

// Summarizes the blocks that this batch has completed.
pub fn add_around(edit state: State, cable: OpenCable, number: Int) {
  claim identical(state, State {
    ..old state,
    summaries: state.summaries,
    outlines: state.outlines,
  })

  claim if has_true_blocks(old state, cable) { has_true_blocks(state, cable) }

  for block_size in block_sizes {
    invariant if has_true_blocks(old state, cable) { has_true_blocks(state, cable) }

    first = number - (number - 1) % block_size
    summary = join_summaries(state, cable, block_size, first) else return
    state.summaries.insert(cable.block_key(block_size, first), Private(cable.bridge(), summary))
    prove if has_true_blocks(old state, cable) { state.has_true_summaries() }
    prove if has_true_blocks(old state, cable) { state.has_true_outlines() }
    add_outline(edit state, cable, block_size, first)
  }
}

// Outlines a summarized block that has no outline yet, if its parts have theirs.
pub fn add_outline(edit state: State, cable: OpenCable, block_size: Int, first: Int) {
  claim identical(state, State { ..old state, outlines: state.outlines })
  claim if has_true_blocks(old state, cable) { has_true_blocks(state, cable) }

  if read_summary(state, cable, block_size, first) is none { return }
  joined = join_outlines(state, cable, block_size, first) else return
  state.outlines.insert(cable.block_key(block_size, first), Private(cable.bridge(), joined))
  prove state.summary(cable.bridge(), cable.name, block_size, first) is not none
}

fn join_outlines(state: State, cable: OpenCable, block_size: Int, first: Int) -> Outline? {
  require block_size > 0, block_size % parts_per_block == 0
  claim if has_true_blocks(state, cable) and result is some(joined) {
    joined.describes(cable.archive(state).entries(first, first + block_size))
  }

  part_size = block_size / parts_per_block
  var joined: Outline? = none
  for at in 0..parts_per_block {
    invariant if has_true_blocks(state, cable) {
      outline.is_outline_of(joined, cable.archive(state).entries(first, first + at * part_size))
    }

    spec start = first + at * part_size
    proof archive.entries_join(cable.archive(state), first, start, start + part_size)
    next = try read_outline(state, cable, part_size, first + at * part_size)
    joined = outline.join(joined, next)
  }

  joined
}

fn read_outline(state: State, cable: OpenCable, block_size: Int, first: Int) -> Outline? {
  claim if has_true_blocks(state, cable) and result is some(found) {
    found.describes(cable.archive(state).entries(first, first + block_size))
  }

  if block_size == 1 {
    stored = try state.batches.get(cable.batch_key(first))
    return Outline(cable.open(stored).readings)
  }

  stored = try state.outlines.get(cable.block_key(block_size, first))
  cable.open(stored)
}

fn join_summaries(state: State, cable: OpenCable, block_size: Int, first: Int) -> Stretch? {
  require block_size > 0, block_size % parts_per_block == 0
  claim if has_true_blocks(state, cable) and result is some(summary) {
    is_summary_of(state, cable, first, first + block_size, summary)
  }

  part_size = block_size / parts_per_block
  starts = List.filled_by(parts_per_block, at => first + at * part_size)

  // The last part is usually the one that's absent.
  if not starts.reversed().all(start => has_summary(state, cable, part_size, start)) { return none }

  var joined: Stretch? = none, tally_size = 0
  for at, start in starts {
    invariant (joined is none) == (at == 0)
    invariant if has_true_blocks(state, cable) and joined is some(so_far) {
      is_summary_of(state, cable, first, first + at * part_size, so_far)
    }

    next = read_summary(state, cable, part_size, start) else panic("the part was just found")
    tally_size += next.tally.open.size + next.tally.closed.size
    if tally_size > max_tally_size { return none }
    if edit joined is some(so_far) {
      spec saved = cable.archive(state)
      spec end = start + part_size
      spec max_gap = cable.settings.max_gap()
      proof if has_true_blocks(state, cable) {
        archive.blocks_follow_on(saved, first, start, end, so_far, next, max_gap)
      }

      so_far.append(next, cable.settings.max_gap())
    } else {
      joined = next
    }
  }

  joined
}

fn has_summary(state: State, cable: OpenCable, block_size: Int, first: Int) -> Bool {
  if block_size == 1 {
    state.batches.has(cable.batch_key(first))
  } else {
    state.summaries.has(cable.block_key(block_size, first))
  }
}

fn read_summary(state: State, cable: OpenCable, block_size: Int, first: Int) -> Stretch? {
  claim if has_true_blocks(state, cable) and result is some(summary) {
    is_summary_of(state, cable, first, first + block_size, summary)
  }

  if block_size == 1 {
    stored = try state.batches.get(cable.batch_key(first))
    return Stretch(cable.open(stored).readings, cable.settings.max_gap())
  }

  stored = try state.summaries.get(cable.block_key(block_size, first))
  cable.open(stored)
}

// The largest summarized block that begins with batch `first` and has no reading after `until`.
pub fn largest_from(state: State, cable: OpenCable, first: Int, until: Moment) -> Piece? {
  claim if result is some(piece) {
    piece.batches.first == first and piece.stretch.last_at <= until
  }

  claim if has_true_blocks(state, cable) and result is some(piece) {
    is_summary_of(state, cable, first, piece.batches.last + 1, piece.stretch)
      and piece.outline.describes(cable.archive(state).entries(first, piece.batches.last + 1))
  }

  for _, block_size in reverse block_sizes {
    if (first - 1) % block_size != 0 { continue }
    summary = read_summary(state, cable, block_size, first) else continue
    if summary.last_at <= until and read_outline(state, cable, block_size, first) is some(found) {
      return Piece {
        batches: Numbers { first, last: first + block_size - 1 },
        stretch: summary,
        outline: found,
      }
    }
  }

  none
}

// Whether the saved summaries and outlines are true, and `cable` has the settings that they assume.
spec fn has_true_blocks(state: State, cable: OpenCable) -> Bool {
  state.has_true_summaries() and state.has_true_outlines() and cable.is_from(state)
}

spec fn is_summary_of(
  state: State,
  cable: OpenCable,
  first: Int,
  end: Int,
  summary: Stretch,
) -> Bool {
  cable.archive(state).has_block(first, end, summary, cable.settings.max_gap())
}
