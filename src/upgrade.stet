// Adds the outlines that earlier releases didn't save. It runs before the server listens, and goes
// on from where it was if it's stopped. Reports are right without them, but slow.
import server/rules
import server/store
import ./access
import ./state { database, State }
import ./summaries

// A change reads up to 8 batches for each block.
const blocks_per_change = 32

pub fn add_missing_outlines() {
  for (bridge, name) in database.state().cables.all().keys() {
    // A full disk or a damaged row mustn't keep the server from starting.
    outline_cable(bridge, name) catch failure {
      Log.line("couldn't outline the cable {name} of bridge {bridge}: {failure}")
    }
  }
}

fn outline_cable(bridge: Text, name: Text) {
  blocks = store.read_state(database.state(), state => blocks_to_outline(state, bridge, name))
  for group in blocks.chunks(blocks_per_change) {
    database.change(
      rules.no_caller(),
      (state, _) => outline_blocks(edit state, bridge, name, group),
    )
  }
}

// Returns each block's size and first batch. Smaller ones come first, since the larger need them.
fn blocks_to_outline(state: State, bridge: Text, name: Text) -> List<(Int, Int)> {
  cable = (bridge, name)
  if state.outlines.count_under(cable) == state.summaries.count_under(cable) { return [] }
  keys = state.summaries.all().under(cable).keys()
  keys.filter(key => not state.outlines.has(key)).map(key => (key.2, key.3))
}

fn outline_blocks(edit state: State, bridge: Str, name: Str, blocks: [(Int, Int)]) {
  claim identical(state, State { ..old state, outlines: state.outlines })
  claim if (old state).is_valid() { state.is_valid() }

  cable = access.cable_to_upgrade(state, bridge, name)
  for (block_size, first) in blocks { summaries.add_outline(edit state, cable, block_size, first) }
}
