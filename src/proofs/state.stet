// How claims read the stored rows, and what is always true of them.
part of state

pub spec fn State.archive(self, bridge: Str, cable: Str) -> Archive {
  Archive { batches: @batches, bridge, cable }
}

pub spec fn State.max_gap_of(self, bridge: Str, cable: Str) -> Duration? {
  stored = try @cables.row((bridge, cable))
  stored.read(private_rows.read_as(bridge))?.max_gap()
}

pub spec fn State.summary(self, bridge: Str, cable: Str, block_size: Int, first: Int) -> Stretch? {
  stored = try @summaries.row((bridge, cable, block_size, first))
  stored.read(private_rows.read_as(bridge))
}

pub spec fn State.outline(self, bridge: Str, cable: Str, block_size: Int, first: Int) -> Outline? {
  stored = try @outlines.row((bridge, cable, block_size, first))
  stored.read(private_rows.read_as(bridge))
}

pub spec fn State.withdrawal(self, bridge: Str, cable: Str, id: Int) -> Withdrawal? {
  stored = try @withdrawals.row((bridge, cable, id))
  stored.read(private_rows.read_as(bridge))
}

pub spec fn State.exclusion(self, bridge: Str, cable: Str, id: Int) -> Exclusion? {
  stored = try @exclusions.row((bridge, cable, id))
  stored.read(private_rows.read_as(bridge))
}

pub spec fn State.lift(self, bridge: Str, cable: Str, id: Int) -> Note? {
  stored = try @lifts.row((bridge, cable, id))
  stored.read(private_rows.read_as(bridge))
}

pub spec fn State.is_bare(self, bridge: Str, cable: Str) -> Bool {
  every number: Int {
    if archive.can_be_key(bridge, cable, number) {
      @batches.row((bridge, cable, number)) is none
        and @withdrawals.row((bridge, cable, number)) is none
        and @exclusions.row((bridge, cable, number)) is none
    }
  }
}

// Whether one of the cable's records covers this time, and hasn't been lifted.
pub spec fn State.excludes(self, bridge: Str, cable: Str, time: Moment) -> Bool {
  any id: Int {
    @exclusion(bridge, cable, id) is some(record)
      and @lifts.row((bridge, cable, id)) is none
      and record.span.from <= time <= record.span.until
  }
}

// This is true of a new server, and no change makes it false. It's proved, and never runs.
pub spec fn State.is_valid(self) -> Bool {
  (every bridge: Text, cable: Text { @archive(bridge, cable).is_in_order() })
    and @has_true_summaries()
    and @has_true_outlines()
}

// Each summary is of just its block's batches. There are several, and they have all arrived.
pub spec fn State.has_true_summaries(self) -> Bool {
  every bridge: Text, cable: Text, block_size: Int, first: Int {
    if @summary(bridge, cable, block_size, first) is some(stretch) {
      block_size > 1
        and @max_gap_of(bridge, cable) is some(max_gap)
        and @archive(bridge, cable).has_block(first, first + block_size, stretch, max_gap)
    }
  }
}

// So is each outline, whose block has a summary too.
pub spec fn State.has_true_outlines(self) -> Bool {
  every bridge: Text, cable: Text, block_size: Int, first: Int {
    if @outline(bridge, cable, block_size, first) is some(found) {
      @summary(bridge, cable, block_size, first) is not none
        and found.describes(@archive(bridge, cable).entries(first, first + block_size))
    }
  }
}

pub proof fn new_state_is_valid() { claim State {}.is_valid() }
