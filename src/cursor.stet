// Reads a cable's saved readings in order, a piece at a time. A piece is a whole block if one fits,
// and otherwise some or all of a batch.
part proofs/cursor

import server/private_rows { Private }
import ./access { OpenCable }
import ./archive { Archive }
import ./arrivals { is_next, Numbers, Upcoming }
import ./batch { Batch }
import ./outline { Outline }
import ./state { State }
import ./stretch { Stretch }
import ./summaries
import ./timeline { Entry }
import ./tracker { Piece }

// Everything before batch `number` has been passed, along with the first `done` of its readings.
pub type Cursor {
  number: Int = 1,
  done: Size = 0,

  // That batch, once it has been fetched. It's kept so that no batch is fetched twice.
  fetched: Private<Batch>? = none,

  // Whether the batch before that one turned out to be missing.
  is_after_hole: Bool = false,
}

pub fn Cursor.new() -> Cursor {
  claim every saved: Archive { result.is_in(saved) and result.passed(saved).is_empty() }

  Cursor {}
}

// Returns the first reading that hasn't been passed, if one has arrived.
pub fn Cursor.find_upcoming(edit self, state: State, cable: OpenCable) -> Upcoming? {
  spec saved = cable.archive(state)
  claim if (old self).is_in(saved) {
    @is_in(saved)
      and @passed(saved) == (old self).passed(saved)
      and is_next(saved.timeline(), @passed(saved), result)
  }

  @fetch(state, cable)
  proof if @is_in(saved) {
    if @fetched is none {
      archive.timeline_ends(saved, @number)
    } else {
      archive.timeline_goes_through(saved, @number)
    }
  }

  @fetched.map(stored => Upcoming { batch: @number, at: cable.open(stored).readings[@done].at })
}

// Passes the next readings, none of which is after `time`, and returns them. It returns none if the
// next reading is later than that, or a batch is missing before it.
pub fn Cursor.next_piece(edit self, state: State, cable: OpenCable, time: Moment) -> Piece? {
  spec saved = cable.archive(state)
  claim if can_trust(state, cable) and (old self).is_in(saved) {
    @has_passed(result, since: old self, saved, cable.settings.max_gap())
  }

  claim if result is some(piece) { piece.stretch.last_at <= time }
  claim if result is none and (old self).is_in(saved) {
    not (old self).is_at_reading_by(time, saved)
  }

  if @next_block(state, cable, time) is some(piece) { return piece }
  @next_part_of_batch(state, cable, time)
}

fn Cursor.next_block(edit self, state: State, cable: OpenCable, time: Moment) -> Piece? {
  spec saved = cable.archive(state)
  claim if can_trust(state, cable) and (old self).is_in(saved) {
    @has_passed(result, since: old self, saved, cable.settings.max_gap())
  }

  claim if result is some(piece) {
    piece.stretch.last_at <= time
  } else {
    identical(self, old self)
  }

  // Where many batches are lost, looking for a block after each one would slow the report.
  if @done > 0 or @is_after_hole { return none }
  piece = try summaries.largest_from(state, cable, @number, time)
  end = piece.batches.last + 1
  proof if can_trust(state, cable) and @is_in(saved) {
    archive.block_has_its_numbers(saved, @number, end, piece.stretch, cable.settings.max_gap())
    archive.entries_join(saved, 1, @number, end)
    archive.timeline_goes_through(saved, end - 1)
  }

  self = Cursor { number: end }
  piece
}

fn Cursor.next_part_of_batch(edit self, state: State, cable: OpenCable, time: Moment) -> Piece? {
  spec saved = cable.archive(state)
  claim if (old self).is_in(saved) {
    @has_passed(result, since: old self, saved, cable.settings.max_gap())
  }

  claim if result is some(piece) { piece.stretch.last_at <= time }
  claim if result is none and (old self).is_in(saved) {
    not (old self).is_at_reading_by(time, saved)
  }

  wanted = @number
  @fetch(state, cable)
  if @number > wanted { return none }
  rest = cable.open(try @fetched).readings[@done..]
  due = rest[..rest.partition_point(reading => reading.at <= time)]
  if due.is_empty() { return none }

  piece = Piece {
    batches: Numbers { first: @number, last: @number },
    stretch: Stretch(due, cable.settings.max_gap()),
    outline: Outline(due),
  }

  spec added = timeline.numbered(@number, due)
  proof if @is_in(saved) {
    archive.timeline_goes_through(saved, @number)
    prove saved.entries_before(@number, @done + due.size) == @passed(saved) + added
    prove piece.covers(added, cable.settings.max_gap())
  }

  if due.size < rest.size { @done += due.size } else { self = Cursor { number: @number + 1 } }
  piece
}

// Fetches the batch that it's at. If that one is missing, it moves on to the next that has arrived.
fn Cursor.fetch(edit self, state: State, cable: OpenCable) {
  spec saved = cable.archive(state)
  claim if (old self).is_in(saved) {
    @is_in(saved) and @passed(saved) == (old self).passed(saved) and @done == old @done
  }

  claim if (old self).is_in(saved) {
    every number: Int {
      if number >= old @number and saved.row(number) is not none {
        @fetched is not none and old @number <= @number <= number
      }
    }
  }

  if @fetched is not none { return }
  (number, stored) =
    archive.first_from(state.batches, cable.bridge(), cable.name, @number) else return
  proof if @is_in(saved) { archive.hole_has_no_entries(saved, @number, number) }
  self = Cursor { number, fetched: stored, is_after_hole: number > @number }
}
