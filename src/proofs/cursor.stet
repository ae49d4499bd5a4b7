// Where a cursor is in a cable's timeline.
part of cursor

// Every state that a route can read is valid, and `Viewer.cable` takes a cable from its state.
pub spec fn can_trust(state: State, cable: OpenCable) -> Bool {
  state.is_valid() and cable.is_from(state)
}

pub spec fn Cursor.passed(self, saved: Archive) -> [Entry] { saved.entries_before(@number, @done) }

// Whether it's at the start of a batch or partway through one, and has fetched no other.
pub spec fn Cursor.is_in(self, saved: Archive) -> Bool {
  @number >= 1
    and if @fetched is none {
      @done == 0
    } else {
      identical(@fetched, saved.row(@number))
        and (@done == 0 or @done < saved.entries_of(@number).size)
    }
}

// Whether it has passed just the readings of `piece` since it was `since`, and they were the next.
pub spec fn Cursor.has_passed(
  self,
  piece: Piece?,
  since: Cursor,
  saved: Archive,
  max_gap: Duration,
) -> Bool {
  (earlier, all) = (since.passed(saved), @passed(saved))
  @is_in(saved)
    and if piece is some(found) {
      earlier.is_prefix_of(all)
        and all.is_prefix_of(saved.timeline())
        and found.covers(all[earlier.size..], max_gap)
    } else {
      all == earlier
    }
}

// Whether it has passed no reading that's later than `time`.
pub spec fn Cursor.is_by(self, time: Moment, saved: Archive) -> Bool {
  last = @passed(saved).last() else return true
  last.at <= time
}

// Whether its own batch has arrived, and the next reading in that is no later than `time`.
spec fn Cursor.is_at_reading_by(self, time: Moment, saved: Archive) -> Bool {
  saved.entries_of(@number).get(@done) is some(next) and next.at <= time
}
