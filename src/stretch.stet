// A summary of readings that have no missing batch among them.
import server/store
import ./batch { is_batch, Reading }
import ./rainflow { Tally }
import ./timeline { Entries, Entry }

pub type Stretch {
  pub readonly first_at: Moment,
  pub readonly last_at: Moment,

  // How much of the time from the first reading to the last was between readings close enough
  // together.
  pub readonly monitored: Duration,
  pub readonly tally: Tally,
}
  claim 0s <= @monitored <= @last_at - @first_at

pub Stretch is store.Row

pub fn Stretch.new(readings: [Reading], max_gap: Duration) -> Stretch {
  require is_batch(readings)
  claim every number: Int { result.sums_up(timeline.numbered(number, readings), max_gap) }

  var monitored = 0s
  for at in 1..readings.size {
    invariant 0s <= monitored <= readings[at - 1].at - readings[0].at

    monitored += monitored_between(readings[at - 1].at, readings[at].at, max_gap)
  }

  tally = rainflow.count_cycles(readings.map(reading => reading.load))
  Stretch { first_at: readings[0].at, last_at: readings[readings.size - 1].at, monitored, tally }
}

// `later` has to begin with the reading that follows this stretch's last.
pub fn Stretch.append(edit self, later: Stretch, max_gap: Duration) {
  require @last_at < later.first_at

  // Reports rest on this: two true summaries make a true summary of all their readings.
  claim every first: Entries, second: Entries {
    if (old self).sums_up(first.all, max_gap)
        and later.sums_up(second.all, max_gap)
        and not timeline.skips_batch(first.all, second.all[0]) {
      @sums_up(first.all + second.all, max_gap)
    }
  } by {
    timeline.monitored_time_adds_up(first.all, second.all, max_gap)
    rainflow.joined_tally_counts_all(
      @tally,
      old @tally,
      later.tally,
      timeline.loads(first.all),
      timeline.loads(second.all),
    )
  }

  // These assume nothing of the two, so they also hold of saved rows that no proof vouches for.
  claim @first_at == old @first_at and @last_at == later.last_at
  claim @tally.joins(old @tally, later.tally)
  claim @monitored
    == old @monitored + monitored_between(old @last_at, later.first_at, max_gap) + later.monitored

  @monitored += monitored_between(@last_at, later.first_at, max_gap) + later.monitored
  @last_at = later.last_at
  @tally.append(later.tally)
}

// If two readings are too far apart, none of the time between them was monitored.
pub fn monitored_between(earlier: Moment, later: Moment, max_gap: Duration) -> Duration {
  if later - earlier <= max_gap { later - earlier } else { 0s }
}

// Whether this is the summary of just these readings, with no missing batch among them.
pub spec fn Stretch.sums_up(self, entries: [Entry], max_gap: Duration) -> Bool {
  entries.size > 0
    and timeline.has_no_hole(entries)
    and @first_at == entries[0].at
    and @last_at == entries[entries.size - 1].at
    and @monitored.micros() == timeline.monitored_micros(entries, max_gap)
    and @tally.counts(timeline.loads(entries))
}
