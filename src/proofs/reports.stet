// What it means for a reply to show a report.
part of reports

import ../batch
import ../span
import ../timeline

spec fn CableWear.shows(self, report: wear.Report, limits: endurance.Table) -> Bool {
  @total.value.shows(report.total)
    and identical(@wear_outside_stages, fraction_of_life(report.wear_outside_stages()))
    and @stages.size == report.stages.size
    and (every at, stage in report.stages {
      @stages[at].stage == stage.name and @stages[at].figure.value.shows(stage.figure)
    })
    and are_counts_of(@cycles_by_size, report.latest.rating, limits)
    and @last_reading_at == report.latest.last_at
    and is_shown_as(report.latest.outline?.lowest, @lowest_reading)
    and is_shown_as(report.latest.outline?.highest, @highest_reading)
    and @missing_batches == report.latest.missing
}

// Whether they cover just the times that the cable's unlifted exclusions do.
spec fn are_in_force(spans: [span.Span], state: State, cable: OpenCable) -> Bool {
  every time: Moment {
    timeline.is_covered(spans, time) == state.excludes(cable.bridge(), cable.name, time)
  }
}

spec fn is_shown_as(saved: batch.Reading?, shown: ReadingJson?) -> Bool {
  saved?.at == shown?.at and saved?.load == shown?.kn.units
}

spec fn FigureReply.shows(self, figure: Figure) -> Bool {
  identical(@wear, fraction_of_life(figure.wear))
    and (@status is :complete) == figure.doubts.is_empty()
    and @incomplete_because == figure.doubts
    and identical(@cycles, cycles(figure.half_cycles))
    and @from == figure.from
    and @until == figure.until
    and @excluded_readings == figure.excluded
    and identical(@unmonitored_seconds, figure.unmonitored.float_seconds())
}

spec fn are_counts_of(counts: [SizeCount], rating: Rating, limits: endurance.Table) -> Bool {
  counts.size == limits.rows.size + 2
    and counts[0].up_to_kn == limits.harmless_up_to_kn
    and identical(counts[0].cycles, cycles(rating.harmless))
    and (every at, row in limits.rows {
      counts[at + 1].up_to_kn == row.range_kn
        and rating.by_row.get(at) is some(count)
        and identical(counts[at + 1].cycles, cycles(count))
    })
    and counts[counts.size - 1].up_to_kn is none
    and identical(counts[counts.size - 1].cycles, cycles(rating.beyond))
    and every at in 1..counts.size { counts[at - 1].up_to_kn == counts[at].above_kn }
}
