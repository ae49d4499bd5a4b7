// What it means for a report to agree with a cable's timeline.
part of wear

pub spec fn are_boundaries(times: [Moment], begun: [Period], until: Moment) -> Bool {
  times.size == 2 * begun.size + 1
    and times[times.size - 1] == until
    and every at, period in begun {
      times[2 * at] == period.from and times[2 * at + 1] == period.until
    }
}

// Whether it's up to `until`, and has a figure for each stage that had begun by then.
pub spec fn Report.has_periods(self, schedule: Schedule, until: Moment) -> Bool {
  begun = schedule.stages.filter(stage => stage.starts_at < until)
  work_began = begun.first()?.starts_at else until
  @latest.at == until
    and @total.until == until
    and @total.from == min(work_began, @latest.first_at else until)
    and @stages.size == begun.size
    and every at, stage in begun {
      @stages[at].name == stage.name
        and @stages[at].figure.from == stage.starts_at
        and @stages[at].figure.until == min(stage.ends_at else until, until)
    }
}

// Whether all its figures are what these readings come to.
pub spec fn Report.describes(
  self,
  history: History,
  max_gap: Duration,
  limits: endurance.Table,
) -> Bool {
  @latest.describes(history, max_gap, limits)
    and @total.describes_total(history, max_gap, limits)
    and every stage in @stages { stage.figure.describes_stage(history, max_gap, limits) }
}

pub spec fn Figure.describes_total(
  self,
  history: History,
  max_gap: Duration,
  limits: endurance.Table,
) -> Bool {
  @wear == timeline.cost_by(history.counted, limits, :wear, @until)
    and @half_cycles == timeline.cost_by(history.counted, limits, :half_cycles, @until)
    and @excluded == timeline.up_to(history.excluded, @until).size
    and @has_its_doubts(history, max_gap, limits)
}

pub spec fn Figure.describes_stage(
  self,
  history: History,
  max_gap: Duration,
  limits: endurance.Table,
) -> Bool {
  @wear
      == timeline.cost_by(history.counted, limits, :wear, @until)
        - timeline.cost_by(history.counted, limits, :wear, @from)
    and @half_cycles
      == timeline.cost_by(history.counted, limits, :half_cycles, @until)
        - timeline.cost_by(history.counted, limits, :half_cycles, @from)
    and @excluded
      == timeline.up_to(history.excluded, @until).size
        - timeline.up_to(history.excluded, @from).size
    and @has_its_doubts(history, max_gap, limits)
}

pub spec fn Figure.has_its_doubts(
  self,
  history: History,
  max_gap: Duration,
  limits: endurance.Table,
) -> Bool {
  is_unbroken = history.counted.first() is some(first)
    and first.at <= @until
    and timeline.unmonitored_micros(history.counted, max_gap, first.at, @until) <= 0
  @unmonitored.micros() == timeline.unmonitored_micros(history.counted, max_gap, @from, @until)
    and @doubts.has(:unmonitored_time) == (@unmonitored > 0s or not is_unbroken)
    and @doubts.has(:missing_batch) == not timeline.holes_by(history.saved, @until).is_empty()
    and @doubts.has(:cycles_beyond_table)
      == (timeline.cost_by(history.counted, limits, :beyond, @until) != 0)
}

// Whether two readings vouch for each moment that a figure covers.
pub spec fn was_monitored(
  entries: [Entry],
  max_gap: Duration,
  from: Moment,
  until: Moment,
) -> Bool {
  every time: Moment {
    not (from < time <= until) or timeline.is_monitored_at(entries, max_gap, time)
  }
}

pub proof fn complete_means_monitored(
  figure: Figure,
  history: History,
  max_gap: Duration,
  limits: endurance.Table,
) {
  require timeline.is_in_order(history.counted), figure.has_its_doubts(history, max_gap, limits)
  claim if figure.doubts.is_empty() {
    was_monitored(history.counted, max_gap, figure.from, figure.until)
  }

  prove every time: Moment {
    if figure.from < time <= figure.until
        and not timeline.is_monitored_at(history.counted, max_gap, time) {
      figure.unmonitored > 0s
    }
  } by {
    timeline.no_lapse_is_hidden(history.counted, max_gap, figure.from, time, figure.until)
  }
}

// Stages that are in order have no more wear between them than the cable had at the last one's end.
pub proof fn stages_share_the_wear(
  stages: [StageWear],
  history: History,
  max_gap: Duration,
  limits: endurance.Table,
  until: Moment,
) {
  require timeline.is_in_order(history.counted)
  require every stage in stages {
    stage.figure.describes_stage(history, max_gap, limits)
      and stage.figure.from <= stage.figure.until
  }

  require every at in 1..stages.size { stages[at - 1].figure.until <= stages[at].figure.from }
  require if stages.last() is some(last) { last.figure.until <= until }
  claim every stage in stages { stage.figure.wear >= 0 }
  claim stages.sum(stage => stage.figure.wear)
    <= timeline.cost_by(history.counted, limits, :wear, until)

  timeline.cost_never_falls(history.counted, limits, :wear, until, until)
  last = stages.last() else return
  stages_share_the_wear(stages[..stages.size - 1], history, max_gap, limits, last.figure.from)
  timeline.cost_never_falls(history.counted, limits, :wear, last.figure.from, last.figure.until)
  timeline.cost_never_falls(history.counted, limits, :wear, last.figure.until, until)
}
