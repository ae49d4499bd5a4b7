// What it means for a walk to agree with a cable's timeline.
part of walk

// Whether the tracker has the cable's settings, and has had just the readings that the cursor
// passed.
spec fn Walk.tracker_agrees(self, state: State, cable: OpenCable) -> Bool {
  saved = cable.archive(state)
  @tracker.has_settings(cable.settings.max_gap(), cable.settings.endurance)
    and @cursor.is_in(saved)
    and @tracker.follows(@cursor.passed(saved))
}

spec fn Walk.is_in_step(self, state: State, cable: OpenCable) -> Bool {
  saved = cable.archive(state)
  @tracker_agrees(state, cable) and is_next(saved.timeline(), @cursor.passed(saved), @upcoming)
}

// Whether it's in step and not beyond `time`, and every moment from the upcoming reading to then is
// excluded, or else none is.
spec fn Walk.can_pass(
  self,
  time: Moment,
  is_excluded: Bool,
  state: State,
  cable: OpenCable,
) -> Bool {
  can_trust(state, cable)
    and @is_in_step(state, cable)
    and @cursor.is_by(time, cable.archive(state))
    and every at: Moment {
      if @upcoming is some(next) and next.at <= at <= time {
        timeline.is_covered(@tracker.spans, at) == is_excluded
      }
    }
}

spec fn Walk.must_look_on(self) -> Bool {
  @upcoming is some(next) and @tracker.must_look_past(next)
}

// Whether the walk is in step, and all that it has noted so far is true.
spec fn is_on_course(
  walk: Walk,
  waiting: [Intake],
  taken: [Snapshot],
  state: State,
  cable: OpenCable,
) -> Bool {
  history = timeline.history(cable.archive(state).timeline(), walk.tracker.spans)
  walk.is_in_step(state, cable)
    and (every intake in waiting { intake.describes(history) })
    and every snapshot in taken {
      snapshot.describes(history, cable.settings.max_gap(), cable.settings.endurance)
    }
}
