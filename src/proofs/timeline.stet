// How a timeline's figures follow from those of its parts.
part of timeline

pub proof fn monitored_time_adds_up(first: [Entry], second: [Entry], max_gap: Duration) {
  require first.size > 0, second.size > 0
  claim monitored_micros(first + second, max_gap)
    == monitored_micros(first, max_gap)
      + monitored_micros(second, max_gap)
      + if is_watched(first[first.size - 1], second[0], max_gap) {
        second[0].at.micros() - first[first.size - 1].at.micros()
      } else {
        0
      }

  if second.size > 1 {
    monitored_time_adds_up(first, second[..second.size - 1], max_gap)
  }
}
