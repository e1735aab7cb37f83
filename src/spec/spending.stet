// What each second of a night goes to, by its log. `timeline.lay_out` is proved to follow this.
import ../night_log { NightLog }
import ../second { Second }
import ./entries { entries_at, is_clear, is_in, is_logged }
import ./readout { is_readout }

// Whether, by the log, this second of the night went to this.
pub spec fn is_spent_on(log: NightLog, kind: Second, time: Int) -> Bool {
  match kind {
    :weather => is_in(log.weather, time)
    :fault => is_in(log.faults, time) and not is_in(log.weather, time)
    :idle => is_clear(log, time)
      and entries_at(log, time) == 0
      and every index in 0..log.observations.size { not is_readout(log, index, time) }
    :exposure(index) =>
      is_clear(log, time) and (is_logged(log, kind, time) or is_readout(log, index, time))
    :move(index) =>
      is_clear(log, time) and is_logged(log, kind, time) and not is_readout(log, index, time)
    :calibration(_) => is_clear(log, time) and is_logged(log, kind, time)
  }
}

// How many seconds of the night, from `start` up to `end`, the log gives to this.
pub spec fn seconds_spent(log: NightLog, kind: Second, start: Int, end: Int) -> Int {
  opaque
  range_list(start, end).count(time => log.night.has(time) and is_spent_on(log, kind, time))
}

// Whether these are the night's seconds in order, each with the one thing that it went to.
pub spec fn is_layout(seconds: [Second], log: NightLog) -> Bool {
  opaque
  seconds.size == log.night.seconds() and every at, second in seconds {
    every kind: Second {
      (second == kind) == is_spent_on(log, kind, log.night.start.unix + at)
    }
  }
}
