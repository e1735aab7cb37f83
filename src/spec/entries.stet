// What a log's entries say of each second, before any readout is counted.
import ../night_log { Calibration, NightLog, Observation }
import ../second { Second }
import ../span { Span }

pub spec fn is_in(spans: [Span], second: Int) -> Bool {
  any span in spans { span.has(second) }
}

pub spec fn is_clear(log: NightLog, time: Int) -> Bool {
  not is_in(log.weather, time) and not is_in(log.faults, time)
}

// Whether the log has this work at this time.
pub spec fn is_logged(log: NightLog, work: Second, time: Int) -> Bool {
  match work {
    :exposure(index) => log.observations.get(index) is some(it) and is_in(it.exposures, time)
    :move(index) => log.observations.get(index) is some(it) and is_in(it.moves, time)
    :calibration(index) => log.calibrations.get(index) is some(it) and it.time.has(time)
    :idle | :weather | :fault => true
  }
}

// How many exposures, moves and calibrations the log has at this time.
pub spec fn entries_at(log: NightLog, time: Int) -> Int {
  observing_at(log.observations, time) + calibrating_at(log.calibrations, time)
}

pub spec fn observing_at(observations: [Observation], time: Int) -> Int {
  observations.sum(it => spans_at(it.exposures, time) + spans_at(it.moves, time))
}

pub spec fn calibrating_at(calibrations: [Calibration], time: Int) -> Int {
  calibrations.count(it => it.time.has(time))
}

pub spec fn spans_at(spans: [Span], time: Int) -> Int { spans.count(span => span.has(time)) }

// ## Which logs can be laid out

// Every entry is within the night, and the telescope never does two things at once.
pub spec fn is_consistent(log: NightLog) -> Bool {
  are_within(log.night, log.weather)
    and are_within(log.night, log.faults)
    and is_work_consistent(log)
}

pub spec fn is_work_consistent(log: NightLog) -> Bool {
  (every it in log.observations {
    are_within(log.night, it.exposures) and are_within(log.night, it.moves)
  })
    and (every it in log.calibrations { is_within(log.night, it.time) })
    and every at in 0..log.night.seconds() { entries_at(log, log.night.start.unix + at) <= 1 }
}

pub spec fn are_within(night: Span, spans: [Span]) -> Bool {
  every span in spans { is_within(night, span) }
}

pub spec fn is_within(night: Span, span: Span) -> Bool {
  night.has(span.start.unix) and night.has(span.end.unix - 1)
}
