// Measuring how much of each phase an observation covered.
import json { Json }
import ./night_log { NightLog }
import ./program { Length, Percent, Requirements }
import ./second { Second }
import ./spec/blame
import ./spec/spending
import ./stall { Stalls }
import ./timeline
import ./verdict { Coverage, Phases }

// What an observation is judged by.
pub data Terms is Json { crossing_seconds: Length, requirements: Requirements }

// `crossing_start` is in seconds from the start of the night, and `observation` is a position in
// the log.
pub fn measure(
  night: [Second],
  observation: Size,
  stalls: Stalls,
  crossing_start: Int,
  terms: Terms,
) -> Phases {
  claim every log: NightLog {
    if spending.is_layout(night, log) and stalls.are_as_logged(log, observation) {
      are_as_logged(result, log, observation, log.night.start.unix + crossing_start, terms)
    }
  }

  Requirements { before_seconds, after_seconds, before_percent, during_percent, after_percent } =
    terms.requirements
  before_start = crossing_start - before_seconds
  after_start = crossing_start + terms.crossing_seconds
  Phases {
    before: measure_phase(night, observation, stalls, before_start, before_seconds, before_percent),
    during: measure_phase(
      night, observation, stalls, crossing_start, terms.crossing_seconds, during_percent,
    ),
    after: measure_phase(night, observation, stalls, after_start, after_seconds, after_percent),
  }
}

fn measure_phase(
  night: [Second],
  observation: Size,
  stalls: Stalls,
  start: Int,
  length: Length,
  percent: Percent,
) -> Coverage {
  claim every log: NightLog {
    if spending.is_layout(night, log) and stalls.are_as_logged(log, observation) {
      is_as_logged(result, log, observation, log.night.start.unix + start, length, percent)
    }
  } by {
    timeline.counts_as_logged(night, log, :exposure(observation), start, start + length)
    timeline.counts_as_logged(night, log, :weather, start, start + length)
    timeline.counts_as_logged(night, log, :fault, start, start + length)
    stall.counts_as_logged(stalls, log, observation, start, start + length)
  }

  // A phase may reach into daylight, which is neither covered nor lost.
  in_the_night = night[start.clamp(0, night.size)..(start + length).clamp(0, night.size)]
  Coverage {
    phase_seconds: length,
    needed_seconds: verdict.needed_seconds(length, percent),
    covered_seconds: in_the_night.count(second => second == :exposure(observation)),
    weather_seconds: in_the_night.count(second => second is :weather),
    fault_seconds: in_the_night.count(second => second is :fault),
    daylight_seconds: length - in_the_night.size,
    weather_stalls: stalls.by_weather.count(at => start <= at < start + length),
    fault_stalls: stalls.by_fault.count(at => start <= at < start + length),
  }
}

// Whether these are the phases that the log gives an observation whose crossing starts at `start`.
pub spec fn are_as_logged(
  phases: Phases,
  log: NightLog,
  observation: Size,
  start: Int,
  terms: Terms,
) -> Bool {
  (needs, crossing) = (terms.requirements, terms.crossing_seconds)
  is_as_logged(
    phases.before,
    log,
    observation,
    start - needs.before_seconds,
    needs.before_seconds,
    needs.before_percent,
  )
    and is_as_logged(phases.during, log, observation, start, crossing, needs.during_percent)
    and is_as_logged(
      phases.after,
      log,
      observation,
      start + crossing,
      needs.after_seconds,
      needs.after_percent,
    )
}

spec fn is_as_logged(
  phase: Coverage,
  log: NightLog,
  observation: Size,
  start: Int,
  length: Int,
  percent: Int,
) -> Bool {
  end = start + length
  phase.phase_seconds == length
    and (phase.needed_seconds - 1) * 100 < length * percent <= phase.needed_seconds * 100
    and phase.covered_seconds == spending.seconds_spent(log, :exposure(observation), start, end)
    and phase.weather_seconds == spending.seconds_spent(log, :weather, start, end)
    and phase.fault_seconds == spending.seconds_spent(log, :fault, start, end)
    and phase.daylight_seconds == length - dark_seconds(log, start, end)
    and phase.weather_stalls == blame.seconds_stalled(log, observation, :weather, start, end)
    and phase.fault_stalls == blame.seconds_stalled(log, observation, :fault, start, end)
}

// How many seconds from `start` up to `end` are in the night.
pub spec fn dark_seconds(log: NightLog, start: Int, end: Int) -> Int {
  max(min(end, log.night.end.unix) - max(start, log.night.start.unix), 0)
}
