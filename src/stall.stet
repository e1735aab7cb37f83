// A stall is an idle second that bad weather or a fault is blamed for. An exposure that a cloud
// prevents takes the readouts on both sides with it, and a log shows those only as idle time.
// spec/blame.stet has the rule.
part lemmas/stall

import ./night_log { NightLog }
import ./second { Second }
import ./spec/blame { Cause, cause_of, is_near, seconds_stalled }
import ./spec/entries
import ./spec/spending

// One observation's stalls, in seconds from the start of the night. None is in both lists.
pub data Stalls { by_weather: List<Int> = [], by_fault: List<Int> = [] }

// How many seconds of bad weather, and of faults, come before each position in the night. With
// these, finding out whether any is near takes no longer for a long readout than for a short one.
pub data RunningCounts { weather_before: List<Int>, fault_before: List<Int> }

pub fn running_counts_of(night: [Second]) -> RunningCounts {
  claim result.are_of(night)

  RunningCounts {
    weather_before: running_count(night, :weather),
    fault_before: running_count(night, :fault),
  }
}

// `index` is the observation's position in the log.
pub fn find(night: [Second], counts: RunningCounts, log: NightLog, index: Size) -> Stalls {
  proved require entries.is_consistent(log) and spending.is_layout(night, log)
  proved require counts.are_of(night)
  spec dusk = log.night.start.unix
  claim result.are_as_logged(log, index)

  observation = log.observations[index]
  if observation.readout_seconds == 0 { return Stalls {} }  // This only saves time.
  first = observation.exposures.min_by(it => it.end.unix) else return Stalls {}
  last = observation.exposures.max_by(it => it.start.unix) else return Stalls {}
  (start, end) = (first.end.unix - log.night.start.unix, last.start.unix - log.night.start.unix)

  var stalls = Stalls {}
  for at in start..end {
    invariant stalls.by_weather == listed(log, index, :weather, at)
    invariant stalls.by_fault == listed(log, index, :fault, at)

    prove (night[at] is :idle) == spending.is_spent_on(log, :idle, dusk + at)
    proof nearness_is_as_logged(night, log, at, observation.readout_seconds)
    if night[at] is not :idle { continue }
    if has_any_near(counts.weather_before, at, observation.readout_seconds) {
      stalls.by_weather.push(at)
    } else if has_any_near(counts.fault_before, at, observation.readout_seconds) {
      stalls.by_fault.push(at)
    }
  }

  proof none_are_later(log, index, max(start, end), night.size)
  stalls
}

fn running_count(night: [Second], kind: Second) -> List<Int> {
  claim is_running_count(result, night, kind)

  var counts: List<Int> = [0]
  for at, second in night { counts.push(counts[at] + Int(second == kind)) }
  counts
}

fn has_any_near(counts: [Int], at: Int, reach: Int) -> Bool {
  counts[min(at + reach + 1, counts.size - 1)] > counts[max(at - reach, 0)]
}
