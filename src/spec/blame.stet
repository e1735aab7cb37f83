// Which idle seconds are an observation's stalls, and what each is blamed on. `stall.find` is
// proved to follow this.
import ../night_log { NightLog }
import ../span { Span }
import ./spending

pub type Cause = weather | fault

// What this second is blamed on, if it's one of the observation's stalls.
pub spec fn cause_of(log: NightLog, index: Int, time: Int) -> Cause? {
  own = try log.observations.get(index)
  is_between = (any it in own.exposures { it.end.unix <= time })
    and (any it in own.exposures { time < it.start.unix })
  if not (is_between and spending.is_spent_on(log, :idle, time)) { return none }
  if is_near(log.weather, own.readout_seconds, time) { return :weather }
  if is_near(log.faults, own.readout_seconds, time) { return :fault }
  none
}

pub spec fn is_near(spans: [Span], reach: Int, time: Int) -> Bool {
  any it in spans { it.start.unix - reach <= time < it.end.unix + reach }
}

// How many of the observation's stalls, from `start` up to `end`, have this cause.
pub spec fn seconds_stalled(log: NightLog, index: Int, cause: Cause, start: Int, end: Int) -> Int {
  opaque
  range_list(start, end).count(time => cause_of(log, index, time) == cause)
}
