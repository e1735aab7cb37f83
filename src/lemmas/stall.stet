// The terms and lemmas that proofs about stalls need.
part of stall

// ## What the lists and counts hold

pub spec fn Stalls.are_as_logged(self, log: NightLog, index: Int) -> Bool {
  opaque
  entries.is_consistent(log)
    and @by_weather == listed(log, index, :weather, log.night.seconds())
    and @by_fault == listed(log, index, :fault, log.night.seconds())
}

// The observation's stalls with this cause, in the first `until` seconds of the night.
spec fn listed(log: NightLog, index: Int, cause: Cause, until: Int) -> [Int] {
  range_list(0, until).filter(at => cause_of(log, index, log.night.start.unix + at) == cause)
}

pub spec fn RunningCounts.are_of(self, night: [Second]) -> Bool {
  opaque
  is_running_count(@weather_before, night, :weather)
    and is_running_count(@fault_before, night, :fault)
}

spec fn is_running_count(counts: [Int], night: [Second], kind: Second) -> Bool {
  counts.size == night.size + 1
    and every at, count in counts { count == night[..at].count(second => second == kind) }
}

spec fn shows_any_near(night: [Second], kind: Second, at: Int, reach: Int) -> Bool {
  require 0 <= at < night.size, reach >= 0

  night[..min(at + reach + 1, night.size)].count(second => second == kind)
    > night[..max(at - reach, 0)].count(second => second == kind)
}

// ## Lemmas

proof fn none_are_later(log: NightLog, index: Size, end: Int, until: Int) {
  require index < log.observations.size, 0 <= end <= until
  require every it in log.observations[index].exposures {
    it.start.unix <= log.night.start.unix + end
  }

  claim every cause: Cause {
    listed(log, index, cause, until) == listed(log, index, cause, end)
  }

  decreases until - end

  if end < until { none_are_later(log, index, end, until - 1) }
}

// The layout hides a fault under bad weather, but then it's the weather that's blamed.
proof fn nearness_is_as_logged(night: [Second], log: NightLog, at: Int, reach: Int) {
  require entries.is_consistent(log),
    spending.is_layout(night, log),
    0 <= at < night.size,
    reach >= 0

  spec dusk = log.night.start.unix
  claim shows_any_near(night, :weather, at, reach) == is_near(log.weather, reach, dusk + at)
  claim if not is_near(log.weather, reach, dusk + at) {
    shows_any_near(night, :fault, at, reach) == is_near(log.faults, reach, dusk + at)
  }

  spec start = max(at - reach, 0)
  spec end = min(at + reach + 1, night.size)

  // A count rises just where the layout has such a second within reach.
  count_rises(night, :weather, start, end)

  // The same goes for faults.
  count_rises(night, :fault, start, end)
  prove every near in start..end {
    (night[near] == :weather) == entries.is_in(log.weather, dusk + near)
      and (night[near] == :fault)
        == (entries.is_in(log.faults, dusk + near) and not entries.is_in(log.weather, dusk + near))
  }

  // A span that's near shows in the first of its seconds that's within reach.
  prove every it in log.weather {
    if it.start.unix - reach <= dusk + at < it.end.unix + reach {
      night[max(it.start.unix - dusk, start)] == :weather
    }
  }

  prove every it in log.faults {
    if it.start.unix - reach <= dusk + at < it.end.unix + reach {
      night[max(it.start.unix - dusk, start)] is :weather | :fault
    }
  }
}

proof fn count_rises(night: [Second], kind: Second, start: Int, end: Int) {
  require 0 <= start <= end <= night.size
  claim (night[..end].count(second => second == kind)
      > night[..start].count(second => second == kind))
    == any at in start..end { night[at] == kind }
  decreases end - start

  if start < end { count_rises(night, kind, start, end - 1) }
}

// `start` and `end` are in seconds from the start of the night, and may be in daylight.
pub proof fn counts_as_logged(stalls: Stalls, log: NightLog, index: Size, start: Int, end: Int) {
  require stalls.are_as_logged(log, index), start <= end

  spec dusk = log.night.start.unix
  claim stalls.by_weather.count(at => start <= at < end)
    == seconds_stalled(log, index, :weather, dusk + start, dusk + end)
  claim stalls.by_fault.count(at => start <= at < end)
    == seconds_stalled(log, index, :fault, dusk + start, dusk + end)

  counts_in_a_part(log, index, :weather, start, end)
  counts_in_a_part(log, index, :fault, start, end)
}

proof fn counts_in_a_part(log: NightLog, index: Size, cause: Cause, start: Int, end: Int) {
  require entries.is_consistent(log), start <= end

  spec dusk = log.night.start.unix
  claim range_list(0, log.night.seconds())
      .count(at => cause_of(log, index, dusk + at) == cause and start <= at < end)
    == seconds_stalled(log, index, cause, dusk + start, dusk + end)

  decreases end - start

  if start < end {
    counts_in_a_part(log, index, cause, start, end - 1)
    if 0 < end <= log.night.seconds() {
      count_differs_at(
        range_list(0, log.night.seconds()),
        end - 1,
        at => cause_of(log, index, dusk + at) == cause and start <= at < end,
        at => cause_of(log, index, dusk + at) == cause and start <= at < end - 1,
      )
    } else {
      prove cause_of(log, index, dusk + end - 1) is none
    }
  }
}
