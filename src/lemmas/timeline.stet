// The terms and lemmas that proofs about a layout need.
part of timeline

// ## A layout that's being made

// If one of the log's first `count` observations was at work at this time, `second` says so.
spec fn shows_observations(second: Second, log: NightLog, count: Int, time: Int) -> Bool {
  every index, it in log.observations {
    index >= count
      or ((second == :exposure(index) or not is_in(it.exposures, time))
        and (second == :move(index) or not is_in(it.moves, time)))
  }
}

spec fn shows_calibrations(second: Second, log: NightLog, count: Int, time: Int) -> Bool {
  every index, it in log.calibrations {
    index >= count or second == :calibration(index) or not it.time.has(time)
  }
}

// Whether `work` has each observation's exposures and moves just where the log does.
spec fn shows_work(work: [Second], log: NightLog) -> Bool {
  work.size == log.night.seconds() and every at, second in work {
    is_logged(log, second, log.night.start.unix + at)
      and shows_observations(second, log, log.observations.size, log.night.start.unix + at)
  }
}

// Whether `second` is what readout makes of the work that's logged at this time.
spec fn shows_readout(second: Second, work: Second, log: NightLog, time: Int) -> Bool {
  (second == work or second is :exposure(_)) and every index: Size {
    (second == :exposure(index))
      == (work == :exposure(index)
        or (readout.is_in_gap(log, index, time) and (work is :idle or work == :move(index))))
  }
}

// ## Lemmas

// Counting in a part of the layout is counting in the log. `start` and `end` are in seconds from
// the start of the night, and may be in daylight.
pub proof fn counts_as_logged(
  seconds: [Second],
  log: NightLog,
  kind: Second,
  start: Int,
  end: Int,
) {
  require is_layout(seconds, log), start <= end

  spec dusk = log.night.start.unix
  claim seconds[min(max(start, 0), seconds.size)..min(max(end, 0), seconds.size)].count(
    second => second == kind
  ) == seconds_spent(log, kind, dusk + start, dusk + end)

  decreases end - start

  if start < end { counts_as_logged(seconds, log, kind, start, end - 1) }
}

pub proof fn has_no_entries(log: NightLog, time: Int) {
  claim (entries_at(log, time) == 0)
    == (shows_observations(:idle, log, log.observations.size, time)
      and shows_calibrations(:idle, log, log.calibrations.size, time))
}

pub proof fn one_thing_at_a_time(log: NightLog, work: Second, time: Int) {
  require is_consistent(log), log.night.has(time), work is :exposure(_) | :move(_)
  claim if is_logged(log, work, time) {
    shows_observations(work, log, log.observations.size, time)
      and shows_calibrations(work, log, log.calibrations.size, time)
  }

  prove entries_at(log, log.night.start.unix + (time - log.night.start.unix)) <= 1

  if work is :exposure(index) | :move(index) and is_logged(log, work, time) {
    sum_without(
      log.observations,
      index,
      it => spans_at(it.exposures, time) + spans_at(it.moves, time),
    )
    prove observing_at(log.observations.without(index), time) == 0
    prove every other, it in log.observations {
      other == index or spans_at(it.exposures, time) + spans_at(it.moves, time) == 0
    }
  }
}
