// The lemmas behind promises.stet.
part of promises

// ## Dithering

proof fn a_dither_changes_no_second(
  log: NightLog,
  dithered: NightLog,
  index: Size,
  move: Span,
  kind: Second,
  time: Int,
) {
  require is_consistent(dithered), adds_dither(log, dithered, index, move), log.night.has(time)
  claim is_spent_on(dithered, kind, time) == is_spent_on(log, kind, time)

  prove every second in move.start.unix..move.end.unix { is_in_gap(log, index, second) } by {
    prove every earlier in log.observations[index].exposures {
      every later in log.observations[index].exposures {
        if is_own_short_gap(log, index, earlier, later) {
          gap_counts(log, index, earlier.end.unix - 1, later.start.unix)
        }
      }
    }
  }

  prove every other in 0..log.observations.size {
    is_in_gap(dithered, other, time) == is_in_gap(log, other, time)
  } by {
    prove every last in log.night.start.unix..time {
      every next in (time + 1)..log.night.end.unix {
        gap_counts(dithered, other, last, next) == gap_counts(log, other, last, next)
      }
    } by {
      if other != index and gap_counts(log, other, last, next) {
        prove every second in (last + 1)..next { not is_in_gap(log, index, second) } by {
          timeline.one_thing_at_a_time(dithered, :exposure(index), last)
        }
      }
    }
  }

  timeline.one_thing_at_a_time(dithered, :move(index), time)
  timeline.has_no_entries(log, time)
  timeline.has_no_entries(dithered, time)
}

proof fn a_dither_changes_no_count(log: NightLog, dithered: NightLog, index: Size, move: Span) {
  require makes_sense(log), makes_sense(dithered), adds_dither(log, dithered, index, move)
  claim every kind: Second {
    every start: Int {
      every end: Int {
        seconds_spent(dithered, kind, start, end) == seconds_spent(log, kind, start, end)
      }
    }
  } by {
    prove every time in start..end {
      if log.night.has(time) {
        is_spent_on(dithered, kind, time) == is_spent_on(log, kind, time)
      }
    } by {
      a_dither_changes_no_second(log, dithered, index, move, kind, time)
    }
  }

  claim every at in 0..log.observations.size {
    every cause: Cause {
      every start: Int {
        every end: Int {
          blame.seconds_stalled(dithered, at, cause, start, end)
            == blame.seconds_stalled(log, at, cause, start, end)
        }
      }
    }
  } by {
    prove every time in start..end {
      blame.cause_of(dithered, at, time) == blame.cause_of(log, at, time)
    } by {
      if log.night.has(time) {
        a_dither_changes_no_second(log, dithered, index, move, :idle, time)
      }
    }
  }
}

proof fn a_dither_changes_no_share(
  log: NightLog,
  dithered: NightLog,
  index: Size,
  move: Span,
  before: [Judged],
  after: [Judged],
) {
  require makes_sense(log), makes_sense(dithered), adds_dither(log, dithered, index, move)
  require calibration_shares.differ_only_in_shares(after, before)

  spec count = log.calibrations.size
  claim every at in 0..after.size {
    shares(dithered, count, after, at) == shares(log, count, before, at)
  }

  a_dither_changes_no_count(log, dithered, index, move)
  calibration_shares.shares_ignore_shares(log, count, after, before)
  prove every at in 0..after.size {
    shares(dithered, count, after, at) == shares(log, count, after, at)
  } by {
    prove every it in 0..count { share(dithered, it, after, at) == share(log, it, after, at) }
  }
}

// ## Weather

proof fn nothing_is_lost(log: NightLog, start: Int, end: Int) {
  require log.weather.is_empty(), log.faults.is_empty()
  claim seconds_spent(log, :weather, start, end) == 0
  claim seconds_spent(log, :fault, start, end) == 0
  claim every index in 0..log.observations.size {
    every cause: Cause { blame.seconds_stalled(log, index, cause, start, end) == 0 }
  }
}

// Each second that was covered or lost still is, and none becomes covered or a move.
proof fn weather_only_takes(log: NightLog, cloudier: NightLog, index: Size, start: Int, end: Int) {
  require makes_sense(log), adds_weather(log, cloudier), start <= end
  claim covered_or_lost(cloudier, index, start, end) >= covered_or_lost(log, index, start, end)
  claim seconds_spent(cloudier, :exposure(index), start, end)
    <= seconds_spent(log, :exposure(index), start, end)
  claim seconds_spent(cloudier, :move(index), start, end)
    <= seconds_spent(log, :move(index), start, end)
  decreases end - start

  if start < end {
    weather_only_takes(log, cloudier, index, start, end - 1)
    one_more_second(log, index, start, end)
    one_more_second(cloudier, index, start, end)
    prove if is_covered_or_lost(log, index, end - 1) { log.night.has(end - 1) }
    prove every other: Size {
      is_in_gap(cloudier, other, end - 1) == is_in_gap(log, other, end - 1)
    }

    prove if is_in(log.weather, end - 1) { is_in(cloudier.weather, end - 1) }

    prove if blame.cause_of(log, index, end - 1) is not none {
      is_in(cloudier.weather, end - 1) or blame.cause_of(cloudier, index, end - 1) is not none
    }
  }
}

proof fn one_more_second(log: NightLog, index: Size, start: Int, end: Int) {
  require start < end
  claim every kind: Second {
    seconds_spent(log, kind, start, end)
      == seconds_spent(log, kind, start, end - 1)
        + Int(log.night.has(end - 1) and is_spent_on(log, kind, end - 1))
  }

  claim covered_or_lost(log, index, start, end)
    == covered_or_lost(log, index, start, end - 1) + Int(is_covered_or_lost(log, index, end - 1))

  prove every cause: Cause {
    blame.seconds_stalled(log, index, cause, start, end)
      == blame.seconds_stalled(log, index, cause, start, end - 1)
        + Int(blame.cause_of(log, index, end - 1) == cause)
  }
}

spec fn is_covered_or_lost(log: NightLog, index: Size, time: Int) -> Bool {
  blame.cause_of(log, index, time) is not none
    or (log.night.has(time)
      and (is_spent_on(log, :exposure(index), time) or not is_clear(log, time)))
}

spec fn covered_or_lost(log: NightLog, index: Size, start: Int, end: Int) -> Int {
  seconds_spent(log, :exposure(index), start, end)
    + seconds_spent(log, :weather, start, end)
    + seconds_spent(log, :fault, start, end)
    + blame.seconds_stalled(log, index, :weather, start, end)
    + blame.seconds_stalled(log, index, :fault, start, end)
}

// ## Calibrations

proof fn users_were_named(names: [Name], observations: [Judged]) {
  claim every user in users_named(names, observations) {
    observations.get(user.observation) is some(judged) and names.has(judged.name)
  }
}
