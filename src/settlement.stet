// What a night's ledger has to say, given its log. `ledger.settle` is proved to meet this, and
// nothing here runs.
import ./coverage { Terms }
import ./ledger { Judged, Ledger }
import ./night_log { Calibration, NightLog, Observation }
import ./program { Name }
import ./promises
import ./second { Second }
import ./sharing { User }
import ./span { Span }
import ./spec/blame
import ./spec/entries
import ./spec/readout
import ./spec/spending
import ./verdict

pub spec fn makes_sense(log: NightLog) -> Bool {
  entries.is_consistent(log)
    and every calibration in log.calibrations { knows_its_users(log, calibration) }
}

pub spec fn knows_its_users(log: NightLog, calibration: Calibration) -> Bool {
  every name in calibration.used_by {
    any it in log.observations { it.name == name }
  }
}

pub spec fn is_settlement(ledger: Ledger, log: NightLog) -> Bool {
  opaque
  ledger.night == log.night
    and ledger.weather_seconds == all_night(log, :weather)
    and ledger.fault_seconds == all_night(log, :fault)
    and ledger.observations.size == log.observations.size
    and every index, judged in ledger.observations {
      is_judged_as_logged(judged, log, index)
        and judged.calibration_seconds
          == shares(log, log.calibrations.size, ledger.observations, index)
    }
}

// Whether this is the log's observation at `index`, measured and judged by the terms that it holds.
pub spec fn is_judged_as_logged(judged: Judged, log: NightLog, index: Int) -> Bool {
  log.observations.get(index) is some(logged)
    and judged.name == logged.name
    and judged.program == logged.program
    and judged.planet == logged.planet
    and judged.crossing_start == logged.crossing_start
    and coverage.are_as_logged(
      judged.coverage, log, index, logged.crossing_start.unix, judged.terms,
    )
    and judged.verdict == verdict.judge(judged.coverage)
    and judged.exposure_seconds == all_night(log, :exposure(index))
    and judged.move_seconds == all_night(log, :move(index))
}

pub spec fn all_night(log: NightLog, kind: Second) -> Int {
  spending.seconds_spent(log, kind, log.night.start.unix, log.night.end.unix)
}

// ## Calibrations

// An observation's shares of the clear seconds of the log's first `count` calibrations.
pub spec fn shares(log: NightLog, count: Int, observations: [Judged], index: Int) -> Int {
  range_list(0, count).sum(at => share(log, at, observations, index))
}

pub spec fn share(log: NightLog, at: Int, observations: [Judged], index: Int) -> Int {
  opaque
  calibration = log.calibrations.get(at) else return 0
  user = as_user(observations, index) else return 0
  sharing.share_of(
    user,
    all_night(log, :calibration(at)),
    users_named(calibration.used_by, observations),
  )
}

pub spec fn users_named(names: [Name], observations: [Judged]) -> [User] {
  last = names.last() else return []
  earlier = users_named(names[..names.size - 1], observations)
  index = observations.find_where(it => it.name == last) else return earlier
  user = as_user(observations, index) else return earlier
  earlier + [user]
}

pub spec fn as_user(observations: [Judged], index: Int) -> User? {
  judged = try observations.get(index)
  is_refunded = judged.verdict is :ruined_by_weather | :ruined_by_fault
  User { observation: try Size.of(index), program: judged.program, is_refunded }
}

pub spec fn differ_only_in_shares(these: [Judged], those: [Judged]) -> Bool {
  these.size == those.size and every at, judged in these {
    judged == Judged { ..those[at], calibration_seconds: judged.calibration_seconds }
  }
}

// Charging one calibration doesn't change how another is divided.
pub proof fn users_ignore_shares(names: [Name], these: [Judged], those: [Judged]) {
  require differ_only_in_shares(these, those)
  claim users_named(names, these) == users_named(names, those)

  if names.last() is some(last) {
    users_ignore_shares(names[..names.size - 1], these, those)
    prove these.find_where(it => it.name == last) == those.find_where(it => it.name == last)
  }
}

pub proof fn shares_ignore_shares(log: NightLog, count: Int, these: [Judged], those: [Judged]) {
  require differ_only_in_shares(these, those)
  claim every index in 0..these.size {
    shares(log, count, these, index) == shares(log, count, those, index)
  } by {
    prove every at in 0..count { share(log, at, these, index) == share(log, at, those, index) } by {
      if log.calibrations.get(at) is some(calibration) {
        users_ignore_shares(calibration.used_by, these, those)
      }
    }
  }
}

// ## What must never happen to a program
// These go from the log straight to the bill, and don't repeat the rules for verdicts or shares.

// `start` and `end` are those of a phase, of which `percent` is required.
pub proof fn a_clouded_out_phase_costs_nothing(
  ledger: Ledger,
  log: NightLog,
  index: Size,
  start: Int,
  end: Int,
  percent: Int,
) {
  require is_settlement(ledger, log), index < log.observations.size
  require is_phase(log.observations[index], ledger.observations[index].terms, start, end, percent)

  spec seen = spending.seconds_spent(log, :exposure(index), start, end)
  spec clouded = spending.seconds_spent(log, :weather, start, end)
    + blame.seconds_stalled(log, index, :weather, start, end)
  spec dark = coverage.dark_seconds(log, start, end)
  spec bar = (end - start) * percent
  spec cost = ledger.observations[index].charged_seconds()

  // The observation would have had enough without the clouds.
  claim if seen * 100 < bar <= (seen + clouded) * 100 { cost == 0 }

  // The night was long enough for it, but with the clouds nobody could have had enough.
  claim if seen * 100 < bar and (dark - clouded) * 100 < bar <= dark * 100 { cost == 0 }
}

spec fn is_phase(logged: Observation, terms: Terms, start: Int, end: Int, percent: Int) -> Bool {
  (needs, first) = (terms.requirements, logged.crossing_start.unix)
  last = first + terms.crossing_seconds
  (start == first - needs.before_seconds and end == first and percent == needs.before_percent)
    or (start == first and end == last and percent == needs.during_percent)
    or (start == last and end == last + needs.after_seconds and percent == needs.after_percent)
}

pub proof fn a_clear_night_refunds_nothing(ledger: Ledger, log: NightLog) {
  require is_settlement(ledger, log), log.weather.is_empty(), log.faults.is_empty()
  claim every judged in ledger.observations { judged.refunded_seconds() == 0 }

  prove every judged in ledger.observations { judged.verdict is :useful | :incomplete } by {
    spec start = judged.crossing_start.unix
    spec end = start + judged.terms.crossing_seconds
    nothing_is_lost(log, start - judged.terms.requirements.before_seconds, start)
    nothing_is_lost(log, start, end)
    nothing_is_lost(log, end, end + judged.terms.requirements.after_seconds)
  }
}

proof fn nothing_is_lost(log: NightLog, start: Int, end: Int) {
  require log.weather.is_empty(), log.faults.is_empty()
  claim spending.seconds_spent(log, :weather, start, end) == 0
  claim spending.seconds_spent(log, :fault, start, end) == 0
  claim every index in 0..log.observations.size {
    every cause: Second { blame.seconds_stalled(log, index, cause, start, end) == 0 }
  }
}

// This is so for every observation of the night, and not just the one that moved.
pub proof fn a_dither_changes_no_verdict_or_charge(
  before: Ledger,
  after: Ledger,
  log: NightLog,
  dithered: NightLog,
  index: Size,
  move: Span,
) {
  require makes_sense(log), makes_sense(dithered), promises.adds_dither(log, dithered, index, move)
  require is_settlement(before, log), is_settlement(after, dithered), have_same_terms(before, after)
  claim every at, judged in after.observations { judged == before.observations[at] }

  prove every kind: Second {
    every start: Int {
      every end: Int {
        spending.seconds_spent(dithered, kind, start, end)
          == spending.seconds_spent(log, kind, start, end)
      }
    }
  } by {
    prove every time in start..end {
      if log.night.has(time) {
        spending.is_spent_on(dithered, kind, time) == spending.is_spent_on(log, kind, time)
      }
    } by {
      promises.a_dither_changes_no_second(log, dithered, index, move, kind, time)
    }
  }

  prove every at in 0..log.observations.size {
    every cause: Second {
      every start: Int {
        every end: Int {
          blame.seconds_stalled(dithered, at, cause, start, end)
            == blame.seconds_stalled(log, at, cause, start, end)
        }
      }
    }
  } by {
    prove every time in start..end {
      blame.cause_of(dithered, at, time) == blame.cause_of(log, at, time)
    } by {
      if log.night.has(time) {
        promises.a_dither_changes_no_second(log, dithered, index, move, :idle, time)
      }
    }
  }

  shares_ignore_shares(log, log.calibrations.size, after.observations, before.observations)
  prove every at in 0..after.observations.size {
    shares(dithered, log.calibrations.size, after.observations, at)
      == shares(log, log.calibrations.size, after.observations, at)
  } by {
    prove every it in 0..log.calibrations.size {
      share(dithered, it, after.observations, at) == share(log, it, after.observations, at)
    }
  }
}

pub proof fn more_bad_weather_takes_no_refund_away(
  before: Ledger,
  after: Ledger,
  log: NightLog,
  cloudier: NightLog,
  index: Size,
) {
  require makes_sense(log), adds_weather(log, cloudier), index < log.observations.size
  require is_settlement(before, log), is_settlement(after, cloudier), have_same_terms(before, after)

  spec was = before.observations[index]
  spec now = after.observations[index]
  claim if was.verdict.is_refunded() { now.charged_seconds() == 0 }
  claim now.exposure_seconds <= was.exposure_seconds and now.move_seconds <= was.move_seconds

  prove is_judged_as_logged(was, log, index) and is_judged_as_logged(now, cloudier, index)
  spec start = was.crossing_start.unix
  spec end = start + was.terms.crossing_seconds
  weather_only_takes(log, cloudier, index, start - was.terms.requirements.before_seconds, start)
  weather_only_takes(log, cloudier, index, start, end)
  weather_only_takes(log, cloudier, index, end, end + was.terms.requirements.after_seconds)
  weather_only_takes(log, cloudier, index, log.night.start.unix, log.night.end.unix)
}

spec fn adds_weather(log: NightLog, cloudier: NightLog) -> Bool {
  cloudier == NightLog { ..log, weather: cloudier.weather }
    and every it in log.weather { cloudier.weather.has(it) }
}

// Each second that was covered or lost still is, and none becomes covered or a move.
proof fn weather_only_takes(log: NightLog, cloudier: NightLog, index: Size, start: Int, end: Int) {
  require makes_sense(log), adds_weather(log, cloudier), start <= end
  claim covered_or_lost(cloudier, index, start, end) >= covered_or_lost(log, index, start, end)
  claim spending.seconds_spent(cloudier, :exposure(index), start, end)
    <= spending.seconds_spent(log, :exposure(index), start, end)
  claim spending.seconds_spent(cloudier, :move(index), start, end)
    <= spending.seconds_spent(log, :move(index), start, end)
  decreases end - start

  if start < end {
    weather_only_takes(log, cloudier, index, start, end - 1)
    one_more_second(log, index, start, end)
    one_more_second(cloudier, index, start, end)
    prove if is_covered_or_lost(log, index, end - 1) { log.night.has(end - 1) }
    prove every other: Size {
      readout.is_in_gap(cloudier, other, end - 1) == readout.is_in_gap(log, other, end - 1)
    }

    prove if entries.is_in(log.weather, end - 1) { entries.is_in(cloudier.weather, end - 1) }

    prove if blame.cause_of(log, index, end - 1) is not none {
      entries.is_in(cloudier.weather, end - 1)
        or blame.cause_of(cloudier, index, end - 1) is not none
    }
  }
}

proof fn one_more_second(log: NightLog, index: Size, start: Int, end: Int) {
  require start < end
  claim every kind: Second {
    spending.seconds_spent(log, kind, start, end)
      == spending.seconds_spent(log, kind, start, end - 1)
        + Int(log.night.has(end - 1) and spending.is_spent_on(log, kind, end - 1))
  }

  claim covered_or_lost(log, index, start, end)
    == covered_or_lost(log, index, start, end - 1) + Int(is_covered_or_lost(log, index, end - 1))

  prove every cause: Second {
    blame.seconds_stalled(log, index, cause, start, end)
      == blame.seconds_stalled(log, index, cause, start, end - 1)
        + Int(blame.cause_of(log, index, end - 1) == cause)
  }
}

spec fn is_covered_or_lost(log: NightLog, index: Size, time: Int) -> Bool {
  blame.cause_of(log, index, time) is not none
    or (log.night.has(time)
      and (spending.is_spent_on(log, :exposure(index), time) or not entries.is_clear(log, time)))
}

spec fn covered_or_lost(log: NightLog, index: Size, start: Int, end: Int) -> Int {
  spending.seconds_spent(log, :exposure(index), start, end)
    + spending.seconds_spent(log, :weather, start, end)
    + spending.seconds_spent(log, :fault, start, end)
    + blame.seconds_stalled(log, index, :weather, start, end)
    + blame.seconds_stalled(log, index, :fault, start, end)
}

spec fn have_same_terms(one: Ledger, other: Ledger) -> Bool {
  one.observations.size == other.observations.size
    and every at, judged in one.observations { judged.terms == other.observations[at].terms }
}

pub proof fn nobody_pays_for_a_calibration_they_didnt_use(
  ledger: Ledger,
  log: NightLog,
  index: Size,
) {
  require is_settlement(ledger, log), index < log.observations.size
  require every it in log.calibrations { not it.used_by.has(log.observations[index].name) }
  claim ledger.observations[index].calibration_seconds == 0

  prove every at in 0..log.calibrations.size {
    share(log, at, ledger.observations, index) == 0
  } by {
    users_were_named(log.calibrations[at].used_by, ledger.observations)
  }
}

proof fn users_were_named(names: [Name], observations: [Judged]) {
  claim every user in users_named(names, observations) {
    observations.get(user.observation) is some(judged) and names.has(judged.name)
  }
}
