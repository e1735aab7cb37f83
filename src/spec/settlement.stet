// What a night's ledger has to say, given its log. `ledger.settle` is proved to meet this, and
// nothing here runs.
import ../coverage
import ../ledger { Judged, Ledger }
import ../night_log { Calibration, NightLog }
import ../program { Name }
import ../second { Second }
import ../sharing { User }
import ./entries
import ./spending
import ../verdict

pub spec fn makes_sense(log: NightLog) -> Bool {
  entries.is_consistent(log)
    and every calibration in log.calibrations { knows_its_users(log, calibration) }
}

pub spec fn knows_its_users(log: NightLog, calibration: Calibration) -> Bool {
  every name in calibration.used_by {
    any it in log.observations { it.name == name }
  }
}

pub spec fn is_settlement(ledger: Ledger, log: NightLog) -> Bool {
  opaque
  ledger.night == log.night
    and ledger.weather_seconds == all_night(log, :weather)
    and ledger.fault_seconds == all_night(log, :fault)
    and ledger.observations.size == log.observations.size
    and every index, judged in ledger.observations {
      is_judged_as_logged(judged, log, index)
        and judged.calibration_seconds
          == shares(log, log.calibrations.size, ledger.observations, index)
    }
}

// Whether this is the log's observation at `index`, measured and judged by the terms that it holds.
pub spec fn is_judged_as_logged(judged: Judged, log: NightLog, index: Int) -> Bool {
  log.observations.get(index) is some(logged)
    and judged.name == logged.name
    and judged.program == logged.program
    and judged.planet == logged.planet
    and judged.crossing_start == logged.crossing_start
    and coverage.are_as_logged(
      judged.coverage, log, index, logged.crossing_start.unix, judged.terms,
    )
    and judged.verdict == verdict.judge(judged.coverage)
    and judged.exposure_seconds == all_night(log, :exposure(index))
    and judged.move_seconds == all_night(log, :move(index))
}

pub spec fn all_night(log: NightLog, kind: Second) -> Int {
  spending.seconds_spent(log, kind, log.night.start.unix, log.night.end.unix)
}

// ## Calibrations

// An observation's shares of the clear seconds of the log's first `count` calibrations.
pub spec fn shares(log: NightLog, count: Int, observations: [Judged], index: Int) -> Int {
  range_list(0, count).sum(at => share(log, at, observations, index))
}

pub spec fn share(log: NightLog, at: Int, observations: [Judged], index: Int) -> Int {
  opaque
  calibration = log.calibrations.get(at) else return 0
  user = as_user(observations, index) else return 0
  sharing.share_of(
    user,
    all_night(log, :calibration(at)),
    users_named(calibration.used_by, observations),
  )
}

pub spec fn users_named(names: [Name], observations: [Judged]) -> [User] {
  last = names.last() else return []
  earlier = users_named(names[..names.size - 1], observations)
  index = observations.find_where(it => it.name == last) else return earlier
  user = as_user(observations, index) else return earlier
  earlier + [user]
}

pub spec fn as_user(observations: [Judged], index: Int) -> User? {
  judged = try observations.get(index)
  is_refunded = judged.verdict is :ruined_by_weather | :ruined_by_fault
  User { observation: try Size.of(index), program: judged.program, is_refunded }
}
