// Settling a night: where each of its seconds went, and who pays.
import error
import json { Json }
import server/store
import ./coverage { Terms }
import ./lemmas/calibration_shares { differ_only_in_shares }
import ./night_log { Calibration, NightLog, NightSpan }
import ./program { Code, Name, Seconds }
import ./second { Second }
import ./sharing { User }
import ./span { Instant }
import ./spec/entries
import ./spec/settlement { all_night, is_judged_as_logged, is_settlement }
import ./spec/spending
import ./stall
import ./tally { Tally }
import ./timeline
import ./verdict { Phases, Verdict }

// An observation with its verdict, and the clear seconds that it used.
pub data Judged {
  name: Name,
  program: Code,
  planet: Name,
  crossing_start: Instant,
  terms: Terms,
  coverage: Phases,
  verdict: Verdict,
  exposure_seconds: Seconds,
  move_seconds: Seconds,
  calibration_seconds: Seconds = 0,
}

pub fn Judged.used_seconds(self) -> Int { @exposure_seconds + @move_seconds + @calibration_seconds }

pub fn Judged.charged_seconds(self) -> Int {
  claim if @verdict is :ruined_by_weather | :ruined_by_fault {
    result == 0
  } else {
    result == @used_seconds()
  }

  if @verdict.is_refunded() { 0 } else { @used_seconds() }
}

pub fn Judged.refunded_seconds(self) -> Int { @used_seconds() - @charged_seconds() }

// The last three counts are the seconds that no observation used.
pub type Ledger {
  pub readonly night: NightSpan,
  pub readonly observations: List<Judged>,
  pub readonly weather_seconds: Seconds,
  pub readonly fault_seconds: Seconds,
  pub readonly idle_seconds: Seconds,
}
  claim @observations.sum(it => it.exposure_seconds + it.move_seconds + it.calibration_seconds)
      + @weather_seconds
      + @fault_seconds
      + @idle_seconds
    == @night.end.unix - @night.start.unix

pub Ledger is store.Row

// Who pays for a night. A refunded observation's time goes to whatever ruined it.
pub data Totals is Json {
  program_seconds: Int,
  weather_seconds: Int,
  fault_seconds: Int,
  idle_seconds: Int,
}

pub fn Ledger.totals(self) -> Totals {
  claim result.program_seconds + result.weather_seconds + result.fault_seconds + result.idle_seconds
    == @night.seconds()
  claim result.program_seconds == @observations.sum(it => it.charged_seconds())
  claim result.weather_seconds == @weather_seconds + used_with(@observations, :ruined_by_weather)
  claim result.fault_seconds == @fault_seconds + used_with(@observations, :ruined_by_fault)
  claim result.idle_seconds == @idle_seconds

  var totals = Totals {
    program_seconds: 0,
    weather_seconds: @weather_seconds,
    fault_seconds: @fault_seconds,
    idle_seconds: @idle_seconds,
  }

  for done, observation in @observations {
    invariant totals.program_seconds + totals.weather_seconds + totals.fault_seconds
      == @weather_seconds + @fault_seconds + used(@observations[..done])

    match observation.verdict {
      :useful | :incomplete => totals.program_seconds += observation.used_seconds()
      :ruined_by_weather => totals.weather_seconds += observation.used_seconds()
      :ruined_by_fault => totals.fault_seconds += observation.used_seconds()
    }
  }

  totals
}

// ## Settling a log

// `terms` has an item for each of the log's observations. Fails with 400 if the log makes no sense.
pub fn settle(log: NightLog, terms: [Terms]) -> Ledger {
  require terms.size == log.observations.size
  claim succeeds == settlement.makes_sense(log)
  claim if succeeds { is_settlement(result, log) }
  claim if succeeds {
    every index, judged in result.observations { judged.terms == terms[index] }
  }

  seconds = timeline.lay_out(log)
  counts = tally.of(seconds, log)
  var observations = judge_observations(log, terms, seconds, counts)
  unused_seconds = charge_calibrations(edit observations, log, counts)
  Ledger {
    night: log.night,
    observations,
    weather_seconds: counts.weather,
    fault_seconds: counts.fault,
    idle_seconds: counts.idle + unused_seconds,
  }
}

// They have no shares of calibrations yet.
fn judge_observations(
  log: NightLog,
  terms: [Terms],
  seconds: [Second],
  counts: Tally,
) -> List<Judged> {
  proved require entries.is_consistent(log) and spending.is_layout(seconds, log)
  proved require counts.is_as_logged(log) and terms.size == log.observations.size
  claim result.size == log.observations.size
  claim used(result) == counts.exposures.sum() + counts.moves.sum()
  claim every judged in result { judged.calibration_seconds == 0 }
  claim every at, judged in result {
    is_judged_as_logged(judged, log, at) and judged.terms == terms[at]
  }

  running_counts = stall.running_counts_of(seconds)
  var observations = List<Judged>()
  for index, observation in log.observations {
    invariant observations.size == index

    crossing_start = observation.crossing_start.unix - log.night.start.unix
    stalls = stall.find(seconds, running_counts, log, index)
    phases = coverage.measure(seconds, index, stalls, crossing_start, terms[index])
    observations.push(Judged {
      name: observation.name,
      program: observation.program,
      planet: observation.planet,
      crossing_start: observation.crossing_start,
      terms: terms[index],
      coverage: phases,
      verdict: verdict.judge(phases),
      exposure_seconds: counts.exposures[index],
      move_seconds: counts.moves[index],
    })
  }

  observations
}

// Gives each observation its shares. Returns the clear seconds of calibrations that nobody used.
fn charge_calibrations(edit observations: List<Judged>, log: NightLog, counts: Tally) -> Int {
  proved require counts.is_as_logged(log) and observations.size == log.observations.size
  proved require every at, judged in observations {
    judged.name == log.observations[at].name and judged.calibration_seconds == 0
  }

  claim succeeds == every it in log.calibrations { settlement.knows_its_users(log, it) }
  claim if succeeds { differ_only_in_shares(observations, old observations) }
  claim if succeeds {
    used(observations) + result == used(old observations) + counts.calibrations.sum()
  }

  claim if succeeds {
    every at, judged in observations {
      judged.calibration_seconds == settlement.shares(log, log.calibrations.size, observations, at)
    }
  }

  spec unshared = observations
  var unused_seconds = 0
  for index, calibration in log.calibrations {
    invariant used(observations) + unused_seconds
      == used(unshared) + counts.calibrations[..index].sum()
    invariant every at, judged in observations {
      judged.calibration_seconds == settlement.shares(log, index, unshared, at)
    }

    invariant every it in log.calibrations[..index] { settlement.knows_its_users(log, it) }

    proof calibration_shares.one_more_calibration(log, index, observations, unshared)
    if calibration.used_by.is_empty() { unused_seconds += counts.calibrations[index] }
    charge_calibration(edit observations, calibration, counts.calibrations[index])
  }

  proof calibration_shares.shares_ignore_shares(log, log.calibrations.size, observations, unshared)
  unused_seconds
}

fn charge_calibration(edit observations: List<Judged>, calibration: Calibration, seconds: Seconds) {
  claim if succeeds {
    used(observations)
      == used(old observations) + if calibration.used_by.is_empty() { 0 } else { seconds }
  }

  claim differ_only_in_shares(observations, old observations)
  claim succeeds == every name in calibration.used_by {
    any it in old observations { it.name == name }
  }

  claim if succeeds {
    every at, judged in observations {
      settlement.as_user(old observations, at) is some(user)
        and judged.calibration_seconds
          == (old observations)[at].calibration_seconds + sharing.share_of(
            user,
            seconds,
            settlement.users_named(calibration.used_by, old observations),
          )
    }
  }

  var users = List<User>()
  for done, name in calibration.used_by {
    invariant users == settlement.users_named(calibration.used_by[..done], observations)
    invariant every user in users { settlement.as_user(observations, user.observation) == user }

    index = observations.find_where(it => it.name == name) else fail error.bad_request(
      "the calibration at {calibration.time.start.moment()} names an observation that isn't in the log",
      code: "unknown_observation",
    )

    user = observations[index]
    users.push(User {
      observation: index,
      program: user.program,
      is_refunded: user.verdict.is_refunded(),
    })
  }

  shares = sharing.divide(seconds, users)
  for done, share in shares {
    invariant every at, judged in observations {
      settlement.as_user(old observations, at) is some(user)
        and judged.calibration_seconds
          == (old observations)[at].calibration_seconds + sharing.given_to(shares[..done], user)
    }

    observations[share.user.observation].calibration_seconds += share.seconds
  }
}

spec fn used(observations: [Judged]) -> Int {
  observations.sum(it => it.exposure_seconds + it.move_seconds + it.calibration_seconds)
}

spec fn used_with(observations: [Judged], verdict: Verdict) -> Int {
  observations.sum(it => {
    if it.verdict == verdict {
      it.exposure_seconds + it.move_seconds + it.calibration_seconds
    } else {
      0
    }
  })
}
