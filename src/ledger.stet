// Settling a night: where each of its seconds went, and who pays.
import error
import json { Json }
import server/store
import ./coverage { Terms }
import ./lemmas/calibration_shares
import ./night_log { Calibration, NightLog, NightSpan }
import ./program { Code, Name, Seconds }
import ./second { Second }
import ./sharing { User }
import ./span { Instant }
import ./spec/entries
import ./spec/settlement { all_night, is_judged_as_logged, is_settlement }
import ./stall
import ./timeline
import ./verdict { Phases, Verdict }

// An observation with its verdict, and the clear seconds that it used.
pub data Judged {
  name: Name,
  program: Code,
  planet: Name,
  crossing_start: Instant,
  terms: Terms,
  coverage: Phases,
  verdict: Verdict,
  exposure_seconds: Seconds,
  move_seconds: Seconds,
  calibration_seconds: Seconds = 0,
}

pub fn Judged.used_seconds(self) -> Int { @exposure_seconds + @move_seconds + @calibration_seconds }

pub fn Judged.charged_seconds(self) -> Int {
  claim if @verdict is :ruined_by_weather | :ruined_by_fault {
    result == 0
  } else {
    result == @used_seconds()
  }

  if @verdict.is_refunded() { 0 } else { @used_seconds() }
}

pub fn Judged.refunded_seconds(self) -> Int { @used_seconds() - @charged_seconds() }

// The last three counts are the seconds that no observation used.
pub type Ledger {
  pub readonly night: NightSpan,
  pub readonly observations: List<Judged>,
  pub readonly weather_seconds: Seconds,
  pub readonly fault_seconds: Seconds,
  pub readonly idle_seconds: Seconds,
}
  claim @observations.sum(it => it.exposure_seconds + it.move_seconds + it.calibration_seconds)
      + @weather_seconds
      + @fault_seconds
      + @idle_seconds
    == @night.end.unix - @night.start.unix

pub Ledger is store.Row

// Who pays for a night. A refunded observation's time goes to whatever ruined it.
pub data Totals is Json {
  program_seconds: Int,
  weather_seconds: Int,
  fault_seconds: Int,
  idle_seconds: Int,
}

pub fn Ledger.totals(self) -> Totals {
  claim result.program_seconds + result.weather_seconds + result.fault_seconds + result.idle_seconds
    == @night.seconds()
  claim result.program_seconds == @observations.sum(it => it.charged_seconds())
  claim result.weather_seconds == @weather_seconds + used_with(@observations, :ruined_by_weather)
  claim result.fault_seconds == @fault_seconds + used_with(@observations, :ruined_by_fault)
  claim result.idle_seconds == @idle_seconds

  var totals = Totals {
    program_seconds: 0,
    weather_seconds: @weather_seconds,
    fault_seconds: @fault_seconds,
    idle_seconds: @idle_seconds,
  }

  for done, observation in @observations {
    invariant totals.program_seconds + totals.weather_seconds + totals.fault_seconds
      == @weather_seconds + @fault_seconds + used(@observations[..done])

    match observation.verdict {
      :useful | :incomplete => totals.program_seconds += observation.used_seconds()
      :ruined_by_weather => totals.weather_seconds += observation.used_seconds()
      :ruined_by_fault => totals.fault_seconds += observation.used_seconds()
    }
  }

  totals
}

// `terms` has an item for each of the log's observations. Fails with 400 if the log makes no sense.
pub fn settle(log: NightLog, terms: [Terms]) -> Ledger {
  require terms.size == log.observations.size
  claim succeeds == settlement.makes_sense(log)
  claim if succeeds { result.night == log.night }
  claim if succeeds { is_settlement(result, log) }
  claim if succeeds {
    every index, judged in result.observations { judged.terms == terms[index] }
  }

  // Every second of logged bad weather is set aside, so nobody can be charged for it.
  claim if succeeds {
    result.weather_seconds == range_list(0, log.night.seconds())
      .count(at => entries.is_in(log.weather, log.night.start.unix + at))
  }

  seconds = timeline.lay_out(log)
  counts = tally(seconds, log.observations.size, log.calibrations.size)
  prove every kind: Second {
    seconds.count(second => second == kind) == all_night(log, kind)
  } by {
    timeline.counts_as_logged(seconds, log, kind, 0, seconds.size)
  }

  outages = stall.outages_of(seconds)
  var observations = List<Judged>()
  for index, observation in log.observations {
    invariant used(observations) == counts.exposures[..index].sum() + counts.moves[..index].sum()
    invariant observations.size == index
    invariant every judged in observations { judged.calibration_seconds == 0 }
    invariant every at, judged in observations {
      is_judged_as_logged(judged, log, at) and judged.terms == terms[at]
    }

    crossing_start = observation.crossing_start.unix - log.night.start.unix
    stalls = stall.find(seconds, outages, log, index)
    phases = coverage.measure(seconds, index, stalls, crossing_start, terms[index])
    observations.push(Judged {
      name: observation.name,
      program: observation.program,
      planet: observation.planet,
      crossing_start: observation.crossing_start,
      terms: terms[index],
      coverage: phases,
      verdict: verdict.judge(phases),
      exposure_seconds: counts.exposures[index],
      move_seconds: counts.moves[index],
    })
  }

  spec unshared = observations
  var idle_seconds = counts.idle
  for index, calibration in log.calibrations {
    invariant used(observations) + idle_seconds
      == counts.exposures.sum()
        + counts.moves.sum()
        + counts.idle
        + counts.calibrations[..index].sum()
    invariant calibration_shares.differ_only_in_shares(observations, unshared)
    invariant every at, judged in observations {
      judged.calibration_seconds == settlement.shares(log, index, unshared, at)
    }

    invariant every it in log.calibrations[..index] { settlement.knows_its_users(log, it) }

    proof calibration_shares.users_ignore_shares(calibration.used_by, observations, unshared)
    prove every at in 0..unshared.size {
      settlement.as_user(observations, at) == settlement.as_user(unshared, at)
    }

    prove every at, judged in observations { judged.name == log.observations[at].name }
    prove counts.calibrations[index] == all_night(log, :calibration(index))
    spec earlier = observations
    if calibration.used_by.is_empty() { idle_seconds += counts.calibrations[index] }
    charge_calibration(edit observations, calibration, counts.calibrations[index])
    prove every at, judged in observations {
      judged.calibration_seconds
        == earlier[at].calibration_seconds + settlement.share(log, index, unshared, at)
    }

    prove every at in 0..unshared.size {
      settlement.shares(log, index + 1, unshared, at)
        == settlement.shares(log, index, unshared, at) + settlement.share(log, index, unshared, at)
    }
  }

  proof calibration_shares.shares_ignore_shares(log, log.calibrations.size, observations, unshared)
  Ledger {
    night: log.night,
    observations,
    weather_seconds: counts.weather,
    fault_seconds: counts.fault,
    idle_seconds,
  }
}

fn charge_calibration(edit observations: List<Judged>, calibration: Calibration, seconds: Seconds) {
  claim if succeeds {
    used(observations)
      == used(old observations) + if calibration.used_by.is_empty() { 0 } else { seconds }
  }

  claim calibration_shares.differ_only_in_shares(observations, old observations)
  claim succeeds == every name in calibration.used_by {
    any it in old observations { it.name == name }
  }

  claim if succeeds {
    every at, judged in observations {
      settlement.as_user(old observations, at) is some(user)
        and judged.calibration_seconds
          == (old observations)[at].calibration_seconds + sharing.share_of(
            user,
            seconds,
            settlement.users_named(calibration.used_by, old observations),
          )
    }
  }

  var users = List<User>()
  for done, name in calibration.used_by {
    invariant users == settlement.users_named(calibration.used_by[..done], observations)
    invariant every user in users { settlement.as_user(observations, user.observation) == user }

    index = observations.find_where(it => it.name == name) else fail error.bad_request(
      "the calibration at {calibration.time.start.moment()} names an observation that isn't in the log",
      code: "unknown_observation",
    )

    user = observations[index]
    users.push(User {
      observation: index,
      program: user.program,
      is_refunded: user.verdict.is_refunded(),
    })
  }

  shares = sharing.divide(seconds, users)
  for done, share in shares {
    invariant every at, judged in observations {
      settlement.as_user(old observations, at) is some(user)
        and judged.calibration_seconds
          == (old observations)[at].calibration_seconds + sharing.given_to(shares[..done], user)
    }

    observations[share.user.observation].calibration_seconds += share.seconds
  }
}

spec fn used(observations: [Judged]) -> Int {
  observations.sum(it => it.exposure_seconds + it.move_seconds + it.calibration_seconds)
}

spec fn used_with(observations: [Judged], verdict: Verdict) -> Int {
  observations.sum(it => {
    if it.verdict == verdict {
      it.exposure_seconds + it.move_seconds + it.calibration_seconds
    } else {
      0
    }
  })
}

// How many seconds there are of each kind. The lists go by position in the log.
data Tally {
  idle: Int = 0,
  weather: Int = 0,
  fault: Int = 0,
  exposures: List<Int>,
  moves: List<Int>,
  calibrations: List<Int>,
}

fn tally(seconds: [Second], observation_count: Size, calibration_count: Size) -> Tally {
  claim result.idle
      + result.weather
      + result.fault
      + result.exposures.sum()
      + result.moves.sum()
      + result.calibrations.sum()
    == seconds.size
  claim result.exposures.size == observation_count
    and result.moves.size == observation_count
    and result.calibrations.size == calibration_count
  claim result.weather == seconds.count(second => second is :weather)
  claim result.fault == seconds.count(second => second is :fault)
  claim every index, count in result.exposures {
    count == seconds.count(second => second == :exposure(index))
  }

  claim every index, count in result.moves {
    count == seconds.count(second => second == :move(index))
  }

  claim every index, count in result.calibrations {
    count == seconds.count(second => second == :calibration(index))
  }

  var counts = Tally {
    exposures: List.filled(observation_count, 0),
    moves: List.filled(observation_count, 0),
    calibrations: List.filled(calibration_count, 0),
  }

  for second in seconds {
    match second {
      :idle => counts.idle += 1
      :weather => counts.weather += 1
      :fault => counts.fault += 1
      :exposure(index) => counts.exposures[index] += 1
      :move(index) => counts.moves[index] += 1
      :calibration(index) => counts.calibrations[index] += 1
    }
  }

  counts
}
