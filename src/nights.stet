// Recording a night's charges from its log.
import error
import time { Date }
import server/saved_state { Tx }
import ./coverage { Terms }
import ./ledger
import ./night_log { NightLog, NightSpan, Observation }
import ./spec/settlement { is_settlement }
import ./state { Night, State }

// A second log for a date is a correction, whose charges replace the first one's.
pub fn record(edit state: State, tx: Tx, date: Date, log: NightLog) -> Night {
  claim succeeds == is_acceptable(old state, date, log)
  claim state.nights.differs_only_at(old state.nights, date)
  claim if succeeds {
    state.nights.row(date) is some(saved) and identical(saved, result)
  }

  claim state.logs.differs_only_at(old state.logs, date)
  claim identical(state.programs, old state.programs)
  claim if fails { identical(state, old state) }
  claim if succeeds {
    state.logs.row(date) == log and is_settlement(result.ledger, log)
  }

  claim if succeeds {
    every at, judged in result.ledger.observations {
      terms_for(old state, date, log.observations[at]) == judged.terms
    }
  }

  check_place(state, date, log.night)
  var terms = List<Terms>()
  for at, observation in log.observations {
    invariant terms.size == at
    invariant every done, found in terms { terms_for(state, date, log.observations[done]) == found }

    terms.push(
      earlier_terms(state, date, observation)
        else current_terms(state, observation)
        else fail error.bad_request(
          "observations[{at}] isn't of a known program and one of its planets",
          code: "unknown_planet",
        )
    )
  }

  check_crossings(log, terms)
  night = Night { ledger: ledger.settle(log, terms), uploaded_by: tx.user_id, uploaded_at: tx.now }
  state.nights.put(date, night)
  state.logs.put(date, log)
  night
}

pub fn withdraw(edit state: State, date: Date) {
  claim succeeds == ((old state.nights).row(date) is not none)
  claim if succeeds {
    state.nights.row(date) is none and state.logs.row(date) is none
  }

  claim state.nights.differs_only_at(old state.nights, date)
  claim state.logs.differs_only_at(old state.logs, date)

  if not state.nights.has(date) { fail error.not_found() }
  state.nights.remove(date)
  state.logs.remove(date)
}

fn check_place(state: State, date: Date, span: NightSpan) {
  claim succeeds == is_its_place(state, date, span)

  // An observatory dates its nights by its own clock, which may be a day from UTC.
  if time.days_between(date, time.date(span.start.moment())).abs() > 1 {
    fail error.bad_request("the night doesn't start within a day of its date", code: "wrong_date")
  }

  // Otherwise, a slip in the date would silently erase the charges of the night before or after.
  if state.nights.get(date) is some(earlier) and not earlier.ledger.night.overlaps(span) {
    fail error.conflict("this date already has a different night", code: "different_night")
  }

  if state.clashing_night(date, span) is some(other) {
    fail error.conflict(
      "it overlaps the night that starts at {other.start.moment()}",
      code: "overlapping_night",
    )
  }
}

// A planet that the night already has keeps its terms, so that mending the times in an old log
// doesn't bring in requirements that were set since.
fn earlier_terms(state: State, date: Date, observation: Observation) -> Terms? {
  night = try state.nights.get(date)
  earlier = try night.ledger.observations.first_where(it => {
    it.program == observation.program and it.planet == observation.planet
  })

  earlier.terms
}

fn current_terms(state: State, observation: Observation) -> Terms? {
  program = try state.programs.get(observation.program)
  planet = try program.planet_named(observation.planet)
  Terms { crossing_seconds: planet.crossing_seconds, requirements: program.requirements }
}

// Either of these slips would have a good observation judged incomplete.
fn check_crossings(log: NightLog, terms: [Terms]) {
  proved require terms.size == log.observations.size
  claim succeeds == every at, its in terms { is_a_new_crossing(log, at, its.crossing_seconds) }

  for at, observation in log.observations {
    (start, seconds) = (observation.crossing_start.unix, terms[at].crossing_seconds)
    if start + seconds <= log.night.start.unix or start >= log.night.end.unix {
      fail error.bad_request(
        "the crossing of observations[{at}] isn't during the night",
        code: "outside_night",
      )
    }

    is_repeat = log.observations[..at].any(other => {
      other.program == observation.program
        and other.planet == observation.planet
        and (other.crossing_start.unix - start).abs() < seconds
    })

    if is_repeat {
      fail error.bad_request(
        "observations[{at}] is of the same crossing as an earlier one",
        code: "repeated_crossing",
      )
    }
  }
}

// ## Which logs are taken, for the claims above

spec fn is_acceptable(state: State, date: Date, log: NightLog) -> Bool {
  is_its_place(state, date, log.night)
    and settlement.makes_sense(log)
    and every at, logged in log.observations {
      terms_for(state, date, logged) is some(terms)
        and is_a_new_crossing(log, at, terms.crossing_seconds)
    }
}

// It starts within a day of its date, and overlaps the night that it replaces and no other.
spec fn is_its_place(state: State, date: Date, span: NightSpan) -> Bool {
  -1 <= time.days_between(date, time.date(span.start.moment())) <= 1 and every other: Date {
    state.nights.row(other) is not some(night)
      or night.ledger.night.overlaps(span) == (other == date)
  }
}

// Those that the night already has for this program's planet, or else the program's own.
spec fn terms_for(state: State, date: Date, logged: Observation) -> Terms? {
  earlier = state.nights.row(date)?.ledger.observations else []
  same = earlier.first_where(it => it.program == logged.program and it.planet == logged.planet)
  if same is some(judged) { return judged.terms }

  program = try state.programs.row(logged.program)
  planet = try program.planets.first_where(it => it.name == logged.planet)
  Terms { crossing_seconds: planet.crossing_seconds, requirements: program.requirements }
}

// Some of it is during the night, and none of it is in an earlier observation of the same thing.
spec fn is_a_new_crossing(log: NightLog, at: Int, seconds: Int) -> Bool {
  logged = log.observations.get(at) else return false
  start = logged.crossing_start.unix
  log.night.start.unix - seconds < start < log.night.end.unix
    and every other in log.observations[..at] {
      other.program != logged.program
        or other.planet != logged.planet
        or not (start - seconds < other.crossing_start.unix < start + seconds)
    }
}

// No readout gets a good log refused, or a bad one taken.
pub proof fn readouts_refuse_nothing(state: State, date: Date, log: NightLog, other: NightLog) {
  require other == NightLog { ..log, observations: other.observations }
  require other.observations.size == log.observations.size
  require every at, it in other.observations {
    it == Observation { ..log.observations[at], readout_seconds: it.readout_seconds }
  }

  claim is_acceptable(state, date, other) == is_acceptable(state, date, log)
}
