// Recording a night's charges from its log.
import error
import time { Date }
import server/saved_state { Tx }
import ./coverage { Terms }
import ./ledger
import ./night_log { NightLog, NightSpan, Observation }
import ./settlement { is_settlement }
import ./state { Night, State }

// A second log for a date is a correction, whose charges replace the first one's.
pub fn record(edit state: State, tx: Tx, date: Date, log: NightLog) -> Night {
  claim state.nights.differs_only_at(old state.nights, date)
  claim if succeeds {
    state.nights.row(date) is some(saved) and identical(saved, result)
  }

  claim state.logs.differs_only_at(old state.logs, date)
  claim identical(state.programs, old state.programs)
  claim if fails { identical(state, old state) }
  claim if succeeds {
    state.logs.row(date) == log and is_settlement(result.ledger, log)
  }

  claim if succeeds {
    every at, judged in result.ledger.observations {
      are_its_terms(judged.terms, old state, date, log.observations[at])
    }
  }

  check_place(state, date, log.night)
  var terms = List<Terms>()
  for at, observation in log.observations {
    invariant terms.size == at
    invariant every done, found in terms {
      are_its_terms(found, state, date, log.observations[done])
    }

    terms.push(
      earlier_terms(state, date, observation)
        else current_terms(state, observation)
        else fail error.bad_request(
          "observations[{at}] isn't of a known program and one of its planets",
          code: "unknown_planet",
        )
    )
  }

  check_crossings(log, terms)
  night = Night { ledger: ledger.settle(log, terms), uploaded_by: tx.user_id, uploaded_at: tx.now }
  state.nights.put(date, night)
  state.logs.put(date, log)
  night
}

pub fn withdraw(edit state: State, date: Date) {
  claim succeeds == ((old state.nights).row(date) is not none)
  claim if succeeds {
    state.nights.row(date) is none and state.logs.row(date) is none
  }

  claim state.nights.differs_only_at(old state.nights, date)
  claim state.logs.differs_only_at(old state.logs, date)

  if not state.nights.has(date) { fail error.not_found() }
  state.nights.remove(date)
  state.logs.remove(date)
}

fn check_place(state: State, date: Date, span: NightSpan) {
  // An observatory dates its nights by its own clock, which may be a day from UTC.
  if time.days_between(date, time.date(span.start.moment())).abs() > 1 {
    fail error.bad_request("the night doesn't start within a day of its date", code: "wrong_date")
  }

  // Otherwise, a slip in the date would silently erase the charges of the night before or after.
  if state.nights.get(date) is some(earlier) and not earlier.ledger.night.overlaps(span) {
    fail error.conflict("this date already has a different night", code: "different_night")
  }

  if state.clashing_night(date, span) is some(other) {
    fail error.conflict(
      "it overlaps the night that starts at {other.start.moment()}",
      code: "overlapping_night",
    )
  }
}

// They're those that the night already has for this program's planet, or else the program's own.
spec fn are_its_terms(terms: Terms, state: State, date: Date, logged: Observation) -> Bool {
  earlier = state.nights.row(date)?.ledger.observations else []
  if any it in earlier { it.program == logged.program and it.planet == logged.planet } {
    return any it in earlier {
      it.program == logged.program and it.planet == logged.planet and it.terms == terms
    }
  }

  program = state.programs.row(logged.program) else return false
  terms.requirements == program.requirements and any planet in program.planets {
    planet.name == logged.planet and planet.crossing_seconds == terms.crossing_seconds
  }
}

// A correction is judged as the night first was, so that mending a typo in an old log doesn't bring
// in requirements that were set since.
fn earlier_terms(state: State, date: Date, observation: Observation) -> Terms? {
  night = try state.nights.get(date)
  earlier = try night.ledger.observations.first_where(it => {
    it.program == observation.program and it.planet == observation.planet
  })

  earlier.terms
}

fn current_terms(state: State, observation: Observation) -> Terms? {
  program = try state.programs.get(observation.program)
  planet = try program.planets.first_where(it => it.name == observation.planet)
  Terms { crossing_seconds: planet.crossing_seconds, requirements: program.requirements }
}

// Either of these slips would have a good observation judged incomplete.
fn check_crossings(log: NightLog, terms: [Terms]) {
  for at, observation in log.observations {
    (start, seconds) = (observation.crossing_start.unix, terms[at].crossing_seconds)
    if start + seconds <= log.night.start.unix or start >= log.night.end.unix {
      fail error.bad_request(
        "the crossing of observations[{at}] isn't during the night",
        code: "outside_night",
      )
    }

    is_repeat = log.observations[..at].any(other => {
      other.program == observation.program
        and other.planet == observation.planet
        and (other.crossing_start.unix - start).abs() < seconds
    })

    if is_repeat {
      fail error.bad_request(
        "observations[{at}] is of the same crossing as an earlier one",
        code: "repeated_crossing",
      )
    }
  }
}
