// Booking the telescope for a crossing, and giving it back.
import error
import ./access { Visible }
import ./booking { Booking, Wanted }
import ./booking_queries
import ./lemmas/tables
import ./spec/booking_rules
import ./spec/funding
import ./state { State }
import ./statement

const most_held = 1000

pub fn book(edit state: State, visible: Visible, id: Text, wanted: Wanted) -> Booking {
  spec refused = refusal(old state, visible, id, wanted)
  claim succeeds == (refused is none)
  claim if refused is :unknown_planet {
    fails error.Error { status: 400, code: "unknown_planet", .. }
  }

  claim if refused is :already_logged {
    fails error.Error { status: 409, code: "already_logged", .. }
  }

  claim if refused is :time_taken { fails error.Error { status: 409, code: "time_taken", .. } }
  claim if refused is :not_enough_hours {
    fails error.Error { status: 409, code: "not_enough_hours", .. }
  }

  claim if refused is :too_many_bookings {
    fails error.Error { status: 409, code: "too_many_bookings", .. }
  }

  claim if fails { identical(state, old state) }
  claim identical(state, State { ..old state, bookings: state.bookings })
  claim state.bookings.differs_only_at(old state.bookings, (visible.code, id))
  claim if succeeds { state.bookings.row((visible.code, id)) == result }
  claim if succeeds {
    visible.program.planets.first_where(it => it.name == wanted.planet) is some(planet)
      and result.is_for(visible.program, planet, wanted.crossing_start)
  }

  // It's never made from hours that are spent or held.
  claim if succeeds {
    funding.free_seconds(state, visible.code, visible.program) >= 0
  }

  planet = visible.program.planet_named(wanted.planet)
    else fail error.bad_request("that isn't one of the program's planets", code: "unknown_planet")
  planned = booking.plan(visible.program, planet, wanted.crossing_start)
    else fail error.bad_request("the window isn't in the years 0 to 9999", code: "outside_calendar")

  // These don't say which night or booking is in the way, since it may be another program's.
  if not booking_queries.is_held(state, planned) { fail already_logged() }
  if booking_queries.is_taken(state, (visible.code, id), planned.window) {
    fail error.conflict("some of the window is already booked", code: "time_taken")
  }

  funds = statement.funds_of(state, visible)
  if planned.window.seconds() > funds.left.free_seconds {
    fail error.conflict("the window is longer than the free hours", code: "not_enough_hours")
  }

  if funds.held.size >= most_held {
    fail error.conflict("the program can't have more bookings held", code: "too_many_bookings")
  }

  state.bookings.insert((visible.code, id), planned)
  proof tables.booking_takes_its_seconds(
    old state,
    state,
    (visible.code, id),
    planned,
    visible.program,
  )
  planned
}

pub fn cancel(edit state: State, visible: Visible, id: Text) {
  claim succeeds
    == ((old state).bookings.row((visible.code, id)) is some(booked)
      and booking_rules.is_held(old state, booked))
  claim if succeeds { state.bookings.row((visible.code, id)) is none }
  claim if fails { identical(state, old state) }
  claim state.bookings.differs_only_at(old state.bookings, (visible.code, id))

  booked = error.found(state.bookings.get((visible.code, id)))
  if not booking_queries.is_held(state, booked) { fail already_logged() }
  state.bookings.remove((visible.code, id))
}

fn already_logged() -> error.Error {
  error.conflict("some of the crossing is in a saved night", code: "already_logged")
}

// ## Which bookings are refused, for the claims above

type Refusal =
  | unknown_planet
  | outside_calendar
  | already_logged
  | time_taken
  | not_enough_hours
  | too_many_bookings

spec fn refusal(state: State, visible: Visible, id: Text, wanted: Wanted) -> Refusal? {
  (code, program) = (visible.code, visible.program)
  planet = program.planets.first_where(it => it.name == wanted.planet) else return :unknown_planet
  planned = booking.plan(program, planet, wanted.crossing_start) else return :outside_calendar
  if not booking_rules.is_held(state, planned) { return :already_logged }
  if not booking_rules.is_unbooked(state, (code, id), planned.window) { return :time_taken }
  if planned.window.seconds() > funding.free_seconds(state, code, program) {
    return :not_enough_hours
  }

  if booking_rules.held(state, code).size >= 1000 { return :too_many_bookings }
  none
}
