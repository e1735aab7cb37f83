// Booking the telescope for a crossing, and giving it back.
import error
import ./access { Visible }
import ./booking { Booking, Wanted }
import ./state { State }
import ./statement

const most_held = 1000

pub fn book(edit state: State, visible: Visible, id: Text, wanted: Wanted) -> Booking {
  planet = visible.program.planets.first_where(it => it.name == wanted.planet)
    else fail error.bad_request("that isn't one of the program's planets", code: "unknown_planet")
  planned = booking.plan(visible.program, planet, wanted.crossing_start)
    else fail error.bad_request("the window isn't in the years 0 to 9999", code: "outside_calendar")

  // These don't say which night or booking is in the way, since it may be another program's.
  if not state.is_held(planned) { fail already_logged() }
  if state.is_taken((visible.code, id), planned.window) {
    fail error.conflict("some of the window is already booked", code: "time_taken")
  }

  funds = statement.funds_of(state, visible)
  if planned.window.seconds() > funds.left.free_seconds {
    fail error.conflict("the window is longer than the free hours", code: "not_enough_hours")
  }

  if funds.held.size >= most_held {
    fail error.conflict("the program can't have more bookings held", code: "too_many_bookings")
  }

  state.bookings.insert((visible.code, id), planned)
  planned
}

pub fn cancel(edit state: State, visible: Visible, id: Text) {
  booked = error.found(state.bookings.get((visible.code, id)))
  if not state.is_held(booked) { fail already_logged() }
  state.bookings.remove((visible.code, id))
}

fn already_logged() -> error.Error {
  error.conflict("some of the crossing is in a saved night", code: "already_logged")
}
