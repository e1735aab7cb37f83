// Which bookings are held, observed or missed, and which time is unbooked. These go through every
// row, and booking_queries.stet is proved to agree with them.
import time { Date }
import ../booking { Booking, Status, Window }
import ../state { BookingKey, State }

// No saved night has any of its crossing.
pub spec fn is_held(state: State, booked: Booking) -> Bool {
  every date: Date {
    state.nights.row(date) is not some(night) or not night.ledger.night.overlaps(booked.crossing)
  }
}

pub spec fn status(state: State, code: Str, booked: Booking) -> Status {
  is_observed = any date: Date { was_observed_on(state, date, code, booked) }
  if is_held(state, booked) { :held } else if is_observed { :observed } else { :missed }
}

// That night has some of the booked crossing, and watched the planet for the program during it.
pub spec fn was_observed_on(state: State, date: Date, code: Str, booked: Booking) -> Bool {
  state.nights.row(date) is some(night)
    and night.ledger.night.overlaps(booked.crossing)
    and any it in night.ledger.observations {
      it.program == code
        and it.planet == booked.planet
        and max(it.crossing_start.unix, booked.crossing.start.unix)
          < min(it.crossing_start.unix + it.terms.crossing_seconds, booked.crossing.end.unix)
    }
}

// No booking with another key has any of these seconds.
pub spec fn is_unbooked(state: State, key: BookingKey, window: Window) -> Bool {
  every other: BookingKey {
    other == key
      or state.bookings.row(other) is not some(booked)
      or not booked.window.overlaps(window)
  }
}

// The window of each of the program's held bookings, once.
pub spec fn held(state: State, code: Str) -> [Window] {
  opaque
  all_keys(state).flat_map(key => held_at(state, key, code))
}

pub spec fn held_at(state: State, key: BookingKey, code: Str) -> [Window] {
  booked = state.bookings.row(key) else return []
  if key.0 == code and is_held(state, booked) { [booked.window] } else { [] }
}

pub spec fn all_keys(state: State) -> [BookingKey] {
  claim result.strictly_sorted((a, b) => a < b)
  claim every key: BookingKey { result.has(key) == (state.bookings.row(key) is not none) }

  state.bookings.entries().map(((key, _)) => key)
}
