// Looking up saved bookings by the store's indexes.
import ./booking { Booking, Status, Window, longest_window }
import ./lemmas/tables
import ./spec/booking_rules
import ./state { BookingKey, State }

pub fn saved(state: State, key: BookingKey) -> Booking {
  state.bookings.get(key) else panic("a walk has only stored bookings")
}

pub fn is_held(state: State, booked: Booking) -> Bool {
  claim result == booking_rules.is_held(state, booked)

  state.nights_during(booked.crossing).is_empty()
}

// `code` is the booking's program.
pub fn status(state: State, code: Str, booked: Booking) -> Status {
  claim result == booking_rules.status(state, code, booked)

  dates = state.nights_during(booked.crossing)
  prove dates.is_empty() or dates.has(dates[0])
  for date in dates {
    is_observed = state.nights.read(date, night => {
      night.ledger.observations.any(it => booked.is_observed_by(code, it))
    })

    if is_observed else panic("the index has only stored nights") { return :observed }
  }

  if dates.is_empty() { :held } else { :missed }
}

pub fn held_windows(state: State, code: Str) -> List<Window> {
  claim result == booking_rules.held(state, code)

  var held = List<Window>()
  keys = state.bookings.all().under(code).keys()
  for done, key in keys {
    invariant held == keys[..done].flat_map(it => booking_rules.held_at(state, it, code))

    booked = saved(state, key)
    if is_held(state, booked) { held.push(booked.window) }
  }

  proof tables.is_held_at_these_keys(state, code, keys)
  held
}

// Whether a booking with another key has any of these seconds, whatever its program or status.
pub fn is_taken(state: State, key: BookingKey, window: Window) -> Bool {
  claim result != booking_rules.is_unbooked(state, key, window)

  earliest = window.start.unix - longest_window
  keys = state.bookings.all_by(it => it.start).after(earliest).before(window.end.unix).keys()
  prove every other: BookingKey {
    if state.bookings.row(other) is some(booked) and booked.window.overlaps(window) {
      keys.has(other)
    }
  } by {
    if state.bookings.row(other) is some(booked) {
      prove earliest < booked.window.start.unix < window.end.unix
      prove state.bookings.rows_with(it => it.start, booked.window.start.unix).get(other)
        is not none
    }
  }

  for other in keys {
    if other != key and saved(state, other).window.overlaps(window) { return true }
  }

  false
}
