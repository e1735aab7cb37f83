// A program's observations and bookings, for claims. These go through every row, and use no index.
import time { Date }
import ./balance { Balance }
import ./booking { Booking, Window }
import ./ledger { Judged }
import ./program { Program }
import ./state { BookingKey, State }

// Each of the program's observations once, earliest night first.
pub spec fn of(state: State, code: Str) -> [Judged] {
  opaque
  all_dates(state).flat_map(date => on(state, date, code))
}

pub spec fn on(state: State, date: Date, code: Str) -> [Judged] {
  night = state.nights.row(date) else return []
  night.ledger.observations.filter(it => it.program == code)
}

pub spec fn all_dates(state: State) -> [Date] {
  claim result.strictly_sorted((a, b) => a < b)
  claim every date: Date { result.has(date) == (state.nights.row(date) is not none) }

  state.nights.entries().map(((date, _)) => date)
}

// It's enough to look at the nights that have any of them.
pub proof fn is_on_these_dates(state: State, code: Str, dates: [Date]) {
  require dates.strictly_sorted((a, b) => a < b)
  require every date: Date { dates.has(date) == (on(state, date, code).size > 0) }
  claim of(state, code) == dates.flat_map(date => on(state, date, code))

  spec kept = all_dates(state).filter(date => dates.has(date))
  same_members_sorted(kept, dates, (a, b) => a < b)
  filter_flat_map(all_dates(state), date => dates.has(date), date => on(state, date, code))
}

// Nights that have none of a program's observations make no difference to it.
pub proof fn goes_by_nights(one: State, other: State, code: Str) {
  require every date: Date { on(one, date, code) == on(other, date, code) }
  claim of(one, code) == of(other, code)

  spec dates = all_dates(one).filter(date => on(one, date, code).size > 0)
  is_on_these_dates(one, code, dates)
  is_on_these_dates(other, code, dates)
}

// ## Bookings

// No saved night has any of its crossing.
pub spec fn is_held(state: State, booked: Booking) -> Bool {
  every date: Date {
    state.nights.row(date) is not some(night) or not night.ledger.night.overlaps(booked.crossing)
  }
}

// No booking with another key has any of these seconds.
pub spec fn is_free(state: State, key: BookingKey, window: Window) -> Bool {
  every other: BookingKey {
    other == key
      or state.bookings.row(other) is not some(booked)
      or not booked.window.overlaps(window)
  }
}

// The window of each of the program's held bookings, once.
pub spec fn held(state: State, code: Str) -> [Window] {
  opaque
  all_keys(state).flat_map(key => held_at(state, key, code))
}

pub spec fn held_at(state: State, key: BookingKey, code: Str) -> [Window] {
  booked = state.bookings.row(key) else return []
  if key.0 == code and is_held(state, booked) { [booked.window] } else { [] }
}

pub spec fn all_keys(state: State) -> [BookingKey] {
  claim result.strictly_sorted((a, b) => a < b)
  claim every key: BookingKey { result.has(key) == (state.bookings.row(key) is not none) }

  state.bookings.entries().map(((key, _)) => key)
}

// It's enough to look at the program's own keys.
pub proof fn is_held_at_these_keys(state: State, code: Str, keys: [BookingKey]) {
  require keys.strictly_sorted((a, b) => a < b)
  require every key: BookingKey {
    keys.has(key) == (key.0 == code and state.bookings.row(key) is not none)
  }

  claim held(state, code) == keys.flat_map(key => held_at(state, key, code))

  spec kept = all_keys(state).filter(key => keys.has(key))
  same_members_sorted(kept, keys, (a, b) => a < b)
  filter_flat_map(all_keys(state), key => keys.has(key), key => held_at(state, key, code))
}

// Whether this is the balance that the program's observations and bookings give it.
pub spec fn gives(state: State, code: Str, program: Program, left: Balance) -> Bool {
  balance.is_balance(left, program, of(state, code), held(state, code))
}

pub spec fn free_seconds(state: State, code: Str, program: Program) -> Int {
  program.hours.units * 36
    - of(state, code).sum(it => balance.cost(it))
    - held(state, code).sum(it => it.seconds())
}
