// A program's observations and bookings, for claims. These go through every row, and use no index.
import time { Date }
import ./balance { Balance }
import ./booking { Booking, Window }
import ./ledger { Judged }
import ./program { Program }
import ./state { State }

// Each of the program's observations once, earliest night first.
pub spec fn of(state: State, code: Str) -> [Judged] {
  opaque
  all_dates(state).flat_map(date => on(state, date, code))
}

pub spec fn on(state: State, date: Date, code: Str) -> [Judged] {
  night = state.nights.row(date) else return []
  night.ledger.observations.filter(it => it.program == code)
}

pub spec fn all_dates(state: State) -> [Date] {
  claim result.strictly_sorted((a, b) => a < b)
  claim every date: Date { result.has(date) == (state.nights.row(date) is not none) }

  state.nights.entries().map(((date, _)) => date)
}

// It's enough to look at the nights that have any of them.
pub proof fn is_on_these_dates(state: State, code: Str, dates: [Date]) {
  require dates.strictly_sorted((a, b) => a < b)
  require every date: Date { dates.has(date) == (on(state, date, code).size > 0) }
  claim of(state, code) == dates.flat_map(date => on(state, date, code))

  spec kept = all_dates(state).filter(date => dates.has(date))
  same_members_sorted(kept, dates, (a, b) => a < b)
  filter_flat_map(all_dates(state), date => dates.has(date), date => on(state, date, code))
}

// Nights that have none of a program's observations make no difference to it.
pub proof fn goes_by_nights(one: State, other: State, code: Str) {
  require every date: Date { on(one, date, code) == on(other, date, code) }
  claim of(one, code) == of(other, code)

  spec dates = all_dates(one).filter(date => on(one, date, code).size > 0)
  is_on_these_dates(one, code, dates)
  is_on_these_dates(other, code, dates)
}

// ## Bookings

// No saved night has any of its crossing.
pub spec fn is_held(state: State, booked: Booking) -> Bool {
  every date: Date {
    state.nights.row(date) is not some(night) or not night.ledger.night.overlaps(booked.crossing)
  }
}

// The window of each of the program's held bookings, once.
pub spec fn held(state: State, code: Str) -> [Window] {
  state.bookings.entries()
    .filter(((key, booked)) => key.0 == code and is_held(state, booked))
    .map(((_, booked)) => booked.window)
}

// Whether this is the balance that the program's observations and bookings give it.
pub spec fn gives(state: State, code: Str, program: Program, left: Balance) -> Bool {
  balance.is_balance(left, program, of(state, code), held(state, code))
}
