// A program's observations and bookings, for claims. These go through every row, and use no index.
import time { Date }
import ./balance { Balance, Funds }
import ./booking { Booking, Status, Window }
import ./ledger { Judged }
import ./program { Program }
import ./state { BookingKey, State }

// Each of the program's observations once, earliest night first.
pub spec fn of(state: State, code: Str) -> [Judged] {
  opaque
  all_dates(state).flat_map(date => on(state, date, code))
}

pub spec fn on(state: State, date: Date, code: Str) -> [Judged] {
  night = state.nights.row(date) else return []
  night.ledger.observations.filter(it => it.program == code)
}

pub spec fn all_dates(state: State) -> [Date] {
  claim result.strictly_sorted((a, b) => a < b)
  claim every date: Date { result.has(date) == (state.nights.row(date) is not none) }

  state.nights.entries().map(((date, _)) => date)
}

// It's enough to look at the nights that have any of them.
pub proof fn is_on_these_dates(state: State, code: Str, dates: [Date]) {
  require dates.strictly_sorted((a, b) => a < b)
  require every date: Date { dates.has(date) == (on(state, date, code).size > 0) }
  claim of(state, code) == dates.flat_map(date => on(state, date, code))

  spec kept = all_dates(state).filter(date => dates.has(date))
  same_members_sorted(kept, dates, (a, b) => a < b)
  filter_flat_map(all_dates(state), date => dates.has(date), date => on(state, date, code))
}

// Nights that have none of a program's observations make no difference to it.
pub proof fn goes_by_nights(one: State, other: State, code: Str) {
  require every date: Date { on(one, date, code) == on(other, date, code) }
  claim of(one, code) == of(other, code)

  spec dates = all_dates(one).filter(date => on(one, date, code).size > 0)
  is_on_these_dates(one, code, dates)
  is_on_these_dates(other, code, dates)
}

// ## Bookings

// No saved night has any of its crossing.
pub spec fn is_held(state: State, booked: Booking) -> Bool {
  every date: Date {
    state.nights.row(date) is not some(night) or not night.ledger.night.overlaps(booked.crossing)
  }
}

pub spec fn status(state: State, code: Str, booked: Booking) -> Status {
  is_observed = any date: Date { was_observed_on(state, date, code, booked) }
  if is_held(state, booked) { :held } else if is_observed { :observed } else { :missed }
}

// That night has some of the booked crossing, and watched the planet for the program during it.
pub spec fn was_observed_on(state: State, date: Date, code: Str, booked: Booking) -> Bool {
  state.nights.row(date) is some(night)
    and night.ledger.night.overlaps(booked.crossing)
    and any it in night.ledger.observations {
      it.program == code
        and it.planet == booked.planet
        and max(it.crossing_start.unix, booked.crossing.start.unix)
          < min(it.crossing_start.unix + it.terms.crossing_seconds, booked.crossing.end.unix)
    }
}

// No booking with another key has any of these seconds.
pub spec fn is_free(state: State, key: BookingKey, window: Window) -> Bool {
  every other: BookingKey {
    other == key
      or state.bookings.row(other) is not some(booked)
      or not booked.window.overlaps(window)
  }
}

// The window of each of the program's held bookings, once.
pub spec fn held(state: State, code: Str) -> [Window] {
  opaque
  all_keys(state).flat_map(key => held_at(state, key, code))
}

pub spec fn held_at(state: State, key: BookingKey, code: Str) -> [Window] {
  booked = state.bookings.row(key) else return []
  if key.0 == code and is_held(state, booked) { [booked.window] } else { [] }
}

pub spec fn all_keys(state: State) -> [BookingKey] {
  claim result.strictly_sorted((a, b) => a < b)
  claim every key: BookingKey { result.has(key) == (state.bookings.row(key) is not none) }

  state.bookings.entries().map(((key, _)) => key)
}

// It's enough to look at the program's own keys.
pub proof fn is_held_at_these_keys(state: State, code: Str, keys: [BookingKey]) {
  require keys.strictly_sorted((a, b) => a < b)
  require every key: BookingKey {
    keys.has(key) == (key.0 == code and state.bookings.row(key) is not none)
  }

  claim held(state, code) == keys.flat_map(key => held_at(state, key, code))

  spec kept = all_keys(state).filter(key => keys.has(key))
  same_members_sorted(kept, keys, (a, b) => a < b)
  filter_flat_map(all_keys(state), key => keys.has(key), key => held_at(state, key, code))
}

// Whether this is the balance that the program's observations and bookings give it.
pub spec fn gives(state: State, code: Str, program: Program, left: Balance) -> Bool {
  balance.is_balance(left, program, of(state, code), held(state, code))
}

pub spec fn has_funds(state: State, code: Str, funds: Funds) -> Bool {
  state.programs.row(code) is some(program)
    and gives(state, code, program, funds.left)
    and funds.held == held(state, code)
}

pub spec fn free_seconds(state: State, code: Str, program: Program) -> Int {
  program.hours.units * 36
    - of(state, code).sum(it => balance.cost(it))
    - held(state, code).sum(it => it.seconds())
}

// It isn't held, or what's free would cover it if the program's later bookings were given up.
pub spec fn is_funded(state: State, code: Str, program: Program, booked: Booking) -> Bool {
  later = held(state, code)
    .sum(it => if it.start.unix > booked.window.start.unix { it.seconds() } else { 0 })
  not is_held(state, booked) or free_seconds(state, code, program) + later >= 0
}

// A new booking takes its own seconds from those that are free, and no others.
pub proof fn booking_takes_its_seconds(
  before: State,
  after: State,
  key: BookingKey,
  booked: Booking,
  program: Program,
) {
  require identical(after.nights, before.nights),
    after.bookings.differs_only_at(before.bookings, key)
  require before.bookings.row(key) is none, after.bookings.row(key) == booked
  require is_held(before, booked)
  claim free_seconds(after, key.0, program)
    == free_seconds(before, key.0, program) - booked.window.seconds()

  goes_by_nights(before, after, key.0)
  spec keys = all_keys(after)
  if keys.find_where(it => it == key) is some(at) {
    same_members_sorted(keys.without(at), all_keys(before), (a, b) => a < b)
    held_adds_up(before, all_keys(before), key.0)
    held_adds_up(after, keys, key.0)
    sum_without(keys, at, it => seconds_at(after, it, key.0))
    sum_same(
      all_keys(before),
      it => seconds_at(before, it, key.0),
      it => seconds_at(after, it, key.0),
    )
  }
}

spec fn seconds_at(state: State, key: BookingKey, code: Str) -> Int {
  held_at(state, key, code).sum(it => it.seconds())
}

proof fn held_adds_up(state: State, keys: [BookingKey], code: Str) {
  claim keys.flat_map(key => held_at(state, key, code)).sum(it => it.seconds())
    == keys.sum(key => seconds_at(state, key, code))
}
