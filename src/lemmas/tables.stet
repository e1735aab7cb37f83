// How a program's observations and held bookings follow from just some of the stored rows.
import time { Date }
import ../booking { Booking }
import ../program { Program }
import ../spec/booking_rules { all_keys, held, held_at, is_held }
import ../spec/funding { free_seconds }
import ../spec/history
import ../state { BookingKey, State }

// ## Nights

// It's enough to look at the nights that have any of the program's observations.
pub proof fn is_on_these_dates(state: State, code: Str, dates: [Date]) {
  require dates.strictly_sorted((a, b) => a < b)
  require every date: Date { dates.has(date) == (history.on(state, date, code).size > 0) }
  claim history.of(state, code) == dates.flat_map(date => history.on(state, date, code))

  spec kept = history.all_dates(state).filter(date => dates.has(date))
  same_members_sorted(kept, dates, (a, b) => a < b)
  filter_flat_map(
    history.all_dates(state),
    date => dates.has(date),
    date => history.on(state, date, code),
  )
}

// Nights that have none of a program's observations make no difference to it.
pub proof fn goes_by_nights(one: State, other: State, code: Str) {
  require every date: Date { history.on(one, date, code) == history.on(other, date, code) }
  claim history.of(one, code) == history.of(other, code)

  spec dates = history.all_dates(one).filter(date => history.on(one, date, code).size > 0)
  is_on_these_dates(one, code, dates)
  is_on_these_dates(other, code, dates)
}

// ## Bookings

// It's enough to look at the program's own keys.
pub proof fn is_held_at_these_keys(state: State, code: Str, keys: [BookingKey]) {
  require keys.strictly_sorted((a, b) => a < b)
  require every key: BookingKey {
    keys.has(key) == (key.0 == code and state.bookings.row(key) is not none)
  }

  claim held(state, code) == keys.flat_map(key => held_at(state, key, code))

  spec kept = all_keys(state).filter(key => keys.has(key))
  same_members_sorted(kept, keys, (a, b) => a < b)
  filter_flat_map(all_keys(state), key => keys.has(key), key => held_at(state, key, code))
}

// A new booking takes its own seconds from those that are free, and no others.
pub proof fn booking_takes_its_seconds(
  before: State,
  after: State,
  key: BookingKey,
  booked: Booking,
  program: Program,
) {
  require identical(after.nights, before.nights),
    after.bookings.differs_only_at(before.bookings, key)
  require before.bookings.row(key) is none, after.bookings.row(key) == booked
  require is_held(before, booked)
  claim free_seconds(after, key.0, program)
    == free_seconds(before, key.0, program) - booked.window.seconds()

  goes_by_nights(before, after, key.0)
  spec keys = all_keys(after)
  if keys.find_where(it => it == key) is some(at) {
    same_members_sorted(keys.without(at), all_keys(before), (a, b) => a < b)
    held_adds_up(before, all_keys(before), key.0)
    held_adds_up(after, keys, key.0)
    sum_without(keys, at, it => seconds_at(after, it, key.0))
    sum_same(
      all_keys(before),
      it => seconds_at(before, it, key.0),
      it => seconds_at(after, it, key.0),
    )
  }
}

spec fn seconds_at(state: State, key: BookingKey, code: Str) -> Int {
  held_at(state, key, code).sum(it => it.seconds())
}

proof fn held_adds_up(state: State, keys: [BookingKey], code: Str) {
  claim keys.flat_map(key => held_at(state, key, code)).sum(it => it.seconds())
    == keys.sum(key => seconds_at(state, key, code))
}
