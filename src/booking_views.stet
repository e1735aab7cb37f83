// How a booking is shown.
import json { Json }
import ./balance { Funds }
import ./booking { Booking, Status }
import ./booking_queries
import ./span { Instant, Span }
import ./spec/booking_rules
import ./spec/funding
import ./state { BookingKey, State }

pub data BookingView is Json {
  id: Text,
  program: Text,
  planet: Text,
  crossing_start: Instant,
  window: Span,
  seconds: Int,
  status: Status,
  funded: Bool,
  outdated: Bool,
}

pub data BookingPage is Json { bookings: List<BookingView>, next: Text? }

// It's the booking that's saved under its program and id, as things stand.
pub spec fn BookingView.is_saved_in(self, state: State) -> Bool {
  state.bookings.row((@program, @id)) is some(booked)
    and state.programs.row(@program) is some(program)
    and (@planet, @crossing_start, @window) == (booked.planet, booked.crossing.start, booked.window)
    and @seconds == booked.window.seconds()
    and @status == booking_rules.status(state, @program, booked)
    and @funded == funding.is_funded(state, @program, program, booked)
    and @outdated == (booking_rules.is_held(state, booked) and not booked.has_room_for(program))
}

// `funds` are those of the booking's program.
pub fn of_saved(state: State, key: BookingKey, funds: Funds) -> BookingView {
  proved require funding.has_funds(state, key.0, funds)
  claim (result.program, result.id) == key and result.is_saved_in(state)

  booked = booking_queries.saved(state, key)
  status = booking_queries.status(state, key.0, booked)
  suits_its_program = state.programs.read(key.0, program => booked.suits(program))
    else panic("a program with funds is stored")
  view_of(
    key,
    booked,
    status,
    funded: status != :held or funds.cover(booked.window),
    outdated: status == :held and not suits_its_program,
  )
}

// A booking that was just made is held and funded, or it would have been refused, and its window is
// the one that its program gives it today. `replies.book` proves that `of_saved` would say the
// same, which saves adding up the program's funds a second time.
pub fn of_new(key: BookingKey, booked: Booking) -> BookingView {
  view_of(key, booked, status: :held, funded: true, outdated: false)
}

fn view_of(
  key: BookingKey,
  booked: Booking,
  status: Status,
  funded: Bool,
  outdated: Bool,
) -> BookingView {
  (code, id) = key
  BookingView {
    id,
    program: code,
    planet: booked.planet,
    crossing_start: booked.crossing.start,
    window: booked.window,
    seconds: booked.window.seconds(),
    status,
    funded,
    outdated,
  }
}
