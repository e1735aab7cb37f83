// What operators are told is coming: every program's held bookings.
import ./access { Operator }
import ./balance { Funds }
import ./booking_queries
import ./booking_views { BookingPage, BookingView }
import ./paging { Paging }
import ./spec/funding
import ./state { BookingKey, State }
import ./statement

// Earliest first.
pub fn page(state: State, operator: Operator, paging: Paging) -> BookingPage {
  claim if succeeds {
    every it in result.bookings { it.is_saved_in(state) }
  }

  by_start = state.bookings.all_by(it => it.start)
  held = by_start.page<BookingKey>(paging.from, paging.limit, (key, booked) => {
    if booking_queries.is_held(state, booked) { key } else { none }
  })

  // Adding up a program's funds reads its whole history, so that's done once for a page.
  var funds_by_code = Map<Text, Funds>(), shown = List<BookingView>()
  for key in held.items {
    invariant every code, known in funds_by_code { funding.has_funds(state, code, known) }

    funds = funds_by_code.get_or_insert_by(key.0, () => {
      statement.funds_of(state, access.find_any_program(state, operator, key.0))
    })

    shown.push(booking_views.of_saved(state, key, funds))
  }

  BookingPage { bookings: shown, next: held.next }
}
