// The routes for bookings.
import uuid
import server/http { Request, Response, SignedIn }
import server/verbs { Verbs }
import ./access { Operator }
import ./booking { Wanted }
import ./booking_views { BookingPage }
import ./paging { Paging }
import ./program { Code }
import ./replies
import ./schedule
import ./state { database }

pub fn add_routes(edit router: http.Router<Text>) {
  router.write("POST /programs/:code/bookings", book)
  router.read("GET /programs/:code/bookings", list)
  router.write("DELETE /programs/:code/bookings/:id", cancel)
  router.read("GET /schedule", show_schedule)
}

fn book(caller: SignedIn<Text>, request: Request, code: Code, wanted: Wanted) -> Response {
  // The ids from `tx.new_id()` are in one order for all programs, and so could hint at others.
  id = "{uuid.v4(Random.bytes(16))}"
  database.write(request, caller, (state, tx) => {
    http.json_of(201, replies.book(edit state, tx, code, id, wanted))
  })
}

fn list(caller: SignedIn<Text>, request: Request, code: Code, paging: Paging) -> BookingPage {
  database.read(request, state => replies.list_bookings(state, caller, code, paging))
}

fn cancel(caller: SignedIn<Text>, request: Request, code: Code, id: Str) -> Response {
  database.write(request, caller, (state, tx) => {
    replies.cancel(edit state, tx, code, id)
    http.empty(204)
  })
}

fn show_schedule(operator: Operator, request: Request, paging: Paging) -> BookingPage {
  database.read(request, state => schedule.page(state, operator, paging))
}
