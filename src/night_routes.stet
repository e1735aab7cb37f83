// The routes for nights, which are all for operators.
import error
import time { Date }
import server/http { Request, Response }
import server/verbs { Verbs }
import ./access { Operator }
import ./night_log { NightLog }
import ./nights
import ./state { database }
import ./views { NightView }

// There's room for an exposure in every second of a day.
const whole_log = http.Options { max_body: 16 << 20, cpu: 2s }

pub fn add_routes(edit router: http.Router<Text>) {
  router.with(whole_log, group => group.write("PUT /nights/:date", upload))
  router.read("GET /nights/:date", show)
}

fn upload(operator: Operator, request: Request, date: Date, log: NightLog) -> Response {
  database.write(request, operator, (state, tx) => {
    status: u16 = if state.nights.has(date) { 200 } else { 201 }
    http.json_of(status, views.night(date, nights.record(edit state, tx, date, log)))
  })
}

fn show(_: Operator, request: Request, date: Date) -> NightView {
  database.read(request, state => views.night(date, error.found(state.nights.get(date))))
}
