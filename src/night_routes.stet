// The routes for nights, which are all for operators.
import error
import json { Json }
import time { Date }
import server/http { Request, Response }
import server/verbs { Verbs }
import ./access { Operator }
import ./ledger { Totals }
import ./night_log { NightLog }
import ./nights
import ./paging { Paging }
import ./state { database }
import ./views { NightView }

// There's room for an exposure in every second of a day.
const whole_log = http.Options { max_body: 16 << 20, cpu: 2s }

pub fn add_routes(edit router: http.Router<Text>) {
  claim before http.Router.adds(_, route, _) { route.entry is :staff }

  router.with(whole_log, group => {
    // allow(mass-assignment): a log is kept just as it was sent, and its charges are worked out.
    group.write("PUT /nights/:date", upload)
    group.read("GET /nights/:date/log", show_log)
  })

  router.read("GET /nights", list)
  router.read("GET /nights/:date", show)
  router.write("DELETE /nights/:date", withdraw)
}

fn upload(operator: Operator, request: Request, date: Date, log: NightLog) -> Response {
  database.write(request, operator, (state, tx) => {
    access.check_role(tx, access.operator_role)
    status: u16 = if state.nights.has(date) { 200 } else { 201 }
    http.json_of(status, views.night(date, nights.record(edit state, tx, date, log)))
  })
}

fn show(_: Operator, request: Request, date: Date) -> NightView {
  database.read(request, state => views.night(date, error.found(state.nights.get(date))))
}

fn show_log(_: Operator, request: Request, date: Date) -> NightLog {
  database.read(request, state => error.found(state.logs.get(date)))
}

data NightSummary is Json { date: Date, totals: Totals }
data NightPage is Json { nights: List<NightSummary>, next: Text? }

fn list(_: Operator, request: Request, paging: Paging) -> NightPage {
  database.read(request, state => {
    page = state.nights.all().reversed().page(paging.from, paging.limit, (date, night) => {
      NightSummary { date, totals: night.ledger.totals() }
    })

    NightPage { nights: page.items, next: page.next }
  })
}

fn withdraw(operator: Operator, request: Request, date: Date) -> Response {
  database.write(request, operator, (state, tx) => {
    access.check_role(tx, access.operator_role)
    nights.withdraw(edit state, date)
    http.empty(204)
  })
}
