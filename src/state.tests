// These tests break each rule in `State.rules` on purpose. The routes never do, so nothing else
// would notice if a rule were weakened or removed.
import ./booking { longest_window }
import ./night_log { NightLog }
import ./samples { between, january }

fn is_allowed(before: State, role: Int, make_edit: fn(edit State)) -> Bool {
  var after = copy before, tx = saved_state.fake_tx("someone", Moment.epoch(), role)
  make_edit(edit after)
  saved_state.run_rules(before, after, edit tx)
  tx.broken_rule is none
}

test "only an admin changes a program" {
  role = each(0, access.operator_role, access.admin_role)
  allowed = is_allowed(State {}, role, state => state.programs.put("giants", samples.program()))
  expect allowed == (role == access.admin_role)
}

fn put_night(edit state: State, day: Int, span: NightSpan) {
  settled = ledger.settle(NightLog { night: span }, [])
  state.nights.put(january(day), Night {
    ledger: settled,
    uploaded_by: "",
    uploaded_at: Moment.epoch(),
  })
}

// The night of the 6th is a whole day long.
fn with_one_night() -> State {
  var state = State {}
  put_night(edit state, 6, between(0, 86_400))
  state
}

test "only an operator changes a night" {
  role = each(0, access.operator_role)
  may_add = is_allowed(State {}, role, state => put_night(edit state, 6, between(0, 1)))
  may_remove = is_allowed(with_one_night(), role, state => state.nights.remove(january(6)))
  log = NightLog { night: between(0, 1) }
  may_edit_log = is_allowed(with_one_night(), role, state => state.logs.put(january(6), log))
  expect may_add == (role > 0) and may_remove == (role > 0) and may_edit_log == (role > 0)
}

test "no second is in two nights" {
  start = each(-10, -9, 0, 86_399, 86_400)
  allowed = is_allowed(
    with_one_night(),
    access.operator_role,
    state => put_night(edit state, 7, between(start, start + 10)),
  )
  expect allowed == (start is -10 | 86_400)
}

test "the nights during a span are those that have any of its seconds" {
  var state = with_one_night()
  put_night(edit state, 7, between(90_000, 100_000))
  expect state.nights_during(between(86_400, 90_000)).is_empty()
  expect state.nights_during(between(86_399, 90_000)) == [january(6)]
  expect state.nights_during(between(86_399, 90_001)) == [january(6), january(7)]
}

// "someone" works on "giants", and not on "dwarfs", which has booked four days.
fn with_one_booking() -> State {
  var state = State {}
  state.programs.put("giants", samples.program(["someone"]))
  state.programs.put("dwarfs", samples.program())
  state.bookings.put(("dwarfs", "first"), samples.booking(0, longest_window))
  state
}

test "only its investigators and operators change a program's bookings" {
  (role, code) = (each(0, access.operator_role), each("giants", "dwarfs", "comets"))
  var before = with_one_booking()
  before.bookings.remove(("dwarfs", "first"))
  may_add = is_allowed(before, role, it => it.bookings.put((code, "a"), samples.booking(0, 1)))
  before.bookings.put((code, "a"), samples.booking(0, 1))
  may_remove = is_allowed(before, role, it => it.bookings.remove((code, "a")))
  expect may_add == (code == "giants" or (code == "dwarfs" and role > 0)) and may_remove == may_add
}

test "no second is booked twice" {
  start = each(-10, -9, 0, longest_window - 1, longest_window)
  allowed = is_allowed(with_one_booking(), 0, state => {
    state.bookings.put(("giants", "second"), samples.booking(start, start + 10))
  })

  expect allowed == (start == -10 or start == longest_window)
}

test "a booking only changes by being cancelled while held" {
  var before = with_one_booking()
  key: BookingKey = ("dwarfs", "first")
  role = access.operator_role
  expect not is_allowed(before, role, it => it.bookings.put(key, samples.booking(0, 1)))
  expect is_allowed(before, role, it => it.bookings.remove(key))
  put_night(edit before, 6, between(0, 1))
  expect not is_allowed(before, role, it => it.bookings.remove(key))
}

test "a change to bookings changes nothing else" {
  other = each("nothing", "program", "night", "log")
  allowed = is_allowed(with_one_booking(), access.admin_role, state => {
    state.bookings.remove(("dwarfs", "first"))
    if other == "program" { state.programs.put("dwarfs", samples.program(["someone"])) }
    if other == "night" { put_night(edit state, 6, between(-10, 0)) }
    if other == "log" {
      state.logs.put(january(6), NightLog { night: between(-10, 0) })
    }
  })

  expect allowed == (other == "nothing")
}
