import ./booking { Status }
import ./night_log { NightLog, Observation }
import ./program { Allocation, Planet }
import ./sample_states { upload, with_programs }
import ./samples { at, between }

fn visible(state: State, code: Str) -> Visible {
  access.as_visible(code, state.programs.get(code) else panic("the test has saved it"))
}

// Returns the error's code, or "ok". The booking's id is its time. A crossing takes 3,600
// seconds, and its window starts 2,400 earlier and ends 1,800 later.
fn ask(edit state: State, code: Str, crossing_start: Int, planet: Str = "WASP-12 b") -> Text {
  wanted = Wanted { planet, crossing_start: at(crossing_start) }
  _ = book(edit state, visible(state, code), "{crossing_start}", wanted) catch e { return e.code }
  "ok"
}

fn set_hours(edit state: State, hours: Allocation) {
  expect state.programs.update("giants", program => { program.hours = hours })
}

fn status_of(state: State, crossing_start: Int) -> Status? {
  state.bookings.get(("giants", "{crossing_start}"))
    .map(it => booking_queries.status(state, "giants", it))
}

test "a night refuses a booking if it has any of the crossing, and not just of the window" {
  var state = with_programs()
  expect upload(edit state, 6, NightLog { night: between(0, 36_000) }) == "ok"
  start = each(-3600, -3599, 35_999, 36_000)
  expect ask(edit state, "giants", start)
    == if start is -3600 | 36_000 { "ok" } else { "already_logged" }
}

test "the first refusal that applies is given" {
  var state = with_programs()
  expect ask(edit state, "dwarfs", 1000) == "ok"
  expect upload(edit state, 6, NightLog { night: between(0, 2000) }) == "ok"
  set_hours(edit state, 0)
  expect ask(edit state, "giants", 1000, "Vulcan") == "unknown_planet"
  expect ask(edit state, "giants", 1000) == "already_logged"
  expect ask(edit state, "giants", 2000) == "time_taken"
  expect ask(edit state, "giants", 20_000) == "not_enough_hours"
  expect state.bookings.size() == 1
}

test "a booking may take the last free second, after what's spent and held" {
  var state = with_programs()
  set_hours(edit state, 5)
  expect ask(edit state, "giants", 50_000) == "ok"

  spent = each(2400, 2401)
  observations = [samples.observation("a", "giants", 0, [between(0, spent)])]
  expect upload(edit state, 6, NightLog { night: between(0, 36_000), observations }) == "ok"
  expect ask(edit state, "giants", 60_000) == if spent == 2400 { "ok" } else { "not_enough_hours" }
}

test "a program may have 1,000 held, besides those that are logged" {
  var state = with_programs()
  set_hours(edit state, 100_000)
  for number in 0..999 {
    state.bookings.put(("giants", "old {number}"), samples.booking(number, number + 1))
  }

  expect ask(edit state, "giants", 50_000) == "ok"
  expect ask(edit state, "giants", 60_000) == "too_many_bookings"
  expect ask(edit state, "dwarfs", 70_000) == "ok"
  expect upload(edit state, 6, NightLog { night: between(0, 1) }) == "ok"
  expect ask(edit state, "giants", 60_000) == "ok"

  set_hours(edit state, 0)
  expect ask(edit state, "giants", 80_000) == "not_enough_hours"
}

test "a booking is observed only by its own program and planet, at an overlapping time" {
  var state = with_programs()
  expect ask(edit state, "giants", 10_000) == "ok"

  // The log's crossing is shorter than the booked one now.
  var changed = samples.program()
  changed.planets[0].crossing_seconds = 100
  changed.planets.push(Planet { name: "Vulcan", crossing_seconds: 100 })
  for changed_code in ["giants", "dwarfs"] { state.programs.put(changed_code, changed) }

  (code, planet, start) =
    (each("giants", "dwarfs"), each("WASP-12 b", "Vulcan"), each(9900, 9901, 13_599, 13_600))
  seen = Observation { ..samples.observation("a", code, start), planet }
  expect upload(edit state, 6, NightLog { night: between(0, 36_000), observations: [seen] }) == "ok"
  is_its_own = code == "giants" and planet == "WASP-12 b" and start is 9901 | 13_599
  expect status_of(state, 10_000) == if is_its_own { Status.observed } else { Status.missed }
}

test "only a night that has some of the booked crossing gives it a status" {
  var state = with_programs()
  expect ask(edit state, "giants", 10_000) == "ok"
  early = [samples.observation("a", "giants", 9000)]
  expect upload(edit state, 5, NightLog { night: between(0, 10_000), observations: early }) == "ok"
  expect status_of(state, 10_000) == :held
  expect upload(edit state, 6, NightLog { night: between(10_000, 11_000) }) == "ok"
  expect status_of(state, 10_000) == :missed
  expect upload(edit state, 7, NightLog { night: between(11_000, 20_000), observations: early })
    == "ok"
  expect status_of(state, 10_000) == :observed
}

test "a booking suits a program that divides its window differently, but not one that overruns it" {
  var state = with_programs(), changed = samples.program()
  expect ask(edit state, "giants", 0) == "ok"

  crossing = each(1, 3700, 3701)
  changed.planets[0].crossing_seconds = crossing
  changed.requirements.after_seconds = 1700
  changed.requirements.before_seconds = 2400
  changed.overhead_seconds = 0
  expect booking_queries.saved(state, ("giants", "0")).suits(changed) == (crossing != 3701)
}

test "a booking doesn't suit a program that would take its window out of the calendar" {
  var state = with_programs(), changed = samples.program()
  earliest = -62_167_219_200 + 2400 - at(0).unix
  expect ask(edit state, "giants", earliest) == "ok"
  changed.overhead_seconds += 1
  expect not booking_queries.saved(state, ("giants", "{earliest}")).suits(changed)
}
