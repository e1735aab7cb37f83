// The server against the plain models. The proofs stop short of the handlers, the JSON, paging, and
// what's read back after a crash.
import json
import random
import server/scenarios { TestClient }
import ../booking_model { Booked, Logged, Seen, Telescope }
import ../coverage { Terms }
import ../model
import ../night_log { NightLog, Observation }
import ../program { Hours, Planet, Program }
import ../samples { between, january, moved_to }
import ./api { book, charged, hours_of, listed_bookings, listed_charges, put_program, refusal }
import ./observatory { crash_and_restart, gj, log_in, sign_up, wasp, with_server }

// ## Charges

type Day = Int where 4 <= it <= 6
type Action = upload(Day) | withdraw(Day) | crash
type Actions = List<Action> where it.size <= 8

fn expect_charges(client: TestClient, code: Str, logs: Map<Int, NightLog>, terms: Terms) {
  var expected = List<(Text, Int)>()
  for day in logs.keys().sorted().reversed() {
    if logs.get(day) is some(log) and log.observations.any(it => it.program == code) {
      expected.push(("{january(day)}", model.bill(log, terms).get(code) else 0))
    }
  }

  expect listed_charges(client, code) == expected
  expect charged(client, code) == expected.sum(((_, cost)) => cost)
}

test "every program's charges agree with the model, through corrections and crashes" (
  actions: Actions,
  seed: u64,
) with scenarios {
  set_time_limit(120s)
  with_server(() => {
    var rng = random.new(seed), logs = Map<Int, NightLog>()
    (admin, ann, terms) = (log_in("chair"), sign_up("ann"), model.random_terms(edit rng))
    codes: List<Text> = ["p0", "p1", "p2"]
    program = Program {
      ..samples.program([ann.id]),
      requirements: terms.requirements,
      planets: [Planet { name: "WASP-12 b", crossing_seconds: terms.crossing_seconds }],
    }

    for code in codes { expect put_program(admin, code, program).status() == 201 }
    for action in actions {
      match action {
        :upload(day) => {
          date = january(day)
          var log = model.random_log(edit rng)
          if rng.below(2) == 0 { model.add_readouts(edit log, edit rng) }

          // Now and then two crossings are at once, which is refused if they're one program's.
          if rng.below(3) == 0 {
            log.observations[1].crossing_start = log.observations[0].crossing_start
          }

          reply = admin.put("/nights/{date}", json.encode(moved_to(date, log)))
          if model.repeats_a_crossing(log, terms) {
            expect reply.text_at("error") == "repeated_crossing"
          } else {
            expect reply.status() == if logs.has(day) { 200 } else { 201 }
            for kind in ["weather", "fault", "idle"] {
              expect reply.int_at("totals.{kind}_seconds")
                == (model.bill(log, terms).get(kind) else 0)
            }

            logs[day] = log
          }
        }
        :withdraw(day) => {
          status = admin.delete("/nights/{january(day)}").status()
          expect status == if logs.swap_remove(day) is none { 404 } else { 204 }
        }
        :crash => crash_and_restart()
      }

      for code in codes { expect_charges(ann.client, code, logs, terms) }
    }
  })
}

// ## Bookings

// Two programs compete for two minutes, with so few hours that they often run out.
const rivals: List<Text> = ["giants", "dwarfs"]
const planet_names: List<Text> = [wasp, gj]

fn change_program(admin: TestClient, edit telescope: Telescope, edit rng: random.Rng, code: Str) {
  var program = samples.program()
  program.hours = Hours.units(rng.below(3))
  program.overhead_seconds = rng.below(3)
  program.requirements = model.random_terms(edit rng).requirements
  program.planets = []
  for name in planet_names {
    if rng.below(8) > 0 {
      program.planets.push(Planet { name, crossing_seconds: 1 + rng.below(9) })
    }
  }

  expect put_program(admin, code, program).status() is 200 | 201
  telescope.programs[code] = program
}

// The sky is clear, so every exposure is charged. Other tests say which logs are refused.
fn upload_a_night(admin: TestClient, edit telescope: Telescope, edit rng: random.Rng) {
  day = 5 + rng.below(3)
  dusk = (day - 5) * 40 + rng.below(10)
  var log = NightLog { night: between(dusk, dusk + 30) }, starts = List<Int>()
  for at in 0..rng.below(4) {
    starts.push(dusk + rng.below(30))
    exposures = [between(dusk + at * 10, dusk + at * 10 + 1 + rng.below(9))]
    log.observations.push(Observation {
      ..samples.observation("{at}", rivals[rng.below(2)], starts[at], exposures),
      planet: planet_names[rng.below(2)],
    })
  }

  reply = admin.put("/nights/{january(day)}", json.encode(log))
  if reply.status() == 400 { return }
  var logged = Logged { seconds: booking_model.seconds(dusk, dusk + 30), observations: [] }
  for at, it in log.observations {
    length = reply.int_at("observations.{at}.coverage.during.phase_seconds")
    crossing = booking_model.seconds(starts[at], starts[at] + length)
    charged_seconds = it.exposures[0].seconds()
    logged.observations.push(Seen {
      code: it.program,
      planet: it.planet,
      crossing,
      charged_seconds,
    })
  }

  telescope.nights[day] = logged
}

// As `listed_bookings` gives it.
fn line_for(telescope: Telescope, booked: Booked) -> Text {
  time = samples.at(booked.crossing[0])
  funding = if telescope.is_funded(booked) { "" } else { " unfunded" }
  age = if telescope.is_outdated(booked) { " outdated" } else { "" }
  "{booked.code} {time} {telescope.status(booked)}{funding}{age}"
}

fn expect_bookings(admin: TestClient, telescope: Telescope) {
  in_order = telescope.earliest_first()
  held = in_order.filter(it => telescope.status(it) == "held")
  expect listed_bookings(admin, "/schedule") == held.map(it => line_for(telescope, it))
  for code in rivals {
    own = in_order.filter(it => it.code == code).reversed()
    expect listed_bookings(admin, "/programs/{code}/bookings")
      == own.map(it => line_for(telescope, it))
    expect hours_of(admin, code) == telescope.hours(code)
  }
}

test "bookings agree with the model, through changes to nights and programs" (seed: u64)
    with scenarios {
  set_time_limit(120s)
  with_server(() => {
    var rng = random.new(seed), telescope = Telescope {}, ids: List<Text> = ["unknown"]
    admin = log_in("chair")
    for code in rivals { change_program(admin, edit telescope, edit rng, code) }
    for _ in 0..30 {
      code = rivals[rng.below(2)]
      match rng.below(12) {
        0 | 1 => change_program(admin, edit telescope, edit rng, code)
        2 | 3 => upload_a_night(admin, edit telescope, edit rng)
        4 => {
          day = 5 + rng.below(3)
          status = admin.delete("/nights/{january(day)}").status()
          expect status == if telescope.nights.swap_remove(day) is none { 404 } else { 204 }
        }
        5 => {
          id = ids[rng.below(ids.size)]
          status = admin.delete("/programs/{code}/bookings/{id}").status()
          expect status == telescope.cancel(code, id)
        }
        else => {
          (planet, start) = (planet_names[rng.below(2)], rng.below(120))
          reply = book(admin, code, planet, samples.at(start))
          if reply.status() == 201 {
            id = reply.text_at("id")
            expect not ids.has(id)
            ids.push(id)
            expect telescope.book(id, code, planet, start) == "201"
          } else {
            expect telescope.book("", code, planet, start) == refusal(reply)
          }
        }
      }

      expect_bookings(admin, telescope)
    }
  })
}
