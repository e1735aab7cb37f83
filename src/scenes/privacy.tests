// What an investigator can't tell of other programs. The proofs stop short of which rows are on a
// page, its cursor, and routes that are added later.
import json
import server/scenarios { Reply, TestClient, anonymous }
import server/two_worlds
import ../night_log { NightLog }
import ../program { Name, Percent, Planet, Program }
import ../samples { between, january, march, moved_to, on_night, two_programs }
import ./api { book, cancel, charged, giants_bookings, put_program, refusal, sixth }
import ./observatory { Person, gj, log_in, sign_up, wasp, with_server }

// Ann's first pages and the ones after, a row at a time. The worlds compare what she's sent.
fn turn_the_pages(ann: TestClient) {
  for path in ["/programs", "/programs/giants/charges"] {
    first = ann.get("{path}?limit=1")
    expect ann.get("{path}?limit=1&from={first.text_at("next")}").status() == 200
  }
}

// Ann has two programs, and "giants" observed on the 5th and the 7th.
fn give_ann_two_of_each(admin: TestClient, ann: Person) {
  for code in ["giants", "rocks"] {
    expect put_program(admin, code, samples.program([ann.id])).status() == 201
  }

  for day in [5, 7] {
    expect admin.put("/nights/{january(day)}", short_night(day, ["giants"])).status() == 201
  }
}

// Each of these programs watches for 100 seconds.
fn short_night(day: Int, codes: [Text]) -> Text {
  var log = NightLog { night: between(0, 600) }
  for index, code in codes {
    start = 500 - 100 * (codes.size - index)
    log.observations.push(samples.observation(code, code, start, [between(start, start + 100)]))
  }

  json.encode(moved_to(january(day), log))
}

test "Ann can't tell that other programs exist, or that they observed" with scenarios {
  set_time_limit(5m)
  two_worlds.run(with_server, worlds => {
    (admin, ann, bo) = (log_in("chair"), sign_up("ann"), sign_up("bo"))
    give_ann_two_of_each(admin, ann)

    // The hidden rows come before, between and after hers, and the 7th is a night of hers too.
    hidden: List<Text> = ["dwarfs", "moons", "twins"]
    _ = worlds.secretly(owner: admin, outsiders: [ann.client, anonymous()], () => {
      for code in hidden {
        expect put_program(admin, code, samples.program([bo.id])).status() == 201
      }

      for day in [4, 6, 8] {
        expect admin.put("/nights/{january(day)}", short_night(day, hidden)).status() == 201
      }

      admin.put("/nights/2027-01-07", short_night(7, hidden + ["giants"]))
    })

    turn_the_pages(ann.client)
    worlds.also_get(["/programs/dwarfs", "/programs/dwarfs/charges"])
  })
}

// Clouds take 100 seconds of the crossing that "dwarfs" watches.
fn observe_dwarfs(admin: TestClient, during_percent: Percent, verdict: Str) -> Reply {
  var dwarfs = samples.program()
  dwarfs.requirements.during_percent = during_percent
  expect put_program(admin, "dwarfs", dwarfs).status() == 201
  log = NightLog { ..two_programs(), weather: [between(12_000, 12_100)] }
  reply = admin.put(sixth, json.encode(log))
  expect reply.text_at("observations.1.verdict") == verdict
  reply
}

test "Ann can't tell what became of a program that she shared a calibration with" with scenarios {
  set_time_limit(5m)
  two_worlds.run(with_server, worlds => {
    (admin, ann) = (log_in("chair"), sign_up("ann"))
    expect put_program(admin, "giants", samples.program([ann.id])).status() == 201
    _ = worlds.secretly_either(
      owner: admin,
      outsiders: [ann.client],
      () => observe_dwarfs(admin, during_percent: 80, "useful"),
      () => observe_dwarfs(admin, during_percent: 100, "ruined_by_weather"),
    )

    expect charged(ann.client, "giants") == 7601
  })
}

test "Ann can't tell that others have bookings, if they aren't in her way" with scenarios {
  set_time_limit(5m)
  two_worlds.run(with_server, worlds => {
    (admin, ann) = (log_in("chair"), sign_up("ann"))
    expect put_program(admin, "giants", samples.program([ann.id])).status() == 201
    expect book(ann.client, "giants", wasp, on_night(march(2), "22:00:00")).status() == 201

    // They come before, between and after hers.
    _ = worlds.secretly(owner: admin, outsiders: [ann.client, anonymous()], () => {
      expect put_program(admin, "dwarfs", samples.program()).status() == 201
      for day in [1, 3] {
        expect book(admin, "dwarfs", wasp, on_night(march(day), "22:00:00")).status() == 201
      }

      book(admin, "dwarfs", wasp, on_night(march(5), "22:00:00"))
    })

    expect book(ann.client, "giants", wasp, on_night(march(4), "22:00:00")).status() == 201
    next = ann.client.get("{giants_bookings}?limit=1").text_at("next")
    expect ann.client.get("{giants_bookings}?limit=1&from={next}").int_at("bookings.size") == 1
  })
}

// Each of `clocks` is a time on the night of March 3.
fn book_for_another(admin: TestClient, code: Str, planet: Name, clocks: [Str]) -> Reply {
  program = Program {
    ..samples.program(),
    planets: [Planet { name: planet, crossing_seconds: 3600 }],
  }

  expect put_program(admin, code, program).status() == 201
  for clock in clocks {
    expect book(admin, code, planet, on_night(march(3), clock)).status() == 201
  }

  admin.get("/schedule")
}

test "Ann can't tell who has taken her time, for what, or with how many bookings" with scenarios {
  set_time_limit(5m)
  two_worlds.run(with_server, worlds => {
    (admin, ann) = (log_in("chair"), sign_up("ann"))
    expect put_program(admin, "giants", samples.program([ann.id])).status() == 201
    _ = worlds.secretly_either(
      owner: admin,
      outsiders: [ann.client],
      () => book_for_another(admin, "dwarfs", wasp, ["20:00:00"]),
      () => book_for_another(admin, "moons", gj, ["20:00:00", "22:10:00"]),
    )

    expect refusal(book(ann.client, "giants", wasp, on_night(march(3), "21:00:00")))
      == "409 time_taken"
  })
}

test "Ann can't tell who observed on a night that she missed" with scenarios {
  set_time_limit(5m)
  two_worlds.run(with_server, worlds => {
    (admin, ann, time) = (log_in("chair"), sign_up("ann"), samples.at(400))
    expect put_program(admin, "giants", samples.program([ann.id])).status() == 201
    expect put_program(admin, "dwarfs", samples.program()).status() == 201
    missed = book(ann.client, "giants", wasp, time)
    _ = worlds.secretly_either(
      owner: admin,
      outsiders: [ann.client],
      () => admin.put(sixth, short_night(6, ["dwarfs"])),
      () => admin.put(sixth, short_night(6, [])),
    )

    expect ann.client.get(giants_bookings).text_at("bookings.0.status") == "missed"
    expect refusal(book(ann.client, "giants", wasp, time)) == "409 already_logged"
    expect refusal(cancel(ann.client, "giants", missed)) == "409 already_logged"
  })
}
