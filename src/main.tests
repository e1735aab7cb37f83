// These two tests find every route by themselves, including any that's added later. The server's
// other tests are in scenes/.
import json
import server/access_test { Customer }
import server/request_search
import server/scenarios
import ./night_log { Calibration, NightLog }
import ./program { Program }
import ./samples { between, january, march, moved_to, on_night }
import ./scenes/api { book, put_program }
import ./scenes/observatory { appoint, log_in, sign_up, wasp, with_server }

// A customer is a program, with an investigator, one who is about to leave, a night and a booking.
fn set_up_customer(name: Str) -> Customer {
  (admin, lead, spare) = (log_in("chair"), sign_up(name), sign_up("{name}-spare"))
  (operator, second_session) = (appoint(admin, "{name}-operator"), log_in(name))
  (code, title) = ("{name}-giants", "The giants of {name}")
  expect put_program(admin, code, Program { ..samples.program([lead.id, spare.id]), title })
      .status()
    == 201

  date = january(6 + operator.get("/nights").int_at("nights.size"))
  watched = samples.observation("seen by {name}", code, 100, [between(0, 200)])
  (early, late) = (between(300, 310), between(400, 410))
  log = NightLog {
    night: between(0, 600),
    observations: [watched],
    calibrations: [
      Calibration { time: early, used_by: [watched.name, watched.name] },
      Calibration { time: late, used_by: [] },
    ],
    weather: [early, late],
    faults: [early, late],
  }

  expect operator.put("/nights/{date}", json.encode(moved_to(date, log))).status() == 201

  // Each customer needs a time of its own.
  number = access_test.names.find(name) else panic("it's one of the test's customers")
  crossing_start = on_night(march(number + 1), "22:00:00")
  expect book(lead.client, code, wasp, crossing_start).status() == 201

  without_spare = json.encode(Program { ..samples.program([lead.id]), title })
  Customer {
    people: [lead.client],
    staff: [admin, operator],
    staff_only: ["/nights/*", "/schedule", "/members/*", "PUT /programs/:code"],
    refused: [(operator, "/members/*"), (operator, "PUT /programs/:code")],
    leavers: [
      (spare.client, admin.new_request("PUT", "/programs/{code}", without_spare)),
      (second_session, second_session.new_request("POST", "/logout", "")),
    ],
  }
}

test "each route keeps programs apart" with scenarios {
  set_time_limit(5m)

  // The test would have the admin appoint the leaver, who could then rightly see everything. The
  // scenes about roles cover that route.
  access_test.run(with_server, set_up_customer, [:untested("PUT /members/:id/operator")])
}

test "no sequence of requests breaks a rule" (seed: request_search.Seed) with scenarios {
  request_search.run(with_server, seed, set_up_customer)
}
