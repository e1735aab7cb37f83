// One server, from its first night to the restoring of a backup. Each step relies on those before.
import json
import server/scenarios { TestClient, main_host, send_sigterm, start }
import ../night_log { Calibration, NightLog, Observation }
import ../samples { january, night_span, on_night }
import ./api {
  book, giants_bookings, hours_of, idle, outcome, put_program, sixth, try_password, work_of,
}
import ./logs { series, watch, whole_night }
import ./observatory { example_program, gj, log_in, sign_up, with_server }

test "a season's nights are charged, listed, backed up and restored" with scenarios {
  set_time_limit(120s)
  with_server(() => {
    admin = log_in("chair")
    for code in ["giants", "dwarfs"] {
      expect put_program(admin, code, example_program([], hours: 20)).status() == 201
    }

    weather_isnt_blamed_for_a_move_next_to_a_cloud(admin)
    a_fault_takes_a_booked_crossing_and_its_share_of_a_calibration(admin)
    nights_come_fifty_to_a_page(admin)
    members_are_listed_in_the_order_that_they_joined(admin)
    a_new_admin_password_changes_nothing()
    a_copy_of_the_data_folder_undoes_a_withdrawal(admin)
  })
}

fn weather_isnt_blamed_for_a_move_next_to_a_cloud(admin: TestClient) {
  fifth = january(5)
  planned = series(on_night(fifth, "21:30:00"), count: 80, length: 30, period: 90)
  clouds = series(on_night(fifth, "22:01:30"), count: 7, length: 30, period: 270)
  dithered = Observation {
    ..watch(fifth, gj, "22:00:00"),
    exposures: planned.filter(it => not clouds.has(it)),
    moves: series(on_night(fifth, "21:30:30"), count: 79, length: 60, period: 90),
    readout_seconds: 60,
  }

  var log = NightLog { ..whole_night(fifth, [dithered]), weather: clouds }
  left_out = admin.put("/nights/{fifth}", json.encode(log))
  expect outcome(left_out) == "incomplete 1800 2550 1740 costs 6930"
  expect work_of(left_out) == (6090, 840)

  log.observations[0].exposures = planned
  left_in = admin.put("/nights/{fifth}", json.encode(log))
  expect outcome(left_in) == "useful 1800 3390 1740 costs 6930"
  expect work_of(left_in) == (6930, 0)
}

fn a_fault_takes_a_booked_crossing_and_its_share_of_a_calibration(admin: TestClient) {
  date = january(6)
  expect book(admin, "giants", gj, on_night(date, "21:00:00")).status() == 201

  giants = watch(date, gj, "21:00:00", [("20:30:00", "22:30:00")])
  dwarfs = Observation {
    ..watch(date, gj, "23:00:00", [("22:30:00", "00:30:00")]),
    name: "second",
    program: "dwarfs",
  }

  calibration = Calibration {
    time: night_span(date, "20:00:00", "20:10:00"),
    used_by: [giants.name, dwarfs.name],
  }

  night = admin.put(sixth, json.encode(NightLog {
    ..whole_night(date, [giants, dwarfs]),
    calibrations: [calibration],
    faults: [night_span(date, "20:00:00", "20:01:39"), night_span(date, "21:10:00", "21:40:00")],
  }))

  expect night.text_at("observations.0.verdict") == "ruined_by_fault"
  expect night.int_at("observations.0.calibration_seconds") == 251
  expect night.int_at("observations.0.refunded_seconds") == 5651
  expect night.text_at("observations.1.verdict") == "useful"
  expect night.int_at("observations.1.calibration_seconds") == 250
  expect night.int_at("observations.1.charged_seconds") == 7450
  expect night.int_at("totals.fault_seconds") == 7550 and idle(night) == 21_000
  expect booking_status(admin) == "observed" and hours_of(admin, "giants") == (65_070, 0, 65_070)
}

fn nights_come_fifty_to_a_page(admin: TestClient) {
  for days in 1..=49 {
    date = january(31).plus_days(days) else panic("it's in February or March")
    expect admin.put("/nights/{date}", json.encode(whole_night(date))).status() == 201
  }

  first = admin.get("/nights")
  expect first.int_at("nights.size") == 50
  expect first.text_at("nights.0.date") == "2027-03-21"
  expect first.text_at("nights.49.date") == "2027-01-06"

  last = admin.get("/nights?from={first.text_at("next")}")
  expect last.int_at("nights.size") == 1 and last.text_at("nights.0.date") == "2027-01-05"
  expect not last.contains(`"next"`)

  expect admin.get("/nights?limit=200").int_at("nights.size") == 51
  for limit in [0, 201] { expect admin.get("/nights?limit={limit}").status() == 400 }
}

fn members_are_listed_in_the_order_that_they_joined(admin: TestClient) {
  for name in ["ann", "bo"] { _ = sign_up(name) }
  first = admin.get("/members?limit=2")
  expect first.int_at("members.size") == 2
  expect first.text_at("members.0.name") == "chair" and first.int_at("members.0.role") == 2
  expect first.text_at("members.1.name") == "ann" and first.int_at("members.1.role") == 0

  last = admin.get("/members?limit=2&from={first.text_at("next")}")
  expect last.int_at("members.size") == 1 and last.text_at("members.0.name") == "bo"
  expect not last.contains(`"next"`)
}

fn a_new_admin_password_changes_nothing() {
  start(["ADMIN_PASSWORD=another password"])
  expect try_password("chair", "chair password").status() == 200
  expect try_password("chair", "another password").status() == 401
}

fn a_copy_of_the_data_folder_undoes_a_withdrawal(admin: TestClient) {
  paths: List<Text> = [
    sixth,
    "{sixth}/log",
    "/programs/giants",
    "/programs/dwarfs",
    giants_bookings,
  ]
  before = paths.map(path => admin.get(path).body)

  send_sigterm()
  main_host().edit_disk(disk => {
    for path, contents in copy disk.files {
      if path.strip_prefix("data/") is some(name) { disk.write_file("backup/{name}", contents) }
    }
  })

  start([])
  expect admin.delete(sixth).status() == 204 and booking_status(admin) == "held"

  start(["DATA=backup"])
  expect paths.map(path => admin.get(path).body) == before and booking_status(admin) == "observed"
  expect try_password("ann", "ann password").status() == 200
}

fn booking_status(admin: TestClient) -> Text {
  admin.get(giants_bookings).text_at("bookings.0.status")
}
