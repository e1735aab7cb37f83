// Runs the built server on the largest program and log that it takes, on three years of nights and
// on the most bookings, and then checks that they're really on the disk.
import exec
import json
import settings
import time
import web

const max_log_bytes = 16 << 20
const dusk = 1_799_272_800  // 2027-01-06T22:00:00Z
const day = 86_400

fn start() -> exec.Child {
  program = settings.program("PROGRAM") else panic("PROGRAM isn't set")
  options = exec.Start {
    output: :pipe,
    settings: [
      exec.EnvVar { name: "ADMIN_NAME", value: "chair" },
      exec.EnvVar { name: "ADMIN_PASSWORD", value: "a long password" },
    ],
    overrides: exec.any_environment(),
  }

  :started(server) = exec.start(program, options) else panic("the server didn't start")
  if Exec.stream(server, :output)?.next() is none { panic("the server didn't start") }
  server
}

fn call(api: web.Client, method: Str, path: Url, body: Str = "") -> Text {
  request = if body.is_empty() {
    web.Request { method, max_body: 2 * max_log_bytes }
  } else {
    web.Request { method, body: :bytes("application/json", body.bytes) }
  }

  api.request(path, request).body.into_text() else panic("a reply is text")
}

fn at(second: Int) -> Text { json.quote(time.format(Moment.from_seconds(dusk + second))) }
fn span(from: Int, until: Int) -> Text { "\{\"start\":{at(from)},\"end\":{at(until)}}" }

fn list_of(count: Size, item: fn(Int) -> Text) -> Text {
  "[{List.filled_by(count, i => item(i)).join(",")}]"
}

fn planet(number: Int) -> Text { json.quote("{number}".pad_start(100, 'p')) }

// Each phase is a day long, and needs 1% of it.
fn largest_program(investigator: Str) -> Text {
  planets = list_of(1000, i => "\{\"name\":{planet(i)},\"crossing_seconds\":{day}}")
  """
    \{"title":"All","hours":100000,"overhead_seconds":{day},"planets":{planets},
    "investigators":{list_of(200, _ => json.quote(investigator))},
    "requirements":\{"before_seconds":{day},"after_seconds":{day},
    "before_percent":1,"during_percent":1,"after_percent":1}}
    """
}

fn observation(
  number: Int,
  crossing_start: Int,
  exposures: Str,
  readout: Int = 0,
  moves: Str = "",
) -> Text {
  var more = ""
  if readout > 0 { more += ",\"readout_seconds\":{readout}" }
  if not moves.is_empty() { more += ",\"moves\":{moves}" }
  """
    \{"name":"{number}","program":"all","planet":{planet(999 - number)},
    "crossing_start":{at(crossing_start)},"exposures":{exposures}{more}}
    """
}

// Every second has its own entry: 85,400 exposures and 1,000 calibrations. The rest of the body is
// overlapping reports of a fault that took the second half of the day.
fn largest_log(readout: Int = 0) -> Text {
  observations = list_of(100, i => {
    observation(
      i,
      day / 2,
      list_of(854, k => span(1000 + k * 100 + i, 1001 + k * 100 + i)),
      readout,
    )
  })

  everyone = list_of(100, i => "\"{i}\"")
  calibrations = list_of(1000, i => "\{\"time\":{span(i, i + 1)},\"used_by\":{everyone}}")
  head =
    "\{\"night\":{span(0, day)},\"observations\":{observations},\"calibrations\":{calibrations},"
  room = (max_log_bytes - head.size - 20) / (span(0, 1).size + 1)
  "{head}\"faults\":{list_of(room, i => span(day / 2 + i % 1000, day))}}"
}

// A hundred observations take turns to expose every other second, so that every gap is short enough
// but is shared with all of the others.
fn check_shared_gaps(api: web.Client) {
  observations = list_of(100, i => {
    exposures = list_of(432, k => span(k * 200 + i * 2, k * 200 + i * 2 + 1))
    observation(i, day / 2, exposures, readout: 300)
  })

  log = "\{\"night\":{span(0, day)},\"observations\":{observations}}"
  night = json.parse(call(api, "PUT", "/nights/2027-01-06", log))
  if night.at("totals").at("program_seconds").int() != day / 2 { panic("wrong readouts") }
}

// One observation exposes every other second, and moves in between.
fn check_dithering(api: web.Client) {
  exposures = list_of(day / 2, i => span(2 * i, 2 * i + 1))
  moves = list_of(day / 2, i => span(2 * i + 1, 2 * i + 2))
  dithered = observation(0, day / 2, exposures, readout: 1, moves: moves)
  log = "\{\"night\":{span(0, day)},\"observations\":[{dithered}]}"
  night = json.parse(call(api, "PUT", "/nights/2027-01-06", log))
  if night.at("observations").item(0).at("move_seconds").int() != 1 { panic("wrong moves") }
}

// A hundred observations expose at dusk and at dawn. Every second between is near a cloud, and so
// is lost to all of them. The clouds alone would be too few to blame.
fn check_passing_clouds(api: web.Client) {
  observations = list_of(100, i => {
    observation(i, 0, "[{span(i, i + 1)},{span(day - i - 1, day - i)}]", readout: 300)
  })

  clouds = list_of(day / 600, i => span(600 * i + 300, 600 * i + 301))
  log = "\{\"night\":{span(0, day)},\"observations\":{observations},\"weather\":{clouds}}"
  night = json.parse(call(api, "PUT", "/nights/2027-01-06", log))
  if night.at("totals").at("weather_seconds").int() != day / 600 + 200 { panic("wrong blame") }
}

// One observation of a hundred one-minute exposures, which is incomplete and so is charged.
fn ordinary_log(night: Int) -> Text {
  from = night * day
  exposures = list_of(100, i => span(from + i * 60, from + i * 60 + 60))
  "\{\"night\":{span(from, from + 36_000)},\"observations\":[{observation(0, from, exposures)}]}"
}

fn check_balance(api: web.Client, nights: Int) {
  balance = json.parse(call(api, "GET", "/programs/all"))
  if balance.at("balance").at("charged_seconds").int() != nights * 6000 { panic("wrong charges") }
  if balance.at("balance").at("refunded_seconds").int() != day / 2 { panic("wrong refunds") }
}

// Each window is four days long, and they follow one another.
fn book(api: web.Client, first_day: Int, count: Int) {
  for number in 0..count {
    crossing_start = at((first_day + 4 * number) * day)
    body = "\{\"planet\":{planet(999)},\"crossing_start\":{crossing_start}}"
    _ = call(api, "POST", "/programs/all/bookings", body)
  }
}

fn count_bookings(api: web.Client, path: Url, status: Str) -> Int {
  var count = 0, cursor = ""
  loop {
    page = json.parse(call(api, "GET", "{path}?limit=200&from={cursor}"))
    for it in page.at("bookings").items() {
      if it.at("status").text() == status and it.at("funded").bool() { count += 1 }
    }

    cursor = page.at("next").opt_text() else return count
  }
}

fn check_bookings(api: web.Client) {
  balance = json.parse(call(api, "GET", "/programs/all"))
  if balance.at("balance").at("held_seconds").int() != 1000 * 4 * day { panic("wrong hours held") }
  if count_bookings(api, "/schedule", "held") != 1000 { panic("wrong schedule") }
  if count_bookings(api, "/programs/all/bookings", "observed") != 270 { panic("wrong statuses") }
}

fn main() {
  url = settings.url("URL") else panic("URL isn't set")
  var api = web.Client { site: web.site(url) }, server = start()
  reply = call(api, "POST", "/login", `{"name":"chair","password":"a long password"}`)
  login = json.parse(reply)
  api.auth = web.bearer_from_secret(login.at("token").text(), url)
  _ = call(api, "PUT", "/programs/all", largest_program(login.at("id").text()))

  check_shared_gaps(api)
  check_dithering(api)
  check_passing_clouds(api)

  // The fault ruins every observation, so it takes the whole day.
  var log = ""
  for readout in [0, 300] {
    night = json.parse(call(api, "PUT", "/nights/2027-01-06", largest_log(readout)))
    if night.at("totals").at("fault_seconds").int() != day { panic("wrong totals") }
    log = call(api, "GET", "/nights/2027-01-06/log")
    _ = call(api, "PUT", "/nights/2027-01-06", log)
  }

  book(api, first_day: 4, count: 270)
  nights = 3 * 365
  for number in 1..=nights {
    date = time.date(Moment.from_seconds(dusk + number * day))
    _ = call(api, "PUT", "/nights/{date}", ordinary_log(number))
  }

  book(api, first_day: 2000, count: 1000)
  check_balance(api, nights)
  check_bookings(api)
  _ = exec.stop(server, :kill, 0s)
  server = start()
  check_balance(api, nights)
  check_bookings(api)
  if call(api, "GET", "/nights/2027-01-06/log") != log { panic("the log is lost") }
  if exec.stop(server, :term, 10s) is not :exited(0) { panic("the server didn't stop cleanly") }
}
