// The requests that several files' scenes send, and how they read the replies.
import json
import server/scenarios { Reply, TestClient, anonymous }
import ../program { Program }
import ../span { Instant }

pub const sixth = "/nights/2027-01-06"
pub const giants_bookings = "/programs/giants/bookings"

// Such as "409 time_taken".
pub fn refusal(reply: Reply) -> Text { "{reply.status()} {reply.text_at("error")}" }

// Every row of a list, read `limit` at a time. `field` is where each page has its rows.
fn all_rows<T: Owned>(
  client: TestClient,
  path: Str,
  field: Str,
  limit: Int,
  read_row: fn(json.Node) -> T,
) -> List<T> {
  var rows = List<T>(), cursor = ""
  loop {
    page = json.parse(client.get("{path}?limit={limit}&from={cursor}").body)
    for row in page.at(field).items() { rows.push(read_row(row)) }
    cursor = page.at("next").opt_text() else return rows
  }
}

// ## Accounts

pub fn try_password(name: Str, password: Str) -> Reply {
  anonymous().post("/login", "name={name}&password={password.percent_encode()}", :form)
}

// ## Programs

pub fn put_program(client: TestClient, code: Str, program: Program) -> Reply {
  client.put("/programs/{code}", json.encode(program))
}

pub fn charged(client: TestClient, code: Str) -> Int {
  client.get("/programs/{code}").int_at("balance.charged_seconds")
}

// The seconds that remain, are held and are free.
pub fn hours_of(client: TestClient, code: Str) -> (Int, Int, Int) {
  told = client.get("/programs/{code}")
  (
    told.int_at("balance.remaining_seconds"),
    told.int_at("balance.held_seconds"),
    told.int_at("balance.free_seconds"),
  )
}

// How many crossings of each of its two planets the outlook of "giants" covers.
pub fn covered(client: TestClient) -> (Int, Int) {
  told = client.get("/programs/giants")
  (told.int_at("outlook.0.crossings_covered"), told.int_at("outlook.1.crossings_covered"))
}

// Each night's date and cost.
pub fn listed_charges(client: TestClient, code: Str) -> List<(Text, Int)> {
  all_rows(client, "/programs/{code}/charges", "nights", limit: 1, night => {
    var cost = 0
    for it in night.at("observations").items() { cost += it.at("charged_seconds").int() }
    (night.at("date").text(), cost)
  })
}

// ## Nights

// An observation's verdict, its coverage before, during and after the crossing, and its cost.
pub fn outcome(night: Reply, index: Int = 0) -> Text {
  path = "observations.{index}"
  phases = ["before", "during", "after"].map(
    phase => "{night.int_at("{path}.coverage.{phase}.covered_seconds")}"
  )
  "{night.text_at("{path}.verdict")} {phases.join(" ")} costs {night.int_at("{path}.charged_seconds")}"
}

// The first observation's seconds of exposure and of moves.
pub fn work_of(night: Reply) -> (Int, Int) {
  (night.int_at("observations.0.exposure_seconds"), night.int_at("observations.0.move_seconds"))
}

pub fn idle(night: Reply) -> Int { night.int_at("totals.idle_seconds") }

// ## Bookings

pub fn book(client: TestClient, code: Str, planet: Str, crossing_start: Instant) -> Reply {
  book_as_written(client, code, planet, "{crossing_start}")
}

// `crossing_start` is sent as it's given, so it may be in any zone, or not be a time at all.
pub fn book_as_written(client: TestClient, code: Str, planet: Str, crossing_start: Str) -> Reply {
  body = json.object().put("planet", planet).put("crossing_start", crossing_start).finish()
  client.post("/programs/{code}/bookings", body)
}

pub fn cancel(client: TestClient, code: Str, booking: Reply) -> Reply {
  client.delete("/programs/{code}/bookings/{booking.text_at("id")}")
}

// A line for each booking in a list, such as "giants 2027-03-01T21:30:00Z held".
pub fn listed_bookings(client: TestClient, path: Str) -> List<Text> {
  all_rows(client, path, "bookings", limit: 2, it => {
    time = it.at("crossing_start").text()
    funding = if it.at("funded").bool() { "" } else { " unfunded" }
    age = if it.at("outdated").bool() { " outdated" } else { "" }
    "{it.at("program").text()} {time} {it.at("status").text()}{funding}{age}"
  })
}
