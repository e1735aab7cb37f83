// These tests run the real server on a simulated network, disk and clock.
import json
import server/scenarios { Reply, TestClient, anonymous, as_user, kill, start }
import ./night_log { NightLog }
import ./program { Program }
import ./samples { between, two_programs }

fn with_server(scenario: fn()) {
  scenarios.run(main, settings: ["ADMIN_NAME=chair", "ADMIN_PASSWORD=chair password"], scenario)
}

data Person { id: Text, client: TestClient }

fn sign_up(name: Str) -> Person {
  reply = anonymous().post("/join", "name={name}&password={name}+password", :form)
  Person { id: reply.text_at("id"), client: as_user(name).with_login(reply) }
}

fn log_in(name: Str) -> TestClient {
  as_user(name)
    .with_login(anonymous().post("/login", "name={name}&password={name}+password", :form))
}

fn put_program(client: TestClient, code: Str, program: Program) -> Reply {
  client.put("/programs/{code}", json.encode(program))
}

// ## Programs

test "only an admin saves a program, and it survives a crash" with scenarios {
  with_server(() => {
    (admin, ann) = (log_in("chair"), sign_up("ann"))
    program = samples.program([ann.id])
    expect put_program(anonymous(), "giants", program).status() == 401
    expect put_program(ann.client, "giants", program).status() == 403
    expect put_program(admin, "giants", program).status() == 201

    kill()
    start([])
    expect put_program(admin, "giants", program).status() == 200
  })
}

test "a program that makes no sense is refused" with scenarios {
  with_server(() => {
    admin = log_in("chair")
    good = json.encode(samples.program())
    for (right, wrong) in [
      (`"hours":10.00`, `"hours":-1`),
      (`"hours":10.00`, `"hours":0.001`),
      (`"during_percent":80`, `"during_percent":101`),
      (`"before_seconds":1800`, `"before_seconds":0`),
      (`"planets":[`, `"planets":[{"name":"WASP-12 b","crossing_seconds":60},`),
      (`"investigators":[]`, `"investigators":["nobody"]`),
    ] {
      expect admin.put("/programs/giants", good.replace(right, wrong)).status() == 400
    }

    expect admin.put("/programs/Giants", good).status() == 404
  })
}

// ## Roles

test "an admin appoints and dismisses operators, and nobody else does" with scenarios {
  with_server(() => {
    (admin, olga) = (log_in("chair"), sign_up("olga"))
    path = "/members/{olga.id}/operator"
    expect olga.client.put(path, "").status() == 403
    expect admin.put(path, "").status() == 204
    expect admin.get("/members").int_at("members.1.role") == 1

    expect olga.client.get("/members").status() == 403
    expect olga.client.delete(path).status() == 403
    expect put_program(olga.client, "giants", samples.program()).status() == 403

    expect admin.delete(path).status() == 204
    expect admin.get("/members").int_at("members.1.role") == 0
    expect admin.put("/members/nobody/operator", "").status() == 404
  })
}

test "an admin can't be demoted" with scenarios {
  with_server(() => {
    admin = log_in("chair")
    path = "/members/{admin.get("/members").text_at("members.0.id")}/operator"
    expect admin.put(path, "").status() == 403 and admin.delete(path).status() == 403
  })
}

// ## Nights

// Ann works on "giants" and Bo on "dwarfs", and Olga is an operator.
data Observatory { admin: TestClient, olga: TestClient, ann: Person, bo: Person }

fn appoint(admin: TestClient, name: Str) -> TestClient {
  person = sign_up(name)
  expect admin.put("/members/{person.id}/operator", "").status() == 204
  person.client
}

fn with_observatory(scenario: fn(Observatory)) {
  with_server(() => {
    (admin, ann, bo) = (log_in("chair"), sign_up("ann"), sign_up("bo"))
    expect put_program(admin, "giants", samples.program([ann.id])).status() == 201
    expect put_program(admin, "dwarfs", samples.program([bo.id])).status() == 201
    scenario(Observatory { admin, olga: appoint(admin, "olga"), ann, bo })
  })
}

const sixth = "/nights/2027-01-06"

// The clouds ruin the observation of "giants".
fn cloudy_night() -> NightLog {
  NightLog { ..two_programs(), weather: [between(3000, 4000)] }
}

test "an operator uploads a night, and its charges survive a crash" with scenarios {
  with_observatory(site => {
    expect site.olga.get(sixth).status() == 404
    reply = site.olga.put(sixth, json.encode(cloudy_night()))
    expect reply.status() == 201
    expect reply.json_at("totals")
      == `{"program_seconds":7600,"weather_seconds":7601,"fault_seconds":0,"idle_seconds":20799}`
    expect reply.text_at("observations.0.verdict") == "ruined_by_weather"
    expect reply.int_at("observations.0.coverage.during.covered_seconds") == 2600
    expect reply.int_at("observations.0.refunded_seconds") == 6601
    expect reply.int_at("observations.1.calibration_seconds") == 300
    expect reply.int_at("observations.1.charged_seconds") == 7600

    kill()
    start([])
    expect site.olga.get(sixth).body == reply.body
  })
}

test "an investigator can't upload or read a night" with scenarios {
  with_observatory(site => {
    expect site.ann.client.put(sixth, json.encode(cloudy_night())).status() == 403
    expect site.ann.client.get(sixth).status() == 403
  })
}

test "a log is read back, corrected and withdrawn" with scenarios {
  with_observatory(site => {
    expect site.olga.put(sixth, json.encode(two_programs())).status() == 201
    var log = json.decode<NightLog>(site.olga.get("{sixth}/log").body)
    expect log == two_programs()

    log.weather = cloudy_night().weather
    expect site.olga.put(sixth, json.encode(log)).status() == 200
    expect site.olga.get(sixth).int_at("totals.program_seconds") == 7600

    // A correction that's refused leaves the night as it was.
    log.observations[0].moves.push(between(0, 1))
    expect site.olga.put(sixth, json.encode(log)).text_at("error") == "overlapping_entries"
    expect site.olga.get("{sixth}/log").body == json.encode(cloudy_night())

    expect site.olga.delete(sixth).status() == 204
    expect site.olga.delete(sixth).status() == 404
    expect site.olga.get(sixth).status() == 404 and site.olga.get("{sixth}/log").status() == 404
  })
}

test "nights are listed in pages, latest first" with scenarios {
  with_observatory(site => {
    _ = site.olga.put(sixth, json.encode(two_programs()))
    _ = site.olga.put("/nights/2027-01-07", json.encode(NightLog {
      night: between(86_400, 90_000),
    }))

    first = site.olga.get("/nights?limit=1")
    expect first.int_at("nights.0.totals.idle_seconds") == 3600
    second = site.olga.get("/nights?limit=1&from={first.text_at("next")}")
    expect second.text_at("nights.0.date") == "2027-01-06" and not second.contains(`"next"`)
  })
}
