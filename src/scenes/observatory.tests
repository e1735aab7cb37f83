// The server that every scene runs on, with its people and programs. It's the real server, on a
// simulated network, disk and clock.
import server/scenarios { TestClient, anonymous, as_user, kill, start }
import ../main
import ../program { Allocation, Planet, Program }
import ../samples
import ./api { put_program, try_password }

// ## The server

pub fn with_server(scenario: fn()) {
  scenarios.run(
    main.main,
    settings: ["ADMIN_NAME=chair", "ADMIN_PASSWORD=chair password"],
    scenario,
  )
}

// Each of `settings` is such as "ADMIN_NAME=deputy".
pub fn crash_and_restart(settings: List<Text> = []) {
  kill()
  start(settings)
}

// ## People

pub data Person { id: Text, client: TestClient }

pub fn sign_up(name: Str) -> Person {
  reply = anonymous().post("/join", "name={name}&password={name}+password", :form)
  Person { id: reply.text_at("id"), client: as_user(name).with_login(reply) }
}

pub fn log_in(name: Str) -> TestClient {
  as_user(name).with_login(try_password(name, "{name} password"))
}

pub fn appoint(admin: TestClient, name: Str) -> TestClient {
  person = sign_up(name)
  expect admin.put("/members/{person.id}/operator", "").status() == 204
  person.client
}

// ## Programs

// Ann works on "giants" and Bo on "dwarfs", and Olga is an operator.
pub data Observatory { admin: TestClient, olga: TestClient, ann: Person, bo: Person }

pub fn with_observatory(scenario: fn(Observatory)) {
  with_server(() => {
    (admin, ann, bo) = (log_in("chair"), sign_up("ann"), sign_up("bo"))
    expect put_program(admin, "giants", samples.program([ann.id])).status() == 201
    expect put_program(admin, "dwarfs", samples.program([bo.id])).status() == 201
    scenario(Observatory { admin, olga: appoint(admin, "olga"), ann, bo })
  })
}

pub const wasp = "WASP-12 b"
pub const gj = "GJ 1214 b"

// README.md's example, with other hours and investigators.
pub fn example_program(investigators: List<Text>, hours: Allocation = 10) -> Program {
  Program {
    ..samples.program(investigators),
    hours,
    planets: [
      Planet { name: wasp, crossing_seconds: 10_800 },
      Planet { name: gj, crossing_seconds: 3600 },
    ],
  }
}

pub fn with_example_programs(scenario: fn(Observatory)) {
  with_observatory(site => {
    expect put_program(site.admin, "giants", example_program([site.ann.id])).status() == 200
    expect put_program(site.admin, "dwarfs", example_program([site.bo.id])).status() == 200
    scenario(site)
  })
}
