// README.md's examples, as they're written there. The other scenes encode what they send, so they
// wouldn't notice if a field were renamed.
import json
import server/scenarios
import ../night_log { NightLog }
import ../program { Program }
import ./api { charged, covered, hours_of, sixth }
import ./observatory { log_in, with_server }

const readme_program = """
  \{
    "title": "Warm giants", "hours": 10, "overhead_seconds": 600, "investigators": [],
    "requirements": \{"before_seconds": 1800, "after_seconds": 1800,
                     "before_percent": 50, "during_percent": 80, "after_percent": 50},
    "planets": [\{"name": "WASP-12 b", "crossing_seconds": 10800},
                \{"name": "GJ 1214 b", "crossing_seconds": 3600}]}
  """

const readme_log = """
  \{
    "night": \{"start": "2027-01-05T20:00:00Z", "end": "2027-01-06T06:00:00Z"},
    "observations": [
      \{"name": "first", "program": "giants", "planet": "WASP-12 b",
       "crossing_start": "2027-01-05T21:30:00Z",
       "moves": [\{"start": "2027-01-05T20:55:00Z", "end": "2027-01-05T21:00:00Z"}],
       "exposures": [\{"start": "2027-01-05T21:00:00Z", "end": "2027-01-06T01:00:00Z"}]},
      \{"name": "second", "program": "giants", "planet": "GJ 1214 b",
       "crossing_start": "2027-01-06T04:00:00Z",
       "exposures": [\{"start": "2027-01-06T03:30:00Z", "end": "2027-01-06T05:30:00Z"}]}],
    "calibrations": [\{"time": \{"start": "2027-01-05T20:00:00Z", "end": "2027-01-05T20:10:00Z"},
                      "used_by": ["first", "second"]}],
    "weather": [\{"start": "2027-01-06T04:15:00Z", "end": "2027-01-06T04:45:00Z"}],
    "faults": []}
  """

const readme_readout = """
  \{
    "night": \{"start": "2027-01-06T20:00:00Z", "end": "2027-01-07T06:00:00Z"},
    "observations": [
      \{"name": "only", "program": "giants", "planet": "GJ 1214 b",
       "crossing_start": "2027-01-06T22:00:00Z", "readout_seconds": 60,
       "exposures": [\{"start": "2027-01-06T21:30:00Z", "end": "2027-01-06T21:59:30Z"},
                     \{"start": "2027-01-06T22:00:30Z", "end": "2027-01-06T22:30:00Z"},
                     \{"start": "2027-01-06T22:31:01Z", "end": "2027-01-06T23:30:00Z"}]}]}
  """

test "README.md's examples go as it says, in order" with scenarios {
  with_server(() => {
    admin = log_in("chair")
    expect admin.put("/programs/giants", readme_program).status() == 201
    night = admin.put("/nights/2027-01-05", readme_log)
    expect night.text_at("observations.0.verdict") == "useful"
    expect night.text_at("observations.1.verdict") == "ruined_by_weather"

    told = admin.get("/programs/giants")
    expect told.int_at("balance.charged_seconds") == 15_300
    expect told.int_at("balance.refunded_seconds") == 5400
    expect told.json_at("balance.remaining_hours") == "5.75" and covered(admin) == (1, 2)

    wanted = `{"planet": "WASP-12 b", "crossing_start": "2027-03-01T21:30:00Z"}`
    expect admin.post("/programs/giants/bookings", wanted).status() == 201
    expect hours_of(admin, "giants") == (20_700, 15_000, 5700)
    for at in 0..2 {
      expect admin.get("/programs/giants").json_at("outlook.{at}.covers_another_crossing")
        == "false"
    }

    expect admin.put(sixth, readme_readout).int_at("observations.0.exposure_seconds") == 7139
    expect charged(admin, "giants") == 15_300 + 7139
  })
}

test "README.md's program and log read back" {
  (program, log) = (json.decode<Program>(readme_program), json.decode<NightLog>(readme_log))
  expect json.decode<Program>(json.encode(program)) == program
  expect json.decode<NightLog>(json.encode(log)) == log
}
