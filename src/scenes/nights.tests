// Uploading, correcting and withdrawing a night.
import json
import tasks
import server/scenarios { wait }
import ../night_log { NightLog }
import ../samples { between, cloudy_night, two_programs }
import ./api { charged, sixth }
import ./observatory { crash_and_restart, with_observatory }

test "an operator uploads a night, and its charges survive a crash" with scenarios {
  with_observatory(site => {
    expect site.olga.get(sixth).status() == 404
    reply = site.olga.put(sixth, json.encode(cloudy_night()))
    expect reply.status() == 201
    expect reply.json_at("totals")
      == `{"program_seconds":7600,"weather_seconds":7601,"fault_seconds":0,"idle_seconds":20799}`
    expect reply.text_at("observations.0.verdict") == "ruined_by_weather"
    expect reply.int_at("observations.0.coverage.during.covered_seconds") == 2600
    expect reply.int_at("observations.0.refunded_seconds") == 6601
    expect reply.int_at("observations.1.calibration_seconds") == 300
    expect reply.int_at("observations.1.charged_seconds") == 7600

    crash_and_restart()
    expect site.olga.get(sixth).body == reply.body
  })
}

test "an investigator can't upload or read a night" with scenarios {
  with_observatory(site => {
    expect site.ann.client.put(sixth, json.encode(cloudy_night())).status() == 403
    expect site.ann.client.get(sixth).status() == 403
  })
}

test "a log is read back, corrected and withdrawn" with scenarios {
  with_observatory(site => {
    expect site.olga.put(sixth, json.encode(two_programs())).status() == 201
    var log = json.decode<NightLog>(site.olga.get("{sixth}/log").body)
    expect log == two_programs()

    log.weather = cloudy_night().weather
    expect site.olga.put(sixth, json.encode(log)).status() == 200
    expect site.olga.get(sixth).int_at("totals.program_seconds") == 7600

    // A correction that's refused leaves the night as it was.
    log.observations[0].moves.push(between(0, 1))
    expect site.olga.put(sixth, json.encode(log)).text_at("error") == "overlapping_entries"
    expect site.olga.get("{sixth}/log").body == json.encode(cloudy_night())

    expect site.olga.delete(sixth).status() == 204
    expect site.olga.delete(sixth).status() == 404
    expect site.olga.get(sixth).status() == 404 and site.olga.get("{sixth}/log").status() == 404
  })
}

// ## Races and failures

test "when two operators upload the same night under different dates, it's charged once"
    with scenarios {
  with_observatory(site => {
    (operators, body) = ([site.olga, site.admin], json.encode(two_programs()))
    statuses = simulate(only: [], () => tasks.map_index(2, i => {
      operators[i].put("/nights/2027-01-0{6 + i}", body).status()
    }))

    expect statuses.sorted() == [201, 409]
    expect charged(site.olga, "giants") == 7601
  })
}

test "when two corrections race, the charges are those of the log that's kept" with scenarios {
  with_observatory(site => {
    (operators, logs) = ([site.olga, site.admin], [two_programs(), cloudy_night()])
    statuses = simulate(only: [], () => tasks.map_index(2, i => {
      operators[i].put(sixth, json.encode(logs[i])).status()
    }))

    expect statuses.sorted() == [200, 201]
    is_cloudy = json.decode<NightLog>(site.olga.get("{sixth}/log").body) == cloudy_night()
    expect charged(site.olga, "giants") == if is_cloudy { 0 } else { 7601 }
    expect charged(site.olga, "dwarfs") == 7600
  })
}

test "whatever fails, an acknowledged night is kept whole, and a retry doesn't charge twice"
    with scenarios {
  set_time_limit(120s)
  with_observatory(site => {
    body = json.encode(two_programs())
    reply = simulate(() => site.olga.put(sixth, body))

    // An upload whose connection was lost runs to its end, and may still be waiting for the disk.
    if reply.end is not :status(_) { wait(30s) }
    is_saved = site.olga.get("{sixth}/log").status() == 200
    if reply.end is :status(201) { expect is_saved }
    expect charged(site.olga, "giants") == if is_saved { 7601 } else { 0 }

    expect site.olga.put(sixth, body).status() == if is_saved { 200 } else { 201 }
    expect charged(site.olga, "giants") == 7601 and charged(site.olga, "dwarfs") == 7600
  })
}
