// Saving a program, and what its investigators are told of its hours.
import json
import server/scenarios { anonymous }
import ../program { Program }
import ../samples { cloudy_night, january, moved_to, two_programs }
import ./api { charged, put_program, sixth }
import ./observatory { crash_and_restart, log_in, sign_up, with_observatory, with_server }

// ## Saving a program

test "only an admin saves a program, and it survives a crash" with scenarios {
  with_server(() => {
    (admin, ann) = (log_in("chair"), sign_up("ann"))
    program = samples.program([ann.id])
    expect put_program(anonymous(), "giants", program).status() == 401
    expect put_program(ann.client, "giants", program).status() == 403
    expect put_program(admin, "giants", program).status() == 201

    crash_and_restart()
    expect put_program(admin, "giants", program).status() == 200
  })
}

test "a program that makes no sense is refused" with scenarios {
  with_server(() => {
    admin = log_in("chair")
    good = json.encode(samples.program())
    for (right, wrong) in [
      (`"hours":10.00`, `"hours":-1`),
      (`"hours":10.00`, `"hours":0.001`),
      (`"during_percent":80`, `"during_percent":101`),
      (`"before_seconds":1800`, `"before_seconds":0`),
      (`"planets":[`, `"planets":[{"name":"WASP-12 b","crossing_seconds":60},`),
      (`"investigators":[]`, `"investigators":["nobody"]`),
    ] {
      expect admin.put("/programs/giants", good.replace(right, wrong)).status() == 400
    }

    expect admin.put("/programs/Giants", good).status() == 404
  })
}

// ## Balances

test "a program's charges add up over its nights, and follow corrections" with scenarios {
  with_observatory(site => {
    (ann, bo) = (site.ann.client, site.bo.client)
    for _ in 0..2 { _ = site.olga.put(sixth, json.encode(two_programs())) }
    expect charged(ann, "giants") == 7601 and charged(bo, "dwarfs") == 7600

    _ = site.olga.put("/nights/2027-01-07", json.encode(moved_to(january(7), two_programs())))
    expect charged(ann, "giants") == 2 * 7601

    _ = site.olga.put(sixth, json.encode(cloudy_night()))
    expect charged(ann, "giants") == 7601 and charged(bo, "dwarfs") == 2 * 7600
    expect ann.get("/programs").int_at("programs.0.balance.refunded_seconds") == 6601
    nights = ann.get("/programs/giants/charges")
    expect nights.text_at("nights.0.date") == "2027-01-07"
    expect nights.text_at("nights.1.observations.0.verdict") == "ruined_by_weather"

    // Both of the night's observations turn out to be Bo's.
    var log = two_programs()
    log.observations[0].program = "dwarfs"
    _ = site.olga.put(sixth, json.encode(log))
    expect charged(ann, "giants") == 7601 and charged(bo, "dwarfs") == 7600 + 15_201
    expect ann.get("/programs/giants/charges").int_at("nights.size") == 1

    _ = site.olga.delete(sixth)
    expect charged(bo, "dwarfs") == 7600
  })
}

test "an investigator is told whether their hours cover another crossing" with scenarios {
  with_observatory(site => {
    _ = put_program(site.admin, "giants", Program { ..samples.program([site.ann.id]), hours: 4 })
    _ = site.olga.put(sixth, json.encode(two_programs()))
    short = site.ann.client.get("/programs/giants")
    expect short.json_at("balance.remaining_hours") == "1.88"
    expect short.json_at("outlook.0.covers_another_crossing") == "false"

    _ = site.olga.put(sixth, json.encode(cloudy_night()))
    expect site.ann.client.get("/programs/giants").json_at("outlook")
      == `[{"planet":"WASP-12 b","needed_seconds":7800,"covers_another_crossing":true,"crossings_covered":1}]`
  })
}

test "a program with no hours left is still charged" with scenarios {
  with_observatory(site => {
    _ = put_program(site.admin, "giants", Program { ..samples.program(), hours: 0 })
    expect site.olga.put(sixth, json.encode(two_programs())).status() == 201
    expect site.olga.get("/programs/giants").int_at("balance.remaining_seconds") == -7601
  })
}

test "an investigator sees only their own programs, while they're on them" with scenarios {
  with_observatory(site => {
    ann = site.ann.client
    _ = site.olga.put(sixth, json.encode(two_programs()))
    expect site.olga.get("/programs").int_at("programs.size") == 2
    for path in ["/programs", "/programs/giants", "/programs/giants/charges"] {
      expect ann.get(path).contains("giants") and not ann.get(path).contains("dwarfs")
    }

    expect ann.get("/programs/dwarfs").status() == 404
    expect ann.get("/programs/dwarfs/charges").status() == 404

    _ = put_program(site.admin, "giants", samples.program())
    expect ann.get("/programs/giants").status() == 404
    expect ann.get("/programs").int_at("programs.size") == 0
  })
}
