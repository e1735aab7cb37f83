// Lists are read a page at a time. The proofs don't know which rows are on which page.
import json
import server/scenarios
import ../night_log { NightLog }
import ../samples { between, two_programs }
import ./api { put_program, sixth }
import ./observatory { with_observatory }

test "nights are listed in pages, latest first" with scenarios {
  with_observatory(site => {
    _ = site.olga.put(sixth, json.encode(two_programs()))
    _ = site.olga.put("/nights/2027-01-07", json.encode(NightLog {
      night: between(86_400, 90_000),
    }))

    first = site.olga.get("/nights?limit=1")
    expect first.int_at("nights.0.totals.idle_seconds") == 3600
    second = site.olga.get("/nights?limit=1&from={first.text_at("next")}")
    expect second.text_at("nights.0.date") == "2027-01-06" and not second.contains(`"next"`)
  })
}

test "an investigator's pages have each of their programs once, among those of others"
    with scenarios {
  with_observatory(site => {
    for code in ["moons", "rocks", "twins"] {
      _ = put_program(site.admin, code, samples.program([
        if code == "rocks" { site.bo.id } else { site.ann.id },
      ]))
    }

    first = site.ann.client.get("/programs?limit=2")
    expect first.text_at("programs.0.code") == "giants"
      and first.text_at("programs.1.code") == "moons"
    second = site.ann.client.get("/programs?limit=2&from={first.text_at("next")}")
    expect second.int_at("programs.size") == 1 and second.text_at("programs.0.code") == "twins"
    expect not second.contains(`"next"`)
  })
}
