// Nights whose cameras pause between exposures.
import json
import time { Date }
import server/scenarios
import ../night_log { NightLog, Observation }
import ../samples { between, january, night_span, on_night }
import ./api { charged, hours_of, idle, outcome, sixth, work_of }
import ./logs { series, watch, whole_night }
import ./observatory { crash_and_restart, gj, wasp, with_example_programs }

// A whole crossing of WASP-12 b.
fn short_exposures(night: Date) -> NightLog {
  exposures = series(on_night(night, "21:00:00"), count: 360, length: 30, period: 40)
  whole_night(night, [Observation { ..watch(night, wasp, "21:30:00"), exposures }])
}

// `number` is written as it's given, so it needn't be a readout.
fn with_readout(log: NightLog, number: Str) -> Text {
  json.encode(log).replace(`"readout_seconds":0`, "\"readout_seconds\":{number}")
}

// ## Which gaps count

test "a night is judged by the readout of its latest correction" with scenarios {
  with_example_programs(site => {
    (olga, fifth) = (site.olga, "/nights/2027-01-05")
    var log = short_exposures(january(5))

    // 1. With no readout, the pauses are idle.
    plain = json.encode(log).replace(`,"readout_seconds":0`, "")
    expect not plain.contains("readout")
    first = olga.put(fifth, plain)
    expect outcome(first) == "incomplete 1350 8100 1350 costs 10800" and idle(first) == 25_200
    expect olga.get("{fifth}/log").int_at("observations.0.readout_seconds") == 0

    // 2. They still are if it's a second too short.
    short = olga.put(fifth, with_readout(log, "9"))
    expect outcome(short) == outcome(first) and idle(short) == 25_200

    // 3. They count once it's long enough, in whatever order the exposures come.
    log.observations[0].exposures.reverse()
    useful = olga.put(fifth, with_readout(log, "10"))
    expect outcome(useful) == "useful 1800 10800 1790 costs 14390" and idle(useful) == 21_610
    expect useful.int_at("observations.0.exposure_seconds") == 14_390
    for _ in 0..2 {
      expect olga.get(fifth).body == useful.body and hours_of(olga, "giants").0 == 21_610
      expect olga.get("{fifth}/log").body == with_readout(log, "10")
      crash_and_restart()
    }

    for path in [fifth, "/nights", "/programs", "/programs/giants", "/programs/giants/charges"] {
      expect not olga.get(path).contains("readout")
    }

    // 4. It's a whole number from 0 to 300.
    for number in ["301", "-1", "2.5", "18446744073709551626"] {
      expect olga.put(fifth, with_readout(log, number)).status() == 400
      expect olga.get("{fifth}/log").body == with_readout(log, "10")
      expect olga.get(fifth).body == useful.body
    }

    longest = olga.put(fifth, with_readout(log, "300"))
    expect longest.status() == 200 and outcome(longest) == outcome(useful)
  })
}

test "a readout covers the phases that it falls in, and is refunded with its observation"
    with scenarios {
  with_example_programs(site => {
    watched = watch(january(6), gj, "22:00:00", [
      ("21:30:00", "21:59:30"),
      ("22:00:30", "22:30:00"),
      ("22:31:01", "23:30:00"),
    ])

    var log = whole_night(january(6), [Observation { ..watched, readout_seconds: 60 }])
    clear = site.olga.put(sixth, json.encode(log))
    expect outcome(clear) == "useful 1800 3539 1800 costs 7139" and idle(clear) == 28_861

    log.weather.push(night_span(january(6), "22:35:00", "22:55:00"))
    cloudy = site.olga.put(sixth, json.encode(log))
    expect outcome(cloudy) == "ruined_by_weather 1800 2339 1800 costs 0"
    expect cloudy.int_at("observations.0.refunded_seconds") == 5939
    expect cloudy.int_at("totals.weather_seconds") == 7139 and idle(cloudy) == 28_861
  })
}

test "each observation has its own readout, between its own exposures" with scenarios {
  with_example_programs(site => {
    first = Observation {
      ..watch(january(7), gj, "21:00:00", [("20:30:00", "21:30:00"), ("21:30:20", "22:30:00")]),
      moves: [night_span(january(7), "20:25:00", "20:29:50")],
      readout_seconds: 30,
    }

    second = Observation {
      ..watch(january(7), wasp, "23:00:00", [("22:30:20", "00:00:00"), ("00:00:20", "02:30:00")]),
      readout_seconds: 10,
    }

    night =
      site.olga.put("/nights/2027-01-07", json.encode(whole_night(january(7), [first, second])))
    expect outcome(night, 0) == "useful 1800 3600 1800 costs 7490"
    expect night.int_at("observations.0.exposure_seconds") == 7200
    expect outcome(night, 1) == "useful 1780 10780 1800 costs 14360" and idle(night) == 14_150
  })
}

test "a crossing is useful though the telescope was nudged during each readout" with scenarios {
  with_example_programs(site => {
    seventh = "/nights/2027-01-07"
    var log = short_exposures(january(7))
    log.observations[0].moves = [night_span(january(7), "20:55:00", "21:00:00")]
    log.observations[0].moves += series(
      on_night(january(7), "21:00:30"),
      count: 359,
      length: 10,
      period: 40,
    )

    useful = site.olga.put(seventh, with_readout(log, "10"))
    expect outcome(useful) == "useful 1800 10800 1790 costs 14690"
    expect work_of(useful) == (14_390, 300)
    expect site.olga.get("{seventh}/log").body == with_readout(log, "10")

    short = site.olga.put(seventh, with_readout(log, "9"))
    expect outcome(short) == "incomplete 1350 8100 1350 costs 14690"
    expect work_of(short) == (10_800, 3890)
  })
}

test "a program doesn't pay for a gap in which the telescope was on another's star" with scenarios {
  with_example_programs(site => {
    giants = Observation {
      ..watch(january(6), gj, "22:00:00"),
      exposures: [between(0, 60), between(360, 420)],
      moves: [between(340, 360)],
      readout_seconds: 300,
    }

    dwarfs = Observation {
      ..watch(january(6), wasp, "22:00:00"),
      program: "dwarfs",
      exposures: [between(80, 110), between(310, 340)],
      moves: [between(60, 80)],
    }

    var log = whole_night(january(6), [giants, dwarfs])
    night = site.olga.put(sixth, json.encode(log))
    expect outcome(night, 0) == "incomplete 0 120 0 costs 140" and work_of(night) == (120, 20)
    expect outcome(night, 1) == "incomplete 0 60 0 costs 80" and idle(night) == 35_780

    log.observations[1].readout_seconds = 300
    expect site.olga.put(sixth, json.encode(log)).status() == 200
    expect charged(site.olga, "giants") == 140 and charged(site.olga, "dwarfs") == 280
  })
}

// ## Blaming weather and faults for lost readouts

test "an observation is refunded if passing clouds or faults cost it its readouts" with scenarios {
  with_example_programs(site => {
    fifth = "/nights/2027-01-05"
    clouds = series(on_night(january(5), "22:01:30"), count: 7, length: 30, period: 270)
    planned = series(on_night(january(5), "21:30:00"), count: 80, length: 30, period: 90)
    exposures = planned.filter(it => not clouds.has(it))
    watched = Observation { ..watch(january(5), gj, "22:00:00"), exposures, readout_seconds: 60 }
    log = whole_night(january(5), [watched])

    cloudy = site.olga.put(fifth, json.encode(NightLog { ..log, weather: clouds }))
    expect outcome(cloudy) == "ruined_by_weather 1800 2550 1740 costs 0"
    expect cloudy.json_at("observations.0.coverage.during")
      == `{"phase_seconds":3600,"needed_seconds":2880,"covered_seconds":2550,"weather_seconds":210,"fault_seconds":0}`
    expect cloudy.int_at("observations.0.refunded_seconds") == 6090
    expect cloudy.int_at("totals.weather_seconds") == 6300 and idle(cloudy) == 29_700

    faulty = site.olga.put(fifth, json.encode(NightLog { ..log, faults: clouds }))
    expect outcome(faulty) == "ruined_by_fault 1800 2550 1740 costs 0"
    expect faulty.int_at("totals.fault_seconds") == 6300 and idle(faulty) == 29_700
  })
}

test "a cloud is blamed for a readout's idle seconds on each side, and no more" with scenarios {
  with_example_programs(site => {
    watched =
      watch(january(6), gj, "22:00:00", [("21:30:00", "22:10:00"), ("22:25:00", "23:30:00")])
    var log = whole_night(january(6), [Observation { ..watched, readout_seconds: 60 }])
    log.weather = [night_span(january(6), "22:15:00", "22:16:00")]
    ruined = site.olga.put(sixth, json.encode(log))
    expect outcome(ruined) == "ruined_by_weather 1800 2700 1800 costs 0"
    expect ruined.int_at("totals.weather_seconds") == 6360

    for (from, until) in [("22:15:00", "22:15:59"), ("22:10:00", "22:11:00")] {
      log.weather = [night_span(january(6), from, until)]
      expect outcome(site.olga.put(sixth, json.encode(log)))
        == "incomplete 1800 2700 1800 costs 6300"
    }
  })
}
