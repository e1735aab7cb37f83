import ./night_log { Calibration }
import ./samples { between, observation }

fn short_night() -> NightLog {
  NightLog {
    night: between(0, 8),
    observations: [observation("a", "giants", 3, [between(2, 4), between(4, 6)], [between(1, 2)])],
    calibrations: [Calibration { time: between(7, 8), used_by: ["a"] }],
  }
}

test "each second has the work that was logged for it" {
  exposure = Second.exposure(0)
  expect lay_out(short_night())
    == [:idle, :move(0), exposure, exposure, exposure, exposure, :idle, :calibration(0)]
}

test "weather comes before a fault, and both before work" {
  log = NightLog {
    ..short_night(),
    weather: [between(7, 8), between(1, 2), between(0, 3)],
    faults: [between(2, 5), between(2, 4)],
  }

  expect lay_out(log)
    == [:weather, :weather, :weather, :fault, :fault, :exposure(0), :idle, :weather]
}

test "the telescope can't do two things at once, even under clouds" {
  var log = NightLog { ..short_night(), weather: [between(0, 8)] }
  match each(0..3) {
    0 => log.observations.push(observation("b", "dwarfs", 3, [between(5, 7)]))
    1 => log.observations.push(observation("b", "dwarfs", 3, moves: [between(0, 2)]))
    else => log.calibrations.push(Calibration { time: between(7, 8), used_by: [] })
  }

  expect lay_out(log) fails error.Error { status: 400, code: "overlapping_entries", .. }
}

test "every entry has to be within the night" {
  outside = each(between(-1, 1), between(8, 9), between(100_000, 100_001))
  var log = short_night()
  match each(0..3) {
    0 => log.weather.push(outside)
    1 => log.faults.push(outside)
    else => log.calibrations.push(Calibration { time: outside, used_by: [] })
  }

  expect lay_out(log) fails error.Error { status: 400, code: "outside_night", .. }
}
