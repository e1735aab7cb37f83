import ./night_log { Calibration }
import ./samples { between, observation }
import ./sketch { drawn }

fn short_night() -> NightLog {
  NightLog {
    night: between(0, 8),
    observations: [observation("a", "giants", 3, [between(2, 4), between(4, 6)], [between(1, 2)])],
    calibrations: [Calibration { time: between(7, 8), used_by: ["a"] }],
  }
}

test "each second has the work that was logged for it" {
  exposure = Second.exposure(0)
  expect lay_out(short_night())
    == [:idle, :move(0), exposure, exposure, exposure, exposure, :idle, :calibration(0)]
}

test "weather comes before a fault, and both before work" {
  log = NightLog {
    ..short_night(),
    weather: [between(7, 8), between(1, 2), between(0, 3)],
    faults: [between(2, 5), between(2, 4)],
  }

  expect lay_out(log)
    == [:weather, :weather, :weather, :fault, :fault, :exposure(0), :idle, :weather]
}

test "the telescope can't do two things at once, even under clouds" {
  var log = NightLog { ..short_night(), weather: [between(0, 8)] }
  match each(0..3) {
    0 => log.observations.push(observation("b", "dwarfs", 3, [between(5, 7)]))
    1 => log.observations.push(observation("b", "dwarfs", 3, moves: [between(0, 2)]))
    else => log.calibrations.push(Calibration { time: between(7, 8), used_by: [] })
  }

  expect lay_out(log) fails error.Error { status: 400, code: "overlapping_entries", .. }
}

test "every entry has to be within the night" {
  outside = each(between(-1, 1), between(8, 9), between(100_000, 100_001))
  var log = short_night()
  match each(0..3) {
    0 => log.weather.push(outside)
    1 => log.faults.push(outside)
    else => log.calibrations.push(Calibration { time: outside, used_by: [] })
  }

  expect lay_out(log) fails error.Error { status: 400, code: "outside_night", .. }
}

// ## Readout

// The log's layout, in the letters of sketch.tests.
fn letters_of(log: NightLog) -> Text {
  lay_out(log)
    .map(second => match second {
      :exposure(index) => log.observations[index].name[..]
      :move(index) => if index == 0 { "m" } else { "n" }
      :calibration(_) => "c"
      :weather => "w"
      :fault => "f"
      :idle => "."
    })
    .join("")
}

test "all of a gap up to the readout counts, and none of a longer one, in any order" {
  var log = drawn(".aa.a..a...a.", a: 2)
  if each(true, false) { log.observations[0].exposures.swap(0, 3) }
  expect letters_of(log) == ".aaaaaaa...a."
}

test "a readout is only between an observation's own exposures" {
  expect letters_of(drawn(".a.b.", a: 300, b: 300)) == ".a.b."
  expect letters_of(drawn("a.a.b.b", a: 300)) == "aaa.b.b"
  expect letters_of(drawn("m.a.m", a: 300)) == "m.a.m"
}

test "its own move in a gap counts and a calibration doesn't, and neither makes the gap shorter" {
  expect letters_of(drawn("a.m.c.a", a: 5)) == "aaaacaa"
  expect letters_of(drawn("a.m.c.a", a: 4)) == "a.m.c.a"
}

test "none of a gap counts if another observation exposed in it, however they're listed" {
  (logged, wanted) =
    each(("a.b.a.b", "a.b.a.b"), ("a.b.b.a", "a.bbb.a"), ("a.b.a....b", "a.b.a....b"))
  var log = drawn(logged, a: 5, b: 5)
  if each(true, false) { log.observations.reverse() }
  expect letters_of(log) == wanted
}

test "nor if it only moved, or was under clouds, or is of the same program" {
  var log = drawn(each("a.n.a.a", "a.b.a.a"), a: 5)
  log.observations[1].program = each("giants", "dwarfs")
  log.weather.push(between(2, 3))
  expect letters_of(log) == "a.w.aaa"
  expect letters_of(drawn("an.a.na.an", a: 5)) == "an.a.naaan"
  expect letters_of(drawn("a.m.c.b.a", a: 7)) == "a.m.c.b.a"
}

test "weather and faults take their seconds of a readout, and a cloudy exposure still has one" {
  gap = drawn(each("a....a", "ammmma"), a: 4)
  log = NightLog { ..gap, weather: [between(0, 2)], faults: [between(4, 6)] }
  expect letters_of(log) == "wwaaff"
}
