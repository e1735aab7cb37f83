// Values that several files' tests share.
import time { Date }
import ./booking { Booking }
import ./night_log { Calibration, NightLog, Observation }
import ./program { Code, Name, Planet, Program, Requirements }
import ./span { Instant, Span }

// Half an hour on each side, of which half has to be covered, and 80% of the crossing.
pub const requirements = Requirements {
  before_seconds: 1800,
  after_seconds: 1800,
  before_percent: 50,
  during_percent: 80,
  after_percent: 50,
}

// A complete crossing of its one planet takes 2 hours and 10 minutes, with the overhead.
pub fn program(investigators: List<Text> = []) -> Program {
  Program {
    title: "Warm giants",
    hours: 10,
    requirements,
    overhead_seconds: 600,
    planets: [Planet { name: "WASP-12 b", crossing_seconds: 3600 }],
    investigators,
  }
}

const dusk = 1_799_272_800  // 2027-01-06T22:00:00Z

// A date in January 2027, where the 6th is that of `dusk`.
pub fn january(day: Int) -> Date { Date.of(2027, 1, day) else panic("January has that day") }

// Tests give times in seconds after dusk.
pub fn at(second: Int) -> Instant { Instant { unix: dusk + second } }
pub fn between(start: Int, end: Int) -> Span { Span { start: at(start), end: at(end) } }

pub fn observation(
  name: Name,
  code: Code,
  crossing_start: Int,
  exposures: List<Span> = [],
  moves: List<Span> = [],
) -> Observation {
  Observation {
    name,
    program: code,
    planet: "WASP-12 b",
    crossing_start: at(crossing_start),
    exposures,
    moves,
  }
}

// Ten hours, in which two programs each move for 100 seconds and then watch for two hours. They
// share a calibration of 601 seconds.
pub fn two_programs() -> NightLog {
  NightLog {
    night: between(0, 36_000),
    observations: [
      observation("a", "giants", 2800, [between(1000, 8200)], [between(900, 1000)]),
      observation("b", "dwarfs", 11_800, [between(10_000, 17_200)], [between(9900, 10_000)]),
    ],
    calibrations: [Calibration { time: between(0, 601), used_by: ["a", "b"] }],
  }
}

// Its crossing is all of its window.
pub fn booking(start: Int, end: Int) -> Booking {
  Booking { planet: "WASP-12 b", crossing: between(start, end), window: between(start, end) }
}
