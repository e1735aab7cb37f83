// Values that several files' tests share.
import time { Date }
import ./booking { Booking }
import ./night_log { Calibration, NightLog, Observation }
import ./program { Code, Name, Planet, Program, Requirements, seconds_per_day }
import ./span { Instant, Span }

// ## Times
// A test gives a time by the clock on some night, or else in seconds after `dusk`. All are UTC.

pub fn january(day: Int) -> Date { Date.of(2027, 1, day) else panic("January has that day") }
pub fn march(day: Int) -> Date { Date.of(2027, 3, day) else panic("March has that day") }

// `clock` is such as "21:30:00". The morning's are on the day after the night's date.
pub fn on_night(night: Date, clock: Str) -> Instant {
  that_day = Instant.read("{night}T{clock}Z") else panic("it's a time")
  if clock < "12" { later(that_day, seconds_per_day) } else { that_day }
}

pub fn night_span(night: Date, from: Str, until: Str) -> Span {
  Span { start: on_night(night, from), end: on_night(night, until) }
}

const dusk = on_night(january(6), "22:00:00")

pub fn at(second: Int) -> Instant { later(dusk, second) }
pub fn between(start: Int, end: Int) -> Span { Span { start: at(start), end: at(end) } }

pub fn later(instant: Instant, seconds: Int) -> Instant { Instant { unix: instant.unix + seconds } }

fn Span.later(self, seconds: Int) -> Span {
  Span { start: later(@start, seconds), end: later(@end, seconds) }
}

// ## Programs

// Half an hour on each side, of which half has to be covered, and 80% of the crossing.
pub const requirements = Requirements {
  before_seconds: 1800,
  after_seconds: 1800,
  before_percent: 50,
  during_percent: 80,
  after_percent: 50,
}

// A complete crossing of its one planet takes 2 hours and 10 minutes, with the overhead.
pub fn program(investigators: List<Text> = []) -> Program {
  Program {
    title: "Warm giants",
    hours: 10,
    requirements,
    overhead_seconds: 600,
    planets: [Planet { name: "WASP-12 b", crossing_seconds: 3600 }],
    investigators,
  }
}

// ## Logs

pub fn observation(
  name: Name,
  code: Code,
  crossing_start: Int,
  exposures: List<Span> = [],
  moves: List<Span> = [],
) -> Observation {
  Observation {
    name,
    program: code,
    planet: "WASP-12 b",
    crossing_start: at(crossing_start),
    exposures,
    moves,
  }
}

// Ten hours, in which two programs each move for 100 seconds and then watch for two hours. They
// share a calibration of 601 seconds.
pub fn two_programs() -> NightLog {
  NightLog {
    night: between(0, 36_000),
    observations: [
      observation("a", "giants", 2800, [between(1000, 8200)], [between(900, 1000)]),
      observation("b", "dwarfs", 11_800, [between(10_000, 17_200)], [between(9900, 10_000)]),
    ],
    calibrations: [Calibration { time: between(0, 601), used_by: ["a", "b"] }],
  }
}

// The clouds ruin the observation of "giants".
pub fn cloudy_night() -> NightLog {
  NightLog { ..two_programs(), weather: [between(3000, 4000)] }
}

// Takes a log whose times are counted from `dusk`, and gives it the same hours on another night.
pub fn moved_to(night: Date, log: NightLog) -> NightLog {
  seconds = on_night(night, "22:00:00").unix - dusk.unix
  NightLog {
    night: log.night.later(seconds),
    observations: log.observations.map(logged => Observation {
      ..logged,
      crossing_start: later(logged.crossing_start, seconds),
      exposures: logged.exposures.map(it => it.later(seconds)),
      moves: logged.moves.map(it => it.later(seconds)),
    }),
    calibrations: log.calibrations.map(it => Calibration { ..it, time: it.time.later(seconds) }),
    weather: log.weather.map(it => it.later(seconds)),
    faults: log.faults.map(it => it.later(seconds)),
  }
}

// ## Bookings

// Its crossing is all of its window.
pub fn booking(start: Int, end: Int) -> Booking {
  Booking { planet: "WASP-12 b", crossing: between(start, end), window: between(start, end) }
}
