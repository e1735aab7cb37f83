// Logs whose times are given by the clock, as a ticket's cases give them.
import time { Date }
import ../night_log { NightLog, Observation, Observations }
import ../program { Name }
import ../samples { later, night_span, on_night }
import ../span { Instant, Span }

// It's from 20:00 to 06:00.
pub fn whole_night(night: Date, observations: Observations = []) -> NightLog {
  NightLog { night: night_span(night, "20:00:00", "06:00:00"), observations }
}

// An observation of "giants", which is named after its planet.
pub fn watch(
  night: Date,
  planet: Name,
  crossing_start: Str,
  exposures: [(Str, Str)] = [],
) -> Observation {
  Observation {
    name: planet,
    program: "giants",
    planet,
    crossing_start: on_night(night, crossing_start),
    exposures: exposures.map(((from, until)) => night_span(night, from, until)),
  }
}

// Spans of `length` seconds that start `period` seconds apart.
pub fn series(first: Instant, count: Size, length: Int, period: Int) -> List<Span> {
  List.filled_by(count, i => Span {
    start: later(first, period * i),
    end: later(first, period * i + length),
  })
}
