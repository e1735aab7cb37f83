// Measuring how much of each phase an observation covered.
import json { Json }
import ./program { Length, Percent, Requirements }
import ./timeline { Second }
import ./verdict { Coverage, Phases }

// What an observation is judged by.
pub data Terms is Json { crossing_seconds: Length, requirements: Requirements }

// `crossing_start` is in seconds from the start of the night, and `observation` is a position in
// the log.
pub fn measure(night: [Second], observation: Size, crossing_start: Int, terms: Terms) -> Phases {
  Requirements { before_seconds, after_seconds, before_percent, during_percent, after_percent } =
    terms.requirements
  before_start = crossing_start - before_seconds
  after_start = crossing_start + terms.crossing_seconds
  Phases {
    before: measure_phase(night, observation, before_start, before_seconds, before_percent),
    during: measure_phase(
      night, observation, crossing_start, terms.crossing_seconds, during_percent,
    ),
    after: measure_phase(night, observation, after_start, after_seconds, after_percent),
  }
}

fn measure_phase(
  night: [Second],
  observation: Size,
  start: Int,
  length: Length,
  percent: Percent,
) -> Coverage {
  // A phase may reach into daylight, which is neither covered nor lost.
  in_the_night = night[start.clamp(0, night.size)..(start + length).clamp(0, night.size)]
  Coverage {
    phase_seconds: length,
    needed_seconds: verdict.needed_seconds(length, percent),
    covered_seconds: in_the_night.count(second => second == :exposure(observation)),
    weather_seconds: in_the_night.count(second => second is :weather),
    fault_seconds: in_the_night.count(second => second is :fault),
  }
}
