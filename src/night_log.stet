// What an operator uploads about one night. Its lists may be in any order.
import json { Json }
import ./program { Code, Name, are_distinct, seconds_per_day }
import ./span { Instant, Span }

pub type NightSpan = Span where it.seconds() <= seconds_per_day, "must be 24 hours or less"

// The longest pause between two of an observation's exposures that counts as exposure too.
pub type Readout = Int where 0 <= it <= 300

// One program's attempt at one crossing. `name` is how the night's calibrations refer to it.
pub data Observation is Json {
  name: Name,
  program: Code,
  planet: Name,
  crossing_start: Instant,
  exposures: List<Span> = [],
  moves: List<Span> = [],
  readout_seconds: Readout = 0,
}

pub type Observations = List<Observation>
  where it.size <= 100 and are_distinct(it.map(observation => observation.name)),
    "must be up to 100 observations with different names"

pub type Users = List<Name> where it.size <= 100, "must be up to 100 observations' names"
pub data Calibration is Json { time: Span, used_by: Users }
pub type Calibrations = List<Calibration> where it.size <= 1000, "must be up to 1000 calibrations"

pub data NightLog is Json {
  night: NightSpan,
  observations: Observations = [],
  calibrations: Calibrations = [],
  weather: List<Span> = [],
  faults: List<Span> = [],
}
