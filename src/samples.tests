// Values that several files' tests share.
import ./program { Planet, Program, Requirements }

// Half an hour on each side, of which half has to be covered, and 80% of the crossing.
pub const requirements = Requirements {
  before_seconds: 1800,
  after_seconds: 1800,
  before_percent: 50,
  during_percent: 80,
  after_percent: 50,
}

// A complete crossing of its one planet takes 2 hours and 10 minutes, with the overhead.
pub fn program(investigators: List<Text> = []) -> Program {
  Program {
    title: "Warm giants",
    hours: 10,
    requirements,
    overhead_seconds: 600,
    planets: [Planet { name: "WASP-12 b", crossing_seconds: 3600 }],
    investigators,
  }
}
