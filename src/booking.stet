// A coming crossing that a program has booked the telescope for.
import json { Json }
import ./ledger { Judged }
import ./program { Name, Planet, Program, seconds_per_day }
import ./span { Instant, Span, UnixSecond }

// The overhead and the three phases are each a day at most.
pub const longest_window = 4 * seconds_per_day
pub type Window = Span where it.seconds() <= longest_window

// It has its own times, so changing the program doesn't move them. It has no status, which is
// worked out from the nights each time, and so can't be left behind by a correction.
pub data Booking { planet: Name, crossing: Span, window: Window }

pub type Status = held | observed | missed

// What an investigator asks for.
pub data Wanted is Json { planet: Text, crossing_start: Instant }

// Returns none if the window would reach outside the years that a time can have.
pub fn plan(program: Program, planet: Planet, crossing_start: Instant) -> Booking? {
  claim (result is not none) == fits_the_calendar(program, planet, crossing_start)
  claim if result is some(planned) { planned.is_for(program, planet, crossing_start) }

  needs = program.requirements
  start = try UnixSecond.of(crossing_start.unix - needs.before_seconds - program.overhead_seconds)
  crossing_end = try UnixSecond.of(crossing_start.unix + planet.crossing_seconds)
  end = try UnixSecond.of(crossing_end + needs.after_seconds)
  Booking {
    planet: planet.name,
    crossing: Span { start: crossing_start, end: Instant { unix: crossing_end } },
    window: Span { start: Instant { unix: start }, end: Instant { unix: end } },
  }
}

pub spec fn Booking.is_for(self, program: Program, planet: Planet, start: Instant) -> Bool {
  @planet == planet.name
    and @crossing.start == start
    and @crossing.seconds() == planet.crossing_seconds
    and start.unix - @window.start.unix
      == program.overhead_seconds + program.requirements.before_seconds
    and @window.end.unix - @crossing.end.unix == program.requirements.after_seconds
}

// Whether booking the same crossing today would take no second outside this window.
pub fn Booking.suits(self, program: Program) -> Bool {
  claim result == @has_room_for(program)

  planet = program.planet_named(@planet) else return false
  today = plan(program, planet, @crossing.start) else return false
  @window.contains(today.window)
}

// Its planet is one of the program's, and its window has the overhead and all three phases that the
// program gives that planet.
pub spec fn Booking.has_room_for(self, program: Program) -> Bool {
  needs = program.requirements
  program.planets.first_where(it => it.name == @planet) is some(planet)
    and @crossing.start.unix - @window.start.unix >= program.overhead_seconds + needs.before_seconds
    and @window.end.unix - @crossing.start.unix >= planet.crossing_seconds + needs.after_seconds
}

pub spec fn fits_the_calendar(program: Program, planet: Planet, start: Instant) -> Bool {
  needs = program.requirements
  start.unix - program.overhead_seconds - needs.before_seconds >= -62_167_219_200
    and start.unix + planet.crossing_seconds + needs.after_seconds <= 253_402_300_799
}

// `code` is the booking's program. Each crossing has the length that was saved with it.
pub fn Booking.is_observed_by(self, code: Str, judged: Judged) -> Bool {
  start = judged.crossing_start.unix
  judged.program == code
    and judged.planet == @planet
    and start < @crossing.end.unix
    and @crossing.start.unix < start + judged.terms.crossing_seconds
}
