// What a program has left, and whether that covers another crossing.
import json { Json }
import ./booking { Window }
import ./ledger { Judged }
import ./program { Hours, Planet, Program }

const seconds_per_hundredth_of_an_hour = 36

// Time that was used is charged even if the program had no hours left, so what remains may be
// negative. What's free may be too, since its bookings stay when its hours go.
pub data Balance is Json {
  allocated_seconds: Int,
  charged_seconds: Int,
  refunded_seconds: Int,
  remaining_seconds: Int,
  remaining_hours: Hours,
  held_seconds: Int,
  free_seconds: Int,
}

// A running total of a program's observations, since a request has no room for a copy of them all.
pub data Usage { charged_seconds: Int = 0, refunded_seconds: Int = 0 }

pub spec fn Usage.is_of(self, observations: [Judged]) -> Bool {
  @charged_seconds == observations.sum(it => cost(it))
    and @refunded_seconds == observations.sum(it => refund(it))
}

// Adds those of the observations that are this program's.
pub fn Usage.plus(self, observations: [Judged], code: Str) -> Usage {
  spec own = observations.filter(it => it.program == code)
  claim result.charged_seconds == @charged_seconds + own.sum(it => cost(it))
  claim result.refunded_seconds == @refunded_seconds + own.sum(it => refund(it))

  var usage = self
  for judged in observations {
    if judged.program == code {
      usage.charged_seconds += judged.charged_seconds()
      usage.refunded_seconds += judged.refunded_seconds()
    }
  }

  usage
}

// `held` has the windows of the program's held bookings.
pub fn of(program: Program, usage: Usage, held: [Window]) -> Balance {
  claim result.charged_seconds == usage.charged_seconds
  claim result.refunded_seconds == usage.refunded_seconds
  claim adds_up(result, program, held)

  allocated_seconds = program.hours.units * seconds_per_hundredth_of_an_hour
  remaining_seconds = allocated_seconds - usage.charged_seconds
  held_seconds = held.sum(it => it.seconds())
  Balance {
    allocated_seconds,
    charged_seconds: usage.charged_seconds,
    refunded_seconds: usage.refunded_seconds,
    remaining_seconds,
    remaining_hours: Hours.units(remaining_seconds.floor_div(seconds_per_hundredth_of_an_hour)),
    held_seconds,
    free_seconds: remaining_seconds - held_seconds,
  }
}

// `observations` and `held` are all of the program's own.
pub spec fn is_balance(
  balance: Balance,
  program: Program,
  observations: [Judged],
  held: [Window],
) -> Bool {
  balance.charged_seconds == observations.sum(it => cost(it))
    and balance.refunded_seconds == observations.sum(it => refund(it))
    and adds_up(balance, program, held)
}

spec fn adds_up(balance: Balance, program: Program, held: [Window]) -> Bool {
  balance.allocated_seconds * 100 == program.hours.units * 3600
    and balance.remaining_seconds == balance.allocated_seconds - balance.charged_seconds
    and balance.held_seconds == held.sum(it => it.end.unix - it.start.unix)
    and balance.free_seconds == balance.remaining_seconds - balance.held_seconds
    // The hours are rounded down, so they never promise time that isn't there.
    and 0 <= balance.remaining_seconds * 100 - balance.remaining_hours.units * 3600 < 3600
}

pub spec fn cost(judged: Judged) -> Int {
  if judged.verdict is :useful | :incomplete {
    judged.exposure_seconds + judged.move_seconds + judged.calibration_seconds
  } else {
    0
  }
}

pub spec fn refund(judged: Judged) -> Int {
  judged.exposure_seconds + judged.move_seconds + judged.calibration_seconds - cost(judged)
}

// A program's balance, and the windows of its held bookings.
pub data Funds { left: Balance, held: List<Window> }

// Whether the hours that remain cover this held window, after the earlier ones.
pub fn Funds.cover(self, window: Window) -> Bool {
  spec later = @held.sum(it => if it.start.unix > window.start.unix { it.seconds() } else { 0 })
  claim result == (@held.sum(it => it.seconds()) - later <= @left.remaining_seconds)

  @held.sum(it => if it.start.unix <= window.start.unix { it.seconds() } else { 0 })
    <= @left.remaining_seconds
}

pub data Outlook is Json {
  planet: Text,
  needed_seconds: Int,
  covers_another_crossing: Bool,
  crossings_covered: Int,
}

// A complete crossing is all of its three phases, and not just the least that would be useful.
pub fn outlook(program: Program, planet: Planet, free_seconds: Int) -> Outlook {
  spec watching = program.requirements.before_seconds
    + planet.crossing_seconds
    + program.requirements.after_seconds
  claim result.planet == planet.name
    and result.needed_seconds == watching + program.overhead_seconds
  claim result.covers_another_crossing == (free_seconds >= watching + program.overhead_seconds)
  claim result.covers_another_crossing == (result.crossings_covered > 0)

  // Observing as many as are promised never overdraws the program, and one more would.
  claim result.crossings_covered == 0
    or result.crossings_covered * (watching + program.overhead_seconds) <= free_seconds
  claim (result.crossings_covered + 1) * (watching + program.overhead_seconds) > free_seconds

  needs = program.requirements
  needed_seconds =
    program.overhead_seconds + needs.before_seconds + planet.crossing_seconds + needs.after_seconds
  covers_another_crossing = free_seconds >= needed_seconds
  Outlook {
    planet: planet.name,
    needed_seconds,
    covers_another_crossing,
    crossings_covered: if covers_another_crossing { free_seconds / needed_seconds } else { 0 },
  }
}
