// Judging an observation by how much of each phase it covered.
import json { Json }
import server/store
import ./program { Length, Percent, Seconds }

// What became of one phase: before, during or after the crossing. No second is in more than one of
// the last six counts. A stall is an idle second that weather or a fault is blamed for
// (stall.stet).
pub data Coverage {
  phase_seconds: Length,
  needed_seconds: Length,
  covered_seconds: Seconds,
  weather_seconds: Seconds,
  fault_seconds: Seconds,
  daylight_seconds: Seconds = 0,
  weather_stalls: Seconds = 0,
  fault_stalls: Seconds = 0,
} where needed_seconds <= phase_seconds

// Nights that were saved before daylight or stalls were counted have 0 for them, so they aren't
// shown.
pub Coverage is Json {
  skip daylight_seconds
  skip weather_stalls
  skip fault_stalls
}

pub Coverage is store.Row

pub data Phases is Json { before: Coverage, during: Coverage, after: Coverage }

// An `incomplete` observation fell short for a reason that's neither weather nor a fault.
pub type Verdict = useful | incomplete | ruined_by_weather | ruined_by_fault

pub fn Verdict.is_refunded(self) -> Bool {
  claim result == (self is :ruined_by_weather | :ruined_by_fault)

  match self {
    :useful | :incomplete => false
    :ruined_by_weather | :ruined_by_fault => true
  }
}

// The fewest whole seconds that are at least `percent` of a phase.
pub fn needed_seconds(phase_seconds: Length, percent: Percent) -> Length {
  claim (result - 1) * 100 < phase_seconds * percent <= result * 100

  (phase_seconds * percent).ceil_div(100)
}

fn Coverage.is_enough(self) -> Bool { @covered_seconds >= @needed_seconds }

fn Coverage.lost_to_weather(self) -> Int { @weather_seconds + @weather_stalls }
fn Coverage.lost_to_faults(self) -> Int { @fault_seconds + @fault_stalls }

// Whether losing this many seconds is why the phase fell short. Either they'd have made up the
// shortfall, or they left too few, and then an operator was right to give up on the rest.
// Daylight is no use to anyone, but a phase that it alone had ruined isn't lost by one more second.
fn Coverage.is_ruined_by(self, lost: Int) -> Bool {
  would_have_been_enough = @covered_seconds + lost >= @needed_seconds
  dark_seconds = @phase_seconds - @daylight_seconds
  usable_seconds = if dark_seconds >= @needed_seconds { dark_seconds } else { @phase_seconds }
  left_too_few = usable_seconds - lost < @needed_seconds
  not @is_enough() and (would_have_been_enough or left_too_few)
}

pub fn judge(phases: Phases) -> Verdict {
  spec each_phase = [phases.before, phases.during, phases.after]

  claim (result is :useful) == every it in each_phase { it.covered_seconds >= it.needed_seconds }

  // Nobody pays for an observation that fell short where the weather made the difference, or left
  // it no chance.
  claim every it in each_phase {
    if it.covered_seconds < it.needed_seconds
        and (it.needed_seconds <= it.covered_seconds + it.weather_seconds
          or it.needed_seconds > it.phase_seconds - it.weather_seconds) {
      result is :ruined_by_weather
    }
  }

  // Nobody gets time back unless weather or a fault struck or stalled a phase that fell short.
  claim if result.is_refunded() {
    any it in each_phase { it.covered_seconds < it.needed_seconds and all_lost(it) > 0 }
  }

  // Nor for a few lost seconds that changed nothing. A fault is blamed only where weather isn't.
  spec by_weather = any it in each_phase { is_spoiled(it, it.weather_seconds + it.weather_stalls) }
  spec by_both = any it in each_phase { is_spoiled(it, all_lost(it)) }
  claim (result is :ruined_by_weather) == by_weather
  claim (result is :ruined_by_fault) == (by_both and not by_weather)

  three = [phases.before, phases.during, phases.after]
  if three.all(it => it.is_enough()) {
    :useful
  } else if three.any(it => it.is_ruined_by(it.lost_to_weather())) {
    :ruined_by_weather
  } else if three.any(it => it.is_ruined_by(it.lost_to_weather() + it.lost_to_faults())) {
    :ruined_by_fault
  } else {
    :incomplete
  }
}

spec fn all_lost(phase: Coverage) -> Int {
  phase.weather_seconds + phase.weather_stalls + phase.fault_seconds + phase.fault_stalls
}

// The phase fell short, and one of three things makes the lost seconds to blame:
// - They would have made up the shortfall.
// - They're more than the whole phase could spare.
// - The phase reaches into daylight, and they're more than its part in the night could spare. That
//   only counts if that part had enough to begin with, or else daylight alone had ruined the phase.
spec fn is_spoiled(phase: Coverage, lost: Int) -> Bool {
  shortfall = phase.needed_seconds - phase.covered_seconds
  spare = phase.phase_seconds - phase.needed_seconds
  shortfall > 0
    and (lost >= shortfall or lost > spare or 0 <= spare - phase.daylight_seconds < lost)
}
