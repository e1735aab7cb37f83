// Which seconds are a camera's readout, and so count as exposure.
import ../night_log { NightLog }
import ./entries { entries_at, is_in }

// This second is in a gap that counts for the observation, and has no entry but its own move.
pub spec fn is_readout(log: NightLog, index: Int, time: Int) -> Bool {
  it = log.observations.get(index) else return false
  is_in_gap(log, index, time) and (entries_at(log, time) == 0 or is_in(it.moves, time))
}

// Whether `time` is in a gap that counts for the observation.
pub spec fn is_in_gap(log: NightLog, index: Int, time: Int) -> Bool {
  opaque
  any last in log.night.start.unix..time {
    any next in (time + 1)..log.night.end.unix { gap_counts(log, index, last, next) }
  }
}

// The observation was exposing at `last` and next at `next`. There's no more than its readout
// between those two seconds, and no other observation has an exposure or a move there.
pub spec fn gap_counts(log: NightLog, index: Int, last: Int, next: Int) -> Bool {
  it = log.observations.get(index) else return false
  is_in(it.exposures, last)
    and is_in(it.exposures, next)
    and next - (last + 1) <= it.readout_seconds
    and every time in (last + 1)..next { not breaks_gap(log, index, time) }
}

pub spec fn breaks_gap(log: NightLog, index: Int, time: Int) -> Bool {
  any other, it in log.observations {
    is_in(it.exposures, time) or (other != index and is_in(it.moves, time))
  }
}
