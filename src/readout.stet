// Which gaps between exposures are a camera's readout. `timeline.lay_out` is proved to follow this,
// and nothing here runs.
import ./night_log { NightLog }
import ./span { Span }
import ./timeline { Second, are_within, entries_at, is_clear, is_in, is_spent_on }

// The observation was exposing at `last`, and again after `time`, with no more than its readout
// between those two seconds.
pub spec fn is_short_gap(log: NightLog, index: Int, last: Int, time: Int) -> Bool {
  it = log.observations.get(index) else return false
  last < time
    and is_in(it.exposures, last)
    and any next in (time + 1)..=(last + 1 + it.readout_seconds) { is_in(it.exposures, next) }
}

// Whether `time` is in anyone's short gap whose last exposed second is `since` or later.
pub spec fn is_in_a_gap(log: NightLog, since: Int, time: Int) -> Bool {
  opaque
  any last in since..time {
    any index in 0..log.observations.size { is_short_gap(log, index, last, time) }
  }
}

// Whether this observation has the one of those gaps that began last.
pub spec fn has_latest_gap(log: NightLog, index: Int, since: Int, time: Int) -> Bool {
  opaque
  any last in since..time {
    is_short_gap(log, index, last, time) and not is_in_a_gap(log, last + 1, time)
  }
}

// ## What a program can count on
// These go from the log's entries to who has a second, and don't mention the rule above.

// The gap is from `earlier` to `later`.
pub proof fn a_short_gap_counts(log: NightLog, index: Size, earlier: Span, later: Span, time: Int) {
  require timeline.is_consistent(log), index < log.observations.size
  require log.observations[index].exposures.has(earlier),
    log.observations[index].exposures.has(later)
  require later.start.unix - earlier.end.unix <= log.observations[index].readout_seconds
  require earlier.end.unix <= time < later.start.unix

  // Whatever else is in it, none of it is left idle.
  claim not is_spent_on(log, :idle, time)

  // Until some entry interrupts it, it's the observation's own, whatever readouts the others have.
  spec is_uninterrupted = every second in earlier.end.unix..=time { entries_at(log, second) == 0 }
  claim if is_uninterrupted and is_clear(log, time) { is_spent_on(log, :exposure(index), time) }

  prove is_short_gap(log, index, earlier.end.unix - 1, time)
  prove every second: Int {
    every it in log.observations {
      entries_at(log, second) > 0 or not is_in(it.exposures, second)
    }
  }

  prove if is_uninterrupted { not is_in_a_gap(log, earlier.end.unix, time) }
}

// The observation has no exposure from `start` up to `end`.
pub proof fn none_of_a_longer_gap_counts(
  log: NightLog,
  index: Size,
  start: Int,
  end: Int,
  time: Int,
) {
  require index < log.observations.size, end - start > log.observations[index].readout_seconds
  require every it in log.observations[index].exposures {
    it.end.unix <= start or end <= it.start.unix
  }

  require start <= time < end
  claim not is_spent_on(log, :exposure(index), time)
}

// The observation has no exposure from `start` up to `end`, and `visit` takes the telescope to
// another's star in that time. That's so whatever the sky was like, and whoever the other is for.
pub proof fn none_of_a_shared_gap_counts(
  log: NightLog,
  index: Size,
  other: Size,
  visit: Span,
  start: Int,
  end: Int,
) {
  require index < log.observations.size, other < log.observations.size, other != index
  require every it in log.observations[index].exposures {
    it.end.unix <= start or end <= it.start.unix
  }

  require log.observations[other].exposures.has(visit) or log.observations[other].moves.has(visit)
  require start <= visit.start.unix < end
  claim every time in start..end { not is_spent_on(log, :exposure(index), time) }
}

pub proof fn nothing_is_added_at_either_end(log: NightLog, index: Size, time: Int) {
  require index < log.observations.size, is_spent_on(log, :exposure(index), time)
  claim any it in log.observations[index].exposures { it.start.unix <= time }
  claim any it in log.observations[index].exposures { time < it.end.unix }
}

pub proof fn without_a_readout_only_exposures_count(log: NightLog, index: Size, time: Int) {
  require index < log.observations.size, log.observations[index].readout_seconds == 0
  claim is_spent_on(log, :exposure(index), time)
    == (is_clear(log, time) and is_in(log.observations[index].exposures, time))
}

// ## The proof of `timeline.with_readouts`

// Whether `work` has each observation's exposures just where the log does.
pub spec fn shows_exposures(work: [Second], log: NightLog) -> Bool {
  work.size == log.night.seconds() and every index, it in log.observations {
    are_within(log.night, it.exposures) and every at, second in work {
      (second == :exposure(index)) == is_in(it.exposures, log.night.start.unix + at)
    }
  }
}

// Whether a second with no entry is as the gaps from `since` on would have it.
pub spec fn shows_gaps(second: Second, log: NightLog, since: Int, time: Int) -> Bool {
  opaque
  second is :idle | :exposure(_)
    and (second is :idle) != is_in_a_gap(log, since, time)
    and every index: Size {
      (second == :exposure(index)) == has_latest_gap(log, index, since, time)
    }
}

// Whether `next` is the first position of this kind from `at` on.
pub spec fn is_next(work: [Second], kind: Second, at: Int, next: Int?) -> Bool {
  (next is not some(found) or (at <= found and work.get(found) == kind))
    and every between, second in work {
      not (at <= between < (next else work.size)) or second != kind
    }
}

// Whether `later` is in a short gap that starts right after `at`.
spec fn reaches(work: [Second], log: NightLog, next_exposed: [Int?], at: Int, later: Int) -> Bool {
  work.get(at) is some(:exposure(index))
    and log.observations.get(index) is some(it)
    and next_exposed.get(index) is some(some(end))
    and at < later < end <= at + 1 + it.readout_seconds
}

// What `second`, which is at `later`, becomes once that gap is filled.
pub spec fn filled(
  work: [Second],
  log: NightLog,
  next_exposed: [Int?],
  at: Int,
  later: Int,
  second: Second,
) -> Second {
  if second is :idle and reaches(work, log, next_exposed, at, later) { work[at] } else { second }
}

pub proof fn fills_its_gap(
  work: [Second],
  log: NightLog,
  next_exposed: [Int?],
  at: Int,
  later: Int,
  second: Second,
) {
  require shows_exposures(work, log),
    0 <= at < work.size,
    0 <= later < work.size,
    work[later] is :idle
  require next_exposed.size == log.observations.size
  require every index, next in next_exposed { is_next(work, :exposure(index), at + 1, next) }
  require shows_gaps(second, log, log.night.start.unix + at + 1, log.night.start.unix + later)

  spec dusk = log.night.start.unix
  claim shows_gaps(filled(work, log, next_exposed, at, later, second), log, dusk + at, dusk + later)

  if second is :idle {
    prove every index in 0..log.observations.size {
      is_short_gap(log, index, dusk + at, dusk + later)
        == (work[at] == :exposure(index) and reaches(work, log, next_exposed, at, later))
    }
  }
}
