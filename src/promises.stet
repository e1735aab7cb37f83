// What a program can count on, whatever the log. Nothing calls this code, and main.stet imports it
// so that it's proved.
import ./night_log { NightLog, Observation }
import ./second { Second }
import ./span { Span }
import ./spec/entries { is_clear, is_in }
import ./spec/readout { breaks_gap, gap_counts, is_in_gap }
import ./spec/spending { is_spent_on }
import ./timeline

// ## Readouts
// These go from the log's entries to who has a second, and don't mention the rule in
// spec/readout.stet.

// The gap is from `earlier` to `later`, and no other observation has any of it.
pub proof fn a_short_gap_counts(log: NightLog, index: Size, earlier: Span, later: Span, time: Int) {
  require entries.is_consistent(log), is_own_short_gap(log, index, earlier, later)
  require earlier.end.unix <= time < later.start.unix

  // Whatever else is in it, none of it is left idle.
  claim not is_spent_on(log, :idle, time)

  // Only a calibration, weather or a fault keeps a second from being exposure, and none is a move.
  spec is_calibrating = any it in log.calibrations { it.time.has(time) }
  claim is_spent_on(log, :exposure(index), time) == (is_clear(log, time) and not is_calibrating)
  claim not is_spent_on(log, :move(index), time)

  prove gap_counts(log, index, earlier.end.unix - 1, later.start.unix)
}

spec fn is_own_short_gap(log: NightLog, index: Int, earlier: Span, later: Span) -> Bool {
  own = log.observations.get(index) else return false
  (start, end) = (earlier.end.unix, later.start.unix)
  own.exposures.has(earlier)
    and own.exposures.has(later)
    and end - start <= own.readout_seconds
    and every other, it in log.observations {
      are_outside(it.exposures, start, end)
        and (other == index or are_outside(it.moves, start, end))
    }
}

spec fn are_outside(spans: [Span], start: Int, end: Int) -> Bool {
  every it in spans { it.end.unix <= start or end <= it.start.unix }
}

// Whether `dithered` is `log` with one more move of this observation, within such a gap.
pub spec fn adds_dither(log: NightLog, dithered: NightLog, index: Int, move: Span) -> Bool {
  own = log.observations.get(index) else return false
  is_in_readout = any earlier in own.exposures {
    any later in own.exposures {
      is_own_short_gap(log, index, earlier, later)
        and earlier.end.unix <= move.start.unix
        and move.end.unix <= later.start.unix
    }
  }

  is_in_readout
    and dithered == NightLog { ..log, observations: dithered.observations }
    and dithered.observations.size == log.observations.size
    and every at, it in dithered.observations {
      it == Observation { ..log.observations[at], moves: it.moves } and every time: Int {
        is_in(it.moves, time)
          == (is_in(log.observations[at].moves, time) or (at == index and move.has(time)))
      }
    }
}

pub proof fn a_dither_changes_no_second(
  log: NightLog,
  dithered: NightLog,
  index: Size,
  move: Span,
  kind: Second,
  time: Int,
) {
  require entries.is_consistent(dithered),
    adds_dither(log, dithered, index, move),
    log.night.has(time)
  claim is_spent_on(dithered, kind, time) == is_spent_on(log, kind, time)

  prove every second in move.start.unix..move.end.unix { is_in_gap(log, index, second) } by {
    prove every earlier in log.observations[index].exposures {
      every later in log.observations[index].exposures {
        if is_own_short_gap(log, index, earlier, later) {
          gap_counts(log, index, earlier.end.unix - 1, later.start.unix)
        }
      }
    }
  }

  prove every other in 0..log.observations.size {
    is_in_gap(dithered, other, time) == is_in_gap(log, other, time)
  } by {
    prove every last in log.night.start.unix..time {
      every next in (time + 1)..log.night.end.unix {
        gap_counts(dithered, other, last, next) == gap_counts(log, other, last, next)
      }
    } by {
      if other != index and gap_counts(log, other, last, next) {
        prove every second in (last + 1)..next { not is_in_gap(log, index, second) } by {
          timeline.one_thing_at_a_time(dithered, :exposure(index), last)
        }
      }
    }
  }

  timeline.one_thing_at_a_time(dithered, :move(index), time)
  timeline.has_no_entries(log, time)
  timeline.has_no_entries(dithered, time)
}

// The observation has no exposure from `start` up to `end`.
pub proof fn none_of_a_longer_gap_counts(
  log: NightLog,
  index: Size,
  start: Int,
  end: Int,
  time: Int,
) {
  require index < log.observations.size, end - start > log.observations[index].readout_seconds
  require are_outside(log.observations[index].exposures, start, end)
  require start <= time < end
  claim not is_spent_on(log, :exposure(index), time)
}

// The observation has no exposure from `start` up to `end`, and `visit` takes the telescope to
// another's star in that time. That's so whatever the sky was like, and whoever the other is for.
pub proof fn none_of_a_shared_gap_counts(
  log: NightLog,
  index: Size,
  other: Size,
  visit: Span,
  start: Int,
  end: Int,
) {
  require index < log.observations.size, other < log.observations.size, other != index
  require are_outside(log.observations[index].exposures, start, end)
  require log.observations[other].exposures.has(visit) or log.observations[other].moves.has(visit)
  require start <= visit.start.unix < end
  claim every time in start..end { not is_spent_on(log, :exposure(index), time) }

  prove breaks_gap(log, index, visit.start.unix)
}

pub proof fn nothing_is_added_at_either_end(log: NightLog, index: Size, time: Int) {
  require index < log.observations.size, is_spent_on(log, :exposure(index), time)
  claim any it in log.observations[index].exposures { it.start.unix <= time }
  claim any it in log.observations[index].exposures { time < it.end.unix }
}

pub proof fn without_a_readout_only_exposures_count(log: NightLog, index: Size, time: Int) {
  require index < log.observations.size, log.observations[index].readout_seconds == 0
  claim is_spent_on(log, :exposure(index), time)
    == (is_clear(log, time) and is_in(log.observations[index].exposures, time))
}
