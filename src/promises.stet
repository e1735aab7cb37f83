// What a program can count on, whatever the log. Nothing calls this code, and main.stet imports it
// so that it's proved.
part lemmas/promises

import ./coverage { Terms }
import ./ledger { Judged, Ledger }
import ./lemmas/calibration_shares
import ./night_log { NightLog, Observation }
import ./program { Name }
import ./second { Second }
import ./span { Span }
import ./spec/blame { Cause }
import ./spec/entries { is_clear, is_consistent, is_in }
import ./spec/readout { breaks_gap, gap_counts, is_in_gap }
import ./spec/settlement {
  is_judged_as_logged, is_settlement, makes_sense, share, shares, users_named,
}
import ./spec/spending { is_spent_on, seconds_spent }
import ./timeline

// ## Readouts
// These go from the log's entries to who has a second, and don't mention the rule in
// spec/readout.stet.

// The gap is from `earlier` to `later`, and no other observation has any of it.
pub proof fn a_short_gap_counts(log: NightLog, index: Size, earlier: Span, later: Span, time: Int) {
  require is_consistent(log), is_own_short_gap(log, index, earlier, later)
  require earlier.end.unix <= time < later.start.unix

  // Whatever else is in it, none of it is left idle.
  claim not is_spent_on(log, :idle, time)

  // Only a calibration, weather or a fault keeps a second from being exposure, and none is a move.
  spec is_calibrating = any it in log.calibrations { it.time.has(time) }
  claim is_spent_on(log, :exposure(index), time) == (is_clear(log, time) and not is_calibrating)
  claim not is_spent_on(log, :move(index), time)

  prove gap_counts(log, index, earlier.end.unix - 1, later.start.unix)
}

spec fn is_own_short_gap(log: NightLog, index: Int, earlier: Span, later: Span) -> Bool {
  own = log.observations.get(index) else return false
  (start, end) = (earlier.end.unix, later.start.unix)
  own.exposures.has(earlier)
    and own.exposures.has(later)
    and end - start <= own.readout_seconds
    and every other, it in log.observations {
      are_outside(it.exposures, start, end)
        and (other == index or are_outside(it.moves, start, end))
    }
}

spec fn are_outside(spans: [Span], start: Int, end: Int) -> Bool {
  every it in spans { it.end.unix <= start or end <= it.start.unix }
}

// The observation has no exposure from `start` up to `end`.
pub proof fn none_of_a_longer_gap_counts(
  log: NightLog,
  index: Size,
  start: Int,
  end: Int,
  time: Int,
) {
  require index < log.observations.size, end - start > log.observations[index].readout_seconds
  require are_outside(log.observations[index].exposures, start, end)
  require start <= time < end
  claim not is_spent_on(log, :exposure(index), time)
}

// The observation has no exposure from `start` up to `end`, and `visit` takes the telescope to
// another's star in that time. That's so whatever the sky was like, and whoever the other is for.
pub proof fn none_of_a_shared_gap_counts(
  log: NightLog,
  index: Size,
  other: Size,
  visit: Span,
  start: Int,
  end: Int,
) {
  require index < log.observations.size, other < log.observations.size, other != index
  require are_outside(log.observations[index].exposures, start, end)
  require log.observations[other].exposures.has(visit) or log.observations[other].moves.has(visit)
  require start <= visit.start.unix < end
  claim every time in start..end { not is_spent_on(log, :exposure(index), time) }

  prove breaks_gap(log, index, visit.start.unix)
}

pub proof fn nothing_is_added_at_either_end(log: NightLog, index: Size, time: Int) {
  require index < log.observations.size, is_spent_on(log, :exposure(index), time)
  claim any it in log.observations[index].exposures { it.start.unix <= time }
  claim any it in log.observations[index].exposures { time < it.end.unix }
}

pub proof fn without_a_readout_only_exposures_count(log: NightLog, index: Size, time: Int) {
  require index < log.observations.size, log.observations[index].readout_seconds == 0
  claim is_spent_on(log, :exposure(index), time)
    == (is_clear(log, time) and is_in(log.observations[index].exposures, time))
}

// ## Dithering

// This is so for every observation of the night, and not just the one that moved.
pub proof fn a_dither_changes_no_verdict_or_charge(
  before: Ledger,
  after: Ledger,
  log: NightLog,
  dithered: NightLog,
  index: Size,
  move: Span,
) {
  require makes_sense(log), makes_sense(dithered), adds_dither(log, dithered, index, move)
  require is_settlement(before, log), is_settlement(after, dithered), have_same_terms(before, after)
  claim every at, judged in after.observations { judged == before.observations[at] }

  a_dither_changes_no_count(log, dithered, index, move)
  a_dither_changes_no_share(log, dithered, index, move, before.observations, after.observations)
}

// Whether `dithered` is `log` with one more move of the observation, within a gap that counts.
spec fn adds_dither(log: NightLog, dithered: NightLog, index: Int, move: Span) -> Bool {
  own = log.observations.get(index) else return false
  is_in_readout = any earlier in own.exposures {
    any later in own.exposures {
      is_own_short_gap(log, index, earlier, later)
        and earlier.end.unix <= move.start.unix
        and move.end.unix <= later.start.unix
    }
  }

  is_in_readout
    and dithered == NightLog { ..log, observations: dithered.observations }
    and dithered.observations.size == log.observations.size
    and every at, it in dithered.observations {
      it == Observation { ..log.observations[at], moves: it.moves } and every time: Int {
        is_in(it.moves, time)
          == (is_in(log.observations[at].moves, time) or (at == index and move.has(time)))
      }
    }
}

spec fn have_same_terms(one: Ledger, other: Ledger) -> Bool {
  one.observations.size == other.observations.size
    and every at, judged in one.observations { judged.terms == other.observations[at].terms }
}

// ## Weather
// These go from the log straight to the bill, and don't repeat the rule for verdicts.

// `start` and `end` are those of a phase, of which `percent` is required.
pub proof fn a_clouded_out_phase_costs_nothing(
  ledger: Ledger,
  log: NightLog,
  index: Size,
  start: Int,
  end: Int,
  percent: Int,
) {
  require is_settlement(ledger, log), index < log.observations.size
  require is_phase(log.observations[index], ledger.observations[index].terms, start, end, percent)

  spec seen = seconds_spent(log, :exposure(index), start, end)
  spec clouded = seconds_spent(log, :weather, start, end)
    + blame.seconds_stalled(log, index, :weather, start, end)
  spec dark = coverage.dark_seconds(log, start, end)
  spec bar = (end - start) * percent
  spec cost = ledger.observations[index].charged_seconds()

  // The observation would have had enough without the clouds.
  claim if seen * 100 < bar <= (seen + clouded) * 100 { cost == 0 }

  // The night was long enough for it, but with the clouds nobody could have had enough.
  claim if seen * 100 < bar and (dark - clouded) * 100 < bar <= dark * 100 { cost == 0 }
}

spec fn is_phase(logged: Observation, terms: Terms, start: Int, end: Int, percent: Int) -> Bool {
  (needs, first) = (terms.requirements, logged.crossing_start.unix)
  last = first + terms.crossing_seconds
  (start == first - needs.before_seconds and end == first and percent == needs.before_percent)
    or (start == first and end == last and percent == needs.during_percent)
    or (start == last and end == last + needs.after_seconds and percent == needs.after_percent)
}

pub proof fn a_clear_night_refunds_nothing(ledger: Ledger, log: NightLog) {
  require is_settlement(ledger, log), log.weather.is_empty(), log.faults.is_empty()
  claim every judged in ledger.observations { judged.refunded_seconds() == 0 }

  prove every judged in ledger.observations { judged.verdict is :useful | :incomplete } by {
    spec start = judged.crossing_start.unix
    spec end = start + judged.terms.crossing_seconds
    nothing_is_lost(log, start - judged.terms.requirements.before_seconds, start)
    nothing_is_lost(log, start, end)
    nothing_is_lost(log, end, end + judged.terms.requirements.after_seconds)
  }
}

pub proof fn more_bad_weather_takes_no_refund_away(
  before: Ledger,
  after: Ledger,
  log: NightLog,
  cloudier: NightLog,
  index: Size,
) {
  require makes_sense(log), adds_weather(log, cloudier), index < log.observations.size
  require is_settlement(before, log), is_settlement(after, cloudier), have_same_terms(before, after)

  spec was = before.observations[index]
  spec now = after.observations[index]
  claim if was.verdict.is_refunded() { now.charged_seconds() == 0 }
  claim now.exposure_seconds <= was.exposure_seconds and now.move_seconds <= was.move_seconds

  prove is_judged_as_logged(was, log, index) and is_judged_as_logged(now, cloudier, index)
  spec start = was.crossing_start.unix
  spec end = start + was.terms.crossing_seconds
  weather_only_takes(log, cloudier, index, start - was.terms.requirements.before_seconds, start)
  weather_only_takes(log, cloudier, index, start, end)
  weather_only_takes(log, cloudier, index, end, end + was.terms.requirements.after_seconds)
  weather_only_takes(log, cloudier, index, log.night.start.unix, log.night.end.unix)
}

spec fn adds_weather(log: NightLog, cloudier: NightLog) -> Bool {
  cloudier == NightLog { ..log, weather: cloudier.weather }
    and every it in log.weather { cloudier.weather.has(it) }
}

// ## Calibrations

pub proof fn nobody_pays_for_a_calibration_they_didnt_use(
  ledger: Ledger,
  log: NightLog,
  index: Size,
) {
  require is_settlement(ledger, log), index < log.observations.size
  require every it in log.calibrations { not it.used_by.has(log.observations[index].name) }
  claim ledger.observations[index].calibration_seconds == 0

  prove every at in 0..log.calibrations.size {
    share(log, at, ledger.observations, index) == 0
  } by {
    users_were_named(log.calibrations[at].used_by, ledger.observations)
  }
}
