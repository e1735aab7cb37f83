// Lays a log out second by second, which settles what happened wherever its entries overlap.
// spec/spending.stet says what that has to give.
part lemmas/timeline

import error
import ./night_log { NightLog, NightSpan }
import ./second { Second }
import ./span { Span }
import ./spec/entries {
  are_within, calibrating_at, entries_at, is_consistent, is_in, is_logged, is_within,
  is_work_consistent, observing_at, spans_at,
}
import ./spec/readout
import ./spec/spending { is_layout, seconds_spent }

// Returns each second of the night in order. Bad weather comes before a fault, and both come before
// whatever the telescope was doing.
pub fn lay_out(log: NightLog) -> List<Second> {
  claim succeeds == is_consistent(log)
  claim if succeeds { is_layout(result, log) }

  work = with_readouts(work_by_second(log), log)
  is_bad_weather = mark(log.night, log.weather)
  is_fault = mark(log.night, log.faults)
  List.filled_by(work.size, at => {
    if is_bad_weather[at] { Second.weather } else if is_fault[at] { Second.fault } else { work[at] }
  })
}

fn work_by_second(log: NightLog) -> List<Second> {
  spec dusk = log.night.start.unix
  claim succeeds == is_work_consistent(log)
  claim if succeeds { result.size == log.night.seconds() }
  claim if succeeds {
    every second in result { second is not :weather | :fault }
  }

  claim if succeeds {
    every at, second in result { is_logged(log, second, log.night.start.unix + at) }
  }

  claim if succeeds {
    every at, second in result { entries_at(log, dusk + at) == Int(second is not :idle) }
  }

  // Nothing that was logged is overwritten.
  claim if succeeds {
    every at, second in result {
      shows_observations(second, log, log.observations.size, dusk + at)
        and shows_calibrations(second, log, log.calibrations.size, dusk + at)
    }
  }

  var seconds = List.filled(log.night.seconds(), Second.idle)
  for index, observation in log.observations {
    invariant every at, second in seconds {
      Int(second is not :idle) == observing_at(log.observations[..index], dusk + at)
    }

    invariant every at, second in seconds { shows_observations(second, log, index, dusk + at) }

    invariant every it in log.observations[..index] {
      are_within(log.night, it.exposures) and are_within(log.night, it.moves)
    }

    prove every at in 0..seconds.size {
      observing_at(log.observations[..index], dusk + at)
          + spans_at(observation.exposures, dusk + at)
          + spans_at(observation.moves, dusk + at)
        <= entries_at(log, dusk + at)
    }

    occupy_all(edit seconds, log.night, observation.exposures, :exposure(index))
    occupy_all(edit seconds, log.night, observation.moves, :move(index))
  }

  for index, calibration in log.calibrations {
    invariant every at, second in seconds {
      Int(second is not :idle)
        == observing_at(log.observations, dusk + at)
          + calibrating_at(log.calibrations[..index], dusk + at)
    }

    invariant every it in log.calibrations[..index] { is_within(log.night, it.time) }

    occupy(edit seconds, log.night, calibration.time, :calibration(index))
  }

  seconds
}

fn occupy_all(edit seconds: List<Second>, night: NightSpan, spans: [Span], work: Second) {
  proved require seconds.size == night.seconds() and work is not :idle
  spec dusk = night.start.unix
  claim seconds.size == (old seconds).size
  claim succeeds
    == (are_within(night, spans) and every at, second in old seconds {
      Int(second is not :idle) + spans_at(spans, dusk + at) <= 1
    })

  claim if succeeds {
    every at, second in seconds {
      second == (if is_in(spans, dusk + at) { work } else { (old seconds)[at] })
        and Int(second is not :idle)
          == Int((old seconds)[at] is not :idle) + spans_at(spans, dusk + at)
    }
  }

  for done, span in spans {
    invariant every at, second in seconds {
      second == (if is_in(spans[..done], dusk + at) { work } else { (old seconds)[at] })
        and Int(second is not :idle)
          == Int((old seconds)[at] is not :idle) + spans_at(spans[..done], dusk + at)
    }

    occupy(edit seconds, night, span, work)
  }
}

fn occupy(edit seconds: List<Second>, night: NightSpan, span: Span, work: Second) {
  proved require seconds.size == night.seconds()
  spec dusk = night.start.unix
  claim seconds.size == (old seconds).size
  claim succeeds
    == (is_within(night, span)
      and every at, second in old seconds { second is :idle or not span.has(dusk + at) })
  claim if succeeds {
    every at, second in seconds {
      second == if span.has(dusk + at) { work } else { (old seconds)[at] }
    }
  }

  (first, end) = positions(night, span)
  for at in first..end {
    if seconds[at] is not :idle {
      fail error.bad_request(
        "the entry that starts at {span.start.moment()} overlaps another exposure, move or calibration",
        code: "overlapping_entries",
      )
    }

    seconds[at] = work
  }
}

// Where a gap counts as an observation's readout, turns its idle seconds and moves into exposure.
fn with_readouts(work: [Second], log: NightLog) -> List<Second> {
  proved require shows_work(work, log)
  spec dusk = log.night.start.unix
  claim result.size == work.size
  claim every at, second in result { shows_readout(second, work[at], log, dusk + at) }

  var seconds = List<Second>(), reading_out: Size? = none
  for at, second in work {
    // At an exposure, `reading_out` makes no difference, and is set again.
    invariant at == work.size or work[at] is :exposure(_) or every index: Size {
      (reading_out == index) == readout.is_in_gap(log, index, dusk + at)
    }

    seconds.push(match reading_out {
      some(index) if second is :idle or second == :move(index) => :exposure(index)
      else => second
    })

    if second is :exposure(index) {
      reading_out = if readout_follows(work, log, index, at) { index } else { none }
    }
  }

  seconds
}

// Whether a gap that counts begins after `at`, which is a second of this observation's exposure.
fn readout_follows(work: [Second], log: NightLog, index: Size, at: Size) -> Bool {
  proved require shows_work(work, log) and work.get(at) == Second.exposure(index)
  spec time = log.night.start.unix + at
  claim result
    == any next in (time + 1)..log.night.end.unix { readout.gap_counts(log, index, time, next) }

  for next in (at + 1)..work.size {
    match work[next] {
      :exposure(other) =>
        return other == index and next - (at + 1) <= log.observations[index].readout_seconds
      :move(other) => if other != index { return false }
      :idle | :weather | :fault | :calibration(_) => {}
    }
  }

  false
}

// Says of each second of the night whether it's in any of the spans, which may overlap.
fn mark(night: NightSpan, spans: [Span]) -> List<Bool> {
  claim succeeds == are_within(night, spans)
  claim if succeeds { result.size == night.seconds() }
  claim if succeeds {
    every at, is_marked in result { is_marked == is_in(spans, night.start.unix + at) }
  }

  // Going in order of their starts means that no second is written twice.
  var marks = List.filled(night.seconds(), false), marked_until = 0
  in_order = spans.sorted_by(it => it.start.unix)
  for done, span in in_order {
    invariant every at, is_marked in marks {
      is_marked == is_in(in_order[..done], night.start.unix + at)
    }

    invariant done == in_order.size or every at in 0..marks.size {
      if in_order[done].start.unix - night.start.unix <= at < marked_until { marks[at] }
    }

    (first, end) = positions(night, span)
    for at in max(first, marked_until)..end { marks[at] = true }
    marked_until = max(marked_until, end)
  }

  marks
}

// Where a span starts and ends, in seconds from the start of the night.
fn positions(night: NightSpan, span: Span) -> (Int, Int) {
  if not night.contains(span) {
    fail error.bad_request(
      "the entry that starts at {span.start.moment()} isn't within the night",
      code: "outside_night",
    )
  }

  (span.start.unix - night.start.unix, span.end.unix - night.start.unix)
}
