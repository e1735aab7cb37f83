// A slow, plain version of the charges, written from SPEC.md and NOTES.md, and small random nights
// to compare on. It calls nothing of the real code's.
import random
import ./coverage { Terms }
import ./night_log { Calibration, NightLog, Observation }
import ./program { Code, Requirements }
import ./samples { between }
import ./span { Instant, Span }

// Returns the seconds that go to each program's code, and to "weather", "fault" and "idle".
pub fn bill(sent: NightLog, terms: Terms) -> Map<Text, Int> {
  log = stretched(sent)
  var owed = Map<Text, Int>()
  payers = List.filled_by(log.observations.size, at => {
    payer(log, log.observations[at], sent.observations[at].readout_seconds, terms)
  })

  for second in log.night.start.unix..log.night.end.unix {
    if is_during(log.weather, second) {
      owed.increment("weather")
    } else if is_during(log.faults, second) {
      owed.increment("fault")
    } else if log.observations.find_where(it => is_during(it.exposures + it.moves, second))
        is some(at) {
      owed.increment(payers[at])
    } else if not log.calibrations.any(
      it => not it.used_by.is_empty() and is_during([it.time], second)
    ) {
      owed.increment("idle")
    }
  }

  // A calibration's clear seconds are dealt to its programs like cards.
  for calibration in log.calibrations {
    var hands = Map<Text, Text>()  // who pays each program's share
    for name in calibration.used_by {
      at = log.observations.find_where(it => it.name == name) else panic("it's in the log")
      code = log.observations[at].program
      if not hands.has(code) or payers[at] == code { hands[code] = payers[at] }
    }

    var dealt = 0
    for second in calibration.time.start.unix..calibration.time.end.unix {
      if hands.is_empty() or is_during(log.weather + log.faults, second) { continue }
      owed.increment(hands.values()[dealt % hands.size])
      dealt += 1
    }
  }

  owed
}

// The log that an operator would have to write without `readout_seconds`, in which each second of
// readout is an exposure of its own, and the moves during a readout are left out.
pub fn stretched(sent: NightLog) -> NightLog {
  var log = copy sent
  for at, observation in sent.observations {
    edit written = log.observations[at]
    written.readout_seconds = 0
    written.moves.retain(it => not is_in_readout(sent, observation, it.start.unix))
    for second in sent.night.start.unix..sent.night.end.unix {
      if sent.calibrations.any(it => is_during([it.time], second)) { continue }
      if is_in_readout(sent, observation, second) { written.exposures.push(one_second(second)) }
    }
  }

  log
}

// Whether this second is in a gap that's short enough, and that no other observation worked in.
fn is_in_readout(log: NightLog, observation: Observation, second: Int) -> Bool {
  exposures = observation.exposures
  if is_during(exposures, second) { return false }
  start = exposures.map(it => it.end.unix).filter(it => it <= second).max() else return false
  end = exposures.map(it => it.start.unix).filter(it => it > second).min() else return false
  others = log.observations.filter(it => it.name != observation.name)
  visits = others.flat_map(it => it.exposures + it.moves)
  end - start <= observation.readout_seconds
    and visits.all(it => it.end.unix <= start or end <= it.start.unix)
}

fn one_second(second: Int) -> Span {
  Span { start: Instant { unix: second }, end: Instant { unix: second + 1 } }
}

fn is_during(spans: [Span], second: Int) -> Bool {
  spans.any(span => span.start.unix <= second and second < span.end.unix)
}

fn payer(log: NightLog, observation: Observation, readout: Int, terms: Terms) -> Text {
  by_weather = with_idle_seconds(log, observation, readout, log.weather)
  by_both = with_idle_seconds(log, observation, readout, log.weather + log.faults)
  if is_ruined(log, observation, terms, by_weather) { return "weather" }
  if is_ruined(log, observation, terms, by_both) { return "fault" }
  observation.program
}

// Adds each idle second that's between two of the exposures, and within a readout of what was lost.
fn with_idle_seconds(
  log: NightLog,
  observation: Observation,
  readout: Int,
  lost: [Span],
) -> List<Span> {
  work = log.observations.flat_map(it => it.exposures + it.moves)
  not_idle = work + log.calibrations.map(it => it.time) + log.weather + log.faults
  var more = copy lost
  for second in log.night.start.unix..log.night.end.unix {
    is_between = observation.exposures.any(it => it.start.unix < second)
      and observation.exposures.any(it => it.start.unix > second)
    is_just_before = lost.any(it => it.start.unix - readout <= second < it.start.unix)
    is_just_after = lost.any(it => it.end.unix <= second < it.end.unix + readout)
    if is_between and (is_just_before or is_just_after) and not is_during(not_idle, second) {
      more.push(one_second(second))
    }
  }

  more
}

// Imagines the night with the lost seconds exposed, and with all the others exposed.
fn is_ruined(log: NightLog, observation: Observation, terms: Terms, lost: [Span]) -> Bool {
  (needs, first) = (terms.requirements, observation.crossing_start.unix)
  last = first + terms.crossing_seconds
  phases: List<(Int, Int, Int)> = [
    (first - needs.before_seconds, first, needs.before_percent),
    (first, last, needs.during_percent),
    (last, last + needs.after_seconds, needs.after_percent),
  ]

  phases.any(((start, end, percent)) => {
    var really = 0, with_the_lost = 0, at_best = 0, in_the_dark = 0, at_best_in_the_dark = 0
    for second in start..end {
      is_seen =
        is_during(observation.exposures, second) and not is_during(log.weather + log.faults, second)
      if is_seen { really += 100 }
      if is_seen or is_during(lost, second) { with_the_lost += 100 }
      if not is_during(lost, second) { at_best += 100 }
      if is_during([log.night], second) {
        in_the_dark += 100
        if not is_during(lost, second) { at_best_in_the_dark += 100 }
      }
    }

    bar = percent * (end - start)
    really < bar
      and (with_the_lost >= bar or at_best < bar or at_best_in_the_dark < bar <= in_the_dark)
  })
}

// Whether a program has two observations of crossings that share a second. There's only one planet.
pub fn repeats_a_crossing(log: NightLog, terms: Terms) -> Bool {
  var seen = Set<(Text, Int)>()
  for it in log.observations {
    for offset in 0..terms.crossing_seconds {
      second: (Text, Int) = (it.program, it.crossing_start.unix + offset)
      if seen.has(second) { return true }
      seen.add(second)
    }
  }

  false
}

// ## Random nights

const night_seconds = 60

pub fn random_terms(edit rng: random.Rng) -> Terms {
  Terms {
    crossing_seconds: 1 + rng.below(5),
    requirements: Requirements {
      before_seconds: 1 + rng.below(4),
      after_seconds: 1 + rng.below(4),
      before_percent: 1 + rng.below(100),
      during_percent: 1 + rng.below(100),
      after_percent: 1 + rng.below(100),
    },
  }
}

pub fn random_span(edit rng: random.Rng) -> Span {
  start = rng.below(night_seconds)
  between(start, min(start + 1 + rng.below(8), night_seconds))
}

// Four observations by up to three programs. Each has most of its own quarter of the night.
pub fn random_log(edit rng: random.Rng) -> NightLog {
  var log = NightLog { night: between(0, night_seconds) }
  for index in 0..4 {
    log.observations.push(
      samples.observation("{index}", "p{rng.below(3)}", index * 15 + rng.below(12))
    )
  }

  var now = 0
  while now < night_seconds {
    end = min(now + 1 + rng.below(5), night_seconds)
    span = between(now, end)
    match rng.below(12) {
      0 => {}
      1 => log.observations[rng.below(4)].moves.push(span)
      2 => log.observations[rng.below(4)].exposures.push(span)
      3 | 4 => {
        var calibration = Calibration { time: span, used_by: [] }
        for _ in 0..rng.below(5) { calibration.used_by.push("{rng.below(4)}") }
        log.calibrations.push(calibration)
      }
      else => log.observations[now / 15].exposures.push(span)
    }

    now = end
  }

  for _ in 0..rng.below(4) { log.weather.push(random_span(edit rng)) }
  for _ in 0..rng.below(3) { log.faults.push(random_span(edit rng)) }
  for edit observation in log.observations { rng.shuffle(edit observation.exposures) }
  log
}

// Most are about as long as the gaps in a random log, and some span the night.
pub fn add_readouts(edit log: NightLog, edit rng: random.Rng) {
  for edit observation in log.observations {
    observation.readout_seconds = if rng.below(3) == 0 { 300 } else { rng.below(10) }
  }
}

// Leaves out about half of the exposures. A cloud, a fault or a move takes the start of most.
pub fn interrupt(edit log: NightLog, edit rng: random.Rng) {
  for edit observation in log.observations {
    for planned in replace(edit observation.exposures, []) {
      start = one_second(planned.start.unix)
      match rng.below(8) {
        0 => {}
        1 => log.weather.push(start)
        2 => log.faults.push(start)
        3 => observation.moves.push(start)
        else => observation.exposures.push(planned)
      }
    }
  }
}
