import random
import ./model
import ./night_log { Observation }
import ./samples { between, two_programs }
import ./span { Span }

const terms = Terms { crossing_seconds: 3600, requirements: samples.requirements }

fn settled(log: NightLog) -> Ledger { settle(log, List.filled(log.observations.size, terms)) }

fn Ledger.charges(self) -> List<Int> { @observations.map(it => it.charged_seconds()) }

test "a clear night is charged to its programs, and the rest is idle" {
  ledger = settled(two_programs())
  expect ledger.observations.all(it => it.verdict is :useful)
  expect ledger.charges() == [7601, 7600]
  expect ledger.totals() == Totals {
    program_seconds: 15_201,
    weather_seconds: 0,
    fault_seconds: 0,
    idle_seconds: 20_799,
  }
}

test "a useful observation doesn't pay for its cloudy seconds" {
  ledger = settled(NightLog { ..two_programs(), weather: [between(3000, 3720)] })
  expect ledger.observations[0].verdict == :useful
  expect ledger.charges() == [7601 - 720, 7600]
  expect ledger.totals().weather_seconds == 720
}

test "one more cloudy second ruins it, and its clear time, move and calibration are refunded" {
  ledger = settled(NightLog { ..two_programs(), weather: [between(3000, 3721)] })
  expect ledger.observations[0].verdict == :ruined_by_weather
  expect ledger.observations[0].refunded_seconds() == 7601 - 721
  expect ledger.charges() == [0, 7600]
  expect ledger.totals().weather_seconds == 7601
}

test "the time of an observation that a fault ruined goes to faults" {
  ledger = settled(NightLog { ..two_programs(), faults: [between(3000, 3721)] })
  expect ledger.charges() == [0, 7600]
  expect ledger.totals().fault_seconds == 7601 and ledger.totals().weather_seconds == 0
}

test "an observation that stopped early under a clear sky is charged" {
  var log = two_programs()
  log.observations[0].exposures = [between(1000, 6400)]
  ledger = settled(log)
  expect ledger.observations[0].verdict == :incomplete
  expect ledger.charges() == [5801, 7600]
}

// The first observation gives up after 100 seconds, all of them in the half hour before its
// crossing. That needs 900 clear seconds, and only `dark` of it are in the night.
fn verdict_at_dusk(dark: Int, cloudy: Int) -> Verdict {
  watched = samples.observation("a", "giants", dark, [between(dark - 100, dark)])
  log = NightLog {
    night: between(0, 36_000),
    observations: [watched],
    weather: [between(0, cloudy)],
  }

  settled(log).observations[0].verdict
}

test "clouds that leave too little of a phase at dusk are to blame, unless it never had a chance" {
  expect verdict_at_dusk(dark: 1000, cloudy: 100) == :incomplete
  expect verdict_at_dusk(dark: 1000, cloudy: 101) == :ruined_by_weather
  expect verdict_at_dusk(dark: 900, cloudy: 1) == :ruined_by_weather
  expect verdict_at_dusk(dark: 899, cloudy: 1) == :incomplete
}

test "weather isn't blamed for the move that follows it" {
  late = samples.observation("a", "giants", 2800, [between(1901, 8200)], [between(1000, 1901)])
  log = NightLog { night: between(0, 36_000), observations: [late], weather: [between(0, 1000)] }
  expect settled(log).observations[0].verdict == :incomplete and settled(log).charges() == [7200]
}

test "only the clear seconds of a calibration are divided" {
  expect settled(NightLog { ..two_programs(), weather: [between(0, 401)] }).charges()
    == [7400, 7400]
}

test "a calibration that nobody used is idle time" {
  var log = two_programs()
  log.calibrations[0].used_by = []
  expect settled(log).charges() == [7300, 7300] and settled(log).idle_seconds == 21_400
}

test "a calibration can't name an observation that isn't there" {
  var log = two_programs()
  log.calibrations[0].used_by = ["a", "c"]
  expect settled(log) fails error.Error { status: 400, code: "unknown_observation", .. }
}

test "an empty night is idle" {
  expect settled(NightLog { night: between(0, 86_400) }).totals().idle_seconds == 86_400
}

// ## Random nights

// The same shape as the model's bill, which leaves out those who owe nothing.
fn bill(log: NightLog, judged_by: Terms) -> Map<Text, Int> {
  ledger = settle(log, List.filled(log.observations.size, judged_by))
  totals = ledger.totals()
  var owed = Map<Text, Int>()
  owed["weather"] = totals.weather_seconds
  owed["fault"] = totals.fault_seconds
  owed["idle"] = totals.idle_seconds
  for it in ledger.observations { owed.get_or_insert(it.program, 0) += it.charged_seconds() }
  owed.retain((_, seconds) => seconds != 0)
  owed
}

test "the charges agree with the model" (seed: u64) {
  var rng = random.new(seed)
  var log = model.random_log(edit rng)
  judged_by = model.random_terms(edit rng)
  expect bill(log, judged_by) == model.bill(log, judged_by)
  model.add_readouts(edit log, edit rng)
  expect bill(log, judged_by) == model.bill(log, judged_by)
  model.interrupt(edit log, edit rng)
  expect bill(log, judged_by) == model.bill(log, judged_by)
}

// Each observation's coverage as it's shown, and its seconds of exposure and of moves.
fn Ledger.measures(self) -> List<Text> {
  @observations.map(it => "{json.encode(it.coverage)} {it.exposure_seconds} {it.move_seconds}")
}

test "a readout gives the ledger that stretching the exposures by hand would" (seed: u64) {
  var rng = random.new(seed), log = model.random_log(edit rng)
  model.add_readouts(edit log, edit rng)
  judged_by = List.filled(4, model.random_terms(edit rng))
  var stretched = model.stretched(log)
  expect settle(log, judged_by).measures() == settle(stretched, judged_by).measures()

  // The verdicts are the same too once it has the readouts, which say how far blame reaches.
  for at, it in log.observations {
    stretched.observations[at].readout_seconds = it.readout_seconds
  }

  expect settle(log, judged_by) == settle(stretched, judged_by)
}

test "moves during an observation's own readout change nothing in the ledger" (seed: u64) {
  var rng = random.new(seed), log = model.random_log(edit rng)
  model.add_readouts(edit log, edit rng)
  var dithered = copy log
  for at, second in timeline.lay_out(NightLog { ..log, weather: [], faults: [] }) {
    :exposure(index) = second else continue
    (logged, move) = (log.observations[index], between(at, at + 1))
    if not (logged.exposures + logged.moves).any(it => it.overlaps(move)) and rng.below(3) > 0 {
      dithered.observations[index].moves.push(move)
    }
  }

  judged_by = List.filled(4, model.random_terms(edit rng))
  expect settle(dithered, judged_by) == settle(log, judged_by)
}

test "more bad weather never raises a program's bill" (seed: u64) {
  var rng = random.new(seed)
  var log = model.random_log(edit rng)
  if each(false, true) { model.add_readouts(edit log, edit rng) }
  if each(false, true) { model.interrupt(edit log, edit rng) }
  judged_by = model.random_terms(edit rng)
  cloudier = NightLog { ..log, weather: log.weather + [model.random_span(edit rng)] }
  (before, after) = (bill(log, judged_by), bill(cloudier, judged_by))
  for it in log.observations {
    expect (after.get(it.program) else 0) <= (before.get(it.program) else 0)
  }
}

// The camera works all night, and only its first and last exposures are sure to be taken.
test "nobody pays for a useless observation that only lacks exposures that were prevented" (
  seed: u64,
) {
  var rng = random.new(seed), planned = List<Span>(), now = 0
  readout = 1 + rng.below(4)
  while now < 30 {
    end = now + 1 + rng.below(3)
    planned.push(between(now, end))
    now = end + rng.below(readout + 1)
  }

  watched = samples.observation("a", "giants", 4 + rng.below(12), planned)
  var log = NightLog {
    night: between(0, now),
    observations: [Observation { ..watched, readout_seconds: readout }],
  }

  judged_by = [model.random_terms(edit rng)]
  expect settle(log, judged_by).observations[0].verdict == :useful

  for exposure in planned[1..planned.size - 1] {
    if rng.below(2) == 0 { continue }
    if rng.below(3) == 0 { log.faults.push(exposure) } else { log.weather.push(exposure) }
    log.observations[0].exposures.retain(it => it != exposure)
    judged = settle(log, judged_by).observations[0]
    expect judged.verdict == :useful or judged.charged_seconds() == 0
  }
}

test "the random nights reach every verdict" {
  var rng = random.new(1), verdicts = List<Verdict>()
  for _ in 0..100 {
    log = model.random_log(edit rng)
    ledger = settle(log, List.filled(4, model.random_terms(edit rng)))
    verdicts.append(ledger.observations.map(it => it.verdict))
  }

  expect Verdict.all.all(wanted => verdicts.count(it => it == wanted) >= 20)
}
