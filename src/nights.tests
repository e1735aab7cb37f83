import ./sample_states { upload, with_programs }
import ./samples { at, between, january, two_programs }
import ./verdict

test "a night starts within a day of its date" {
  var state = with_programs()
  day = each(4..=8)
  expect upload(edit state, day, two_programs()) == if day is 5..=7 { "ok" } else { "wrong_date" }
}

test "the same night can't be charged again under another date" {
  var state = with_programs()
  expect upload(edit state, 6, two_programs()) == "ok"
  expect upload(edit state, 7, two_programs()) == "overlapping_night"
  expect upload(edit state, 7, NightLog { night: between(36_000, 40_000) }) == "ok"
}

test "an observation is of a known program and planet" {
  var state = with_programs(), log = two_programs()
  if each(true, false) {
    log.observations[1].program = "comets"
  } else {
    log.observations[1].planet = "Vulcan"
  }

  expect upload(edit state, 6, log) == "unknown_planet"
  expect state.nights.size() == 0
}

test "some of a crossing is during the night" {
  var state = with_programs(), log = two_programs()
  start = each(-3600, -3599, 35_999, 36_000)
  log.observations[0].crossing_start = at(start)
  expect upload(edit state, 6, log) == if start is -3599 | 35_999 { "ok" } else { "outside_night" }
}

test "a program's crossing can't be split between two observations" {
  var state = with_programs(), log = two_programs()
  log.observations[1].crossing_start = at(2800 + 3599)
  expect upload(edit state, 6, log) == "ok"
  log.observations[1].program = "giants"
  expect upload(edit state, 6, log) == "repeated_crossing"
  log.observations[1].crossing_start = at(2800 + 3600)
  expect upload(edit state, 6, log) == "ok"
}

test "a correction is of the same night as the log that it replaces" {
  var state = with_programs()
  expect upload(edit state, 6, two_programs()) == "ok"
  expect upload(edit state, 6, NightLog { night: between(86_400, 120_000) }) == "different_night"
  expect upload(edit state, 6, NightLog { night: between(600, 37_000) }) == "ok"
}

fn first_verdict(state: State) -> verdict.Verdict? {
  state.nights.get(january(6)).map(night => night.ledger.observations[0].verdict)
}

test "a log that's sent again gets new requirements only if its night was withdrawn" {
  var state = with_programs()
  log = NightLog { ..two_programs(), weather: [between(3000, 3100)] }
  expect upload(edit state, 6, log) == "ok"
  expect state.programs.update("giants", program => { program.requirements.during_percent = 100 })
  expect upload(edit state, 6, log) == "ok" and first_verdict(state) == :useful

  withdraw(edit state, january(6))
  expect upload(edit state, 6, log) == "ok" and first_verdict(state) == :ruined_by_weather
}

test "a night can be corrected after its planet has left the program" {
  var state = with_programs()
  expect upload(edit state, 6, two_programs()) == "ok"
  expect state.programs.update("giants", program => { program.planets = [] })
  expect upload(edit state, 6, two_programs()) == "ok"
}

// ## What NOTES.md says isn't carried from one log to another

test "a correction that leaves a planet out forgets its requirements" {
  var state = with_programs()
  log = NightLog { ..two_programs(), weather: [between(3000, 3100)] }
  expect upload(edit state, 6, log) == "ok" and first_verdict(state) == :useful
  expect state.programs.update("giants", program => { program.requirements.during_percent = 100 })

  expect upload(edit state, 6, NightLog { night: log.night }) == "ok"
  expect upload(edit state, 6, log) == "ok" and first_verdict(state) == :ruined_by_weather
}

test "each night's part of a crossing is judged alone" {
  var state = with_programs()
  clear_half = NightLog {
    night: between(0, 7200),
    observations: [samples.observation("a", "giants", 5400, [between(3600, 7200)])],
  }

  cloudy_half = NightLog {
    night: between(7200, 20_000),
    observations: [samples.observation("a", "giants", 5400, [between(7200, 10_800)])],
    weather: [between(7200, 10_800)],
  }

  expect upload(edit state, 6, clear_half) == "ok" and upload(edit state, 7, cloudy_half) == "ok"
  expect first_verdict(state) == :incomplete
}
