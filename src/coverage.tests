import ./sketch { drawn }

// Two seconds on each side of a crossing of three.
const terms = Terms {
  crossing_seconds: 3,
  requirements: Requirements {
    before_seconds: 2,
    after_seconds: 2,
    before_percent: 50,
    during_percent: 60,
    after_percent: 100,
  },
}

fn measured(letters: Str, crossing_start: Int, stalls: Stalls = Stalls {}) -> Phases {
  measure(timeline.lay_out(drawn(letters)), 0, stalls, crossing_start, terms)
}

// Each phase's seconds that were covered, lost to weather and lost to faults.
fn counts(letters: Str, crossing_start: Int) -> Text {
  phases = measured(letters, crossing_start)
  [phases.before, phases.during, phases.after][..]
    .map(it => "{it.covered_seconds}{it.weather_seconds}{it.fault_seconds}")
    .join(" ")
}

test "each phase has its own requirement" {
  phases = measured(".", 0)
  expect phases.before.needed_seconds == 1
  expect phases.during.needed_seconds == 2
  expect phases.after.needed_seconds == 2
}

test "the phases meet at the crossing's start and end, and nothing outside them counts" {
  expect counts("aaaaaaaaa", 3) == "200 300 200"
  expect counts("awwaaaffa", 3) == "020 300 002"
}

test "a move or another observation's exposure covers nothing" {
  expect counts("mabamb.", 2) == "100 100 000"
}

test "a phase may reach into daylight" {
  expect counts("aaa", 1) == "100 200 000"
  expect counts("aaa", -2) == "000 100 200"
}

test "a stall is lost to the phase that it's in" {
  stalls = Stalls { by_weather: [0, 1, 2, 3], by_fault: [5, 6, 7, 8] }
  Phases { before, during, after } = measured(".........", 3, stalls)
  expect [before, during, after].map(it => "{it.weather_stalls}{it.fault_stalls}").join(" ")
    == "20 11 02"
}
