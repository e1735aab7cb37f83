// A phase of 100 seconds, of which 80 are needed.
fn phase(covered: Seconds, weather: Seconds = 0, fault: Seconds = 0) -> Coverage {
  Coverage {
    phase_seconds: 100,
    needed_seconds: 80,
    covered_seconds: covered,
    weather_seconds: weather,
    fault_seconds: fault,
  }
}

// The verdict when the other two phases are fully covered, whichever phase this one is.
fn verdict_with(odd_one: Coverage) -> Verdict {
  full = phase(100)
  verdict = judge(Phases { before: odd_one, during: full, after: full })
  expect judge(Phases { before: full, during: odd_one, after: full }) == verdict
  expect judge(Phases { before: full, during: full, after: odd_one }) == verdict
  verdict
}

test "the seconds that are needed are rounded up" {
  expect needed_seconds(3600, 80) == 2880
  expect needed_seconds(101, 50) == 51
  expect needed_seconds(1, 1) == 1
}

test "just enough is useful, even with clouds" {
  expect verdict_with(phase(80, weather: 20)) == :useful
  expect verdict_with(phase(79)) == :incomplete
}

test "weather is to blame if it made the difference" {
  expect verdict_with(phase(79, weather: 1)) == :ruined_by_weather
  expect verdict_with(phase(78, weather: 1)) == :incomplete
}

test "weather is to blame if it left no chance, though the clear seconds went unused" {
  expect verdict_with(phase(0, weather: 21)) == :ruined_by_weather
  expect verdict_with(phase(0, weather: 20)) == :incomplete
}

test "giving up after a clouded crossing doesn't forfeit the refund" {
  phases = Phases { before: phase(100), during: phase(0, weather: 100), after: phase(0) }
  expect judge(phases) == :ruined_by_weather
}

test "clouds in a phase that had enough don't excuse another" {
  phases = Phases { before: phase(80, weather: 20), during: phase(100), after: phase(0) }
  expect judge(phases) == :incomplete
}

test "a fault is to blame if weather alone isn't" {
  expect verdict_with(phase(70, fault: 10)) == :ruined_by_fault
  expect verdict_with(phase(70, weather: 5, fault: 5)) == :ruined_by_fault
  expect verdict_with(phase(70, weather: 10, fault: 10)) == :ruined_by_weather
  expect verdict_with(phase(70, weather: 5, fault: 4)) == :incomplete
}
