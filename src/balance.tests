import ./coverage { Terms }
import ./night_log { NightLog }
import ./samples { between, two_programs }

// One observation is charged 7,600 seconds, and the other is refunded 6,601.
fn one_of_each() -> Usage {
  terms = Terms { crossing_seconds: 3600, requirements: samples.requirements }
  log = NightLog { ..two_programs(), weather: [between(3000, 4000)] }
  observations = ledger.settle(log, [terms, terms]).observations
  Usage {}.plus(observations, "giants").plus(observations, "dwarfs")
}

test "a refund doesn't come out of the hours" {
  expect of(samples.program(), one_of_each(), []) == Balance {
    allocated_seconds: 36_000,
    charged_seconds: 7600,
    refunded_seconds: 6601,
    remaining_seconds: 28_400,
    remaining_hours: 7.88,
    held_seconds: 0,
    free_seconds: 28_400,
  }
}

test "a program can be overdrawn" {
  balance = of(Program { ..samples.program(), hours: 2.11 }, one_of_each(), [])
  expect balance.remaining_seconds == -4 and balance.remaining_hours == -0.01
}

test "held hours aren't free, but they still remain" {
  balance = of(samples.program(), one_of_each(), [between(0, 20_000), between(30_000, 40_000)])
  expect balance.remaining_seconds == 28_400 and balance.remaining_hours == 7.88
  expect balance.held_seconds == 30_000 and balance.free_seconds == -1600
}

test "held windows are funded from the earliest, and none after one that isn't" {
  held: List<Window> = [between(30_000, 38_400), between(50_000, 50_001), between(0, 20_000)]
  funds = Funds { left: of(samples.program(), one_of_each(), held), held }
  expect held.map(it => funds.cover(it)) == [true, false, true]

  poorer = Funds { left: of(Program { ..samples.program(), hours: 5 }, one_of_each(), held), held }
  expect not held.any(it => poorer.cover(it))
}

test "another crossing needs all three phases and the overhead, to the second" {
  sample = samples.program()
  (remaining, crossings) = each((-8000, 0), (0, 0), (7799, 0), (7800, 1), (15_599, 1), (15_600, 2))
  expect outlook(sample, sample.planets[0], remaining) == Outlook {
    planet: "WASP-12 b",
    needed_seconds: 7800,
    covers_another_crossing: crossings > 0,
    crossings_covered: crossings,
  }
}
