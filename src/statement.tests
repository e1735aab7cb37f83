import tasks
import ./coverage { Terms }
import ./night_log { NightLog }
import ./samples { between, january }

type NightSize = Int where 1 <= it <= 100
type NameSize = Int where 2 <= it <= 100

// Each observation is of "giants", and is charged one second. It's all one night, saved under many
// dates, since a statement doesn't look at the times.
fn with_history(nights: Int, observations: NightSize, name_size: NameSize) -> State {
  var state = State {}, log = NightLog { night: between(0, 100) }
  for at in 0..observations {
    name = "🔭".repeat(name_size - 2) + at.zero_pad(2)
    log.observations.push(samples.observation(name, "giants", at, [between(at, at + 1)]))
  }

  terms = Terms { crossing_seconds: 1, requirements: samples.requirements }
  settled = ledger.settle(log, List.filled(observations, terms))
  night = Night { ledger: settled, uploaded_by: "olga", uploaded_at: Moment.epoch() }
  for day in 0..nights {
    date = january(6).plus_days(day) else panic("it's before the year 9999")
    state.nights.put(date, night)
  }

  state
}

// A request has 256 MiB. With a 64th of that, a short history stands in for a long one.
const small_request = tasks.Limits { memory: 4 << 20 }

test "a balance is given even if the observations wouldn't fit in a request's memory" {
  state = with_history(nights: 200, observations: 100, name_size: 100)
  told = tasks.isolated(limits: small_request, () => {
    of(state, access.as_visible("giants", samples.program()))
  })

  expect told.balance.charged_seconds == 20_000
}

test "no reply about a program needs memory for all of its observations" (
  observations: NightSize,
  name_size: NameSize,
) {
  set_time_limit(120s)
  nights = 20_000 / observations
  state = with_history(nights, observations, name_size)
  tasks.isolated(limits: small_request, () => {
    visible = access.as_visible("giants", samples.program())
    expect of(state, visible).balance.charged_seconds == nights * observations
    expect summary(state, visible).balance.charged_seconds == nights * observations
    expect charges(state, visible, Paging { limit: 200 }).items[0].observations.size == observations
  })
}
