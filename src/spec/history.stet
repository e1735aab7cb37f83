// A program's saved observations. These go through every row, and use no index.
import time { Date }
import ../ledger { Judged }
import ../state { State }

// Each of the program's observations once, earliest night first.
pub spec fn of(state: State, code: Str) -> [Judged] {
  opaque
  all_dates(state).flat_map(date => on(state, date, code))
}

pub spec fn on(state: State, date: Date, code: Str) -> [Judged] {
  night = state.nights.row(date) else return []
  night.ledger.observations.filter(it => it.program == code)
}

pub spec fn all_dates(state: State) -> [Date] {
  claim result.strictly_sorted((a, b) => a < b)
  claim every date: Date { result.has(date) == (state.nights.row(date) is not none) }

  state.nights.entries().map(((date, _)) => date)
}
