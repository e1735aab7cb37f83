// Stored data, for tests that have no server.
import server/saved_state
import ./night_log { NightLog }
import ./nights
import ./samples { january }
import ./state { State }

// "giants" and "dwarfs" are both the sample program.
pub fn with_programs() -> State {
  var state = State {}
  for code in ["giants", "dwarfs"] { state.programs.put(code, samples.program()) }
  state
}

// Returns the error's code, or "ok".
pub fn upload(edit state: State, day: Int, log: NightLog) -> Text {
  tx = saved_state.fake_tx("olga", Moment.epoch())
  _ = nights.record(edit state, tx, january(day), log) catch e { return e.code }
  "ok"
}
