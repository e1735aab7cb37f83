// What a night's ledger has to say, given its log. `ledger.settle` is proved to meet this, and
// nothing here runs.
import ./coverage
import ./ledger { Judged, Ledger }
import ./night_log { NightLog }
import ./timeline { Second }
import ./verdict

pub spec fn is_settlement(ledger: Ledger, log: NightLog) -> Bool {
  opaque
  ledger.night == log.night
    and ledger.weather_seconds == all_night(log, :weather)
    and ledger.fault_seconds == all_night(log, :fault)
    and ledger.observations.size == log.observations.size
    and every index, judged in ledger.observations { is_judged_as_logged(judged, log, index) }
}

// Whether this is the log's observation at `index`, measured and judged by the terms that it holds.
pub spec fn is_judged_as_logged(judged: Judged, log: NightLog, index: Int) -> Bool {
  log.observations.get(index) is some(logged)
    and judged.name == logged.name
    and judged.program == logged.program
    and judged.planet == logged.planet
    and judged.crossing_start == logged.crossing_start
    and coverage.are_as_logged(
      judged.coverage, log, index, logged.crossing_start.unix, judged.terms,
    )
    and judged.verdict == verdict.judge(judged.coverage)
    and judged.exposure_seconds == all_night(log, :exposure(index))
    and judged.move_seconds == all_night(log, :move(index))
}

pub spec fn all_night(log: NightLog, kind: Second) -> Int {
  timeline.seconds_spent(log, kind, log.night.start.unix, log.night.end.unix)
}
