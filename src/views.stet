// How nights and observations are shown.
import json { Json }
import time { Date }
import ./balance
import ./ledger { Judged, Totals }
import ./span { Instant, Span }
import ./state { Night }
import ./verdict { Phases, Verdict }

pub data ObservationView is Json {
  name: Text,
  program: Text,
  planet: Text,
  crossing_start: Instant,
  verdict: Verdict,
  coverage: Phases,
  exposure_seconds: Int,
  move_seconds: Int,
  calibration_seconds: Int,
  charged_seconds: Int,
  refunded_seconds: Int,
}

pub fn observation(judged: Judged) -> ObservationView {
  claim result.shows(judged)

  ObservationView {
    name: judged.name,
    program: judged.program,
    planet: judged.planet,
    crossing_start: judged.crossing_start,
    verdict: judged.verdict,
    coverage: judged.coverage,
    exposure_seconds: judged.exposure_seconds,
    move_seconds: judged.move_seconds,
    calibration_seconds: judged.calibration_seconds,
    charged_seconds: judged.charged_seconds(),
    refunded_seconds: judged.refunded_seconds(),
  }
}

pub spec fn ObservationView.shows(self, judged: Judged) -> Bool {
  (@name, @program, @planet) == (judged.name, judged.program, judged.planet)
    and (@crossing_start, @verdict, @coverage)
      == (judged.crossing_start, judged.verdict, judged.coverage)
    and @exposure_seconds == judged.exposure_seconds
    and @move_seconds == judged.move_seconds
    and @calibration_seconds == judged.calibration_seconds
    and @charged_seconds == balance.cost(judged)
    and @refunded_seconds == balance.refund(judged)
}

pub data NightView is Json {
  date: Date,
  night: Span,
  totals: Totals,
  observations: List<ObservationView>,
  uploaded_by: Text,
  uploaded_at: Moment,
}

pub fn night(date: Date, stored: Night) -> NightView {
  claim result.date == date and result.night == stored.ledger.night
  claim result.totals == stored.ledger.totals()
  claim result.observations.size == stored.ledger.observations.size
  claim every at, view in result.observations { view.shows(stored.ledger.observations[at]) }

  NightView {
    date,
    night: stored.ledger.night,
    totals: stored.ledger.totals(),
    observations: stored.ledger.observations.map(it => observation(it)),
    uploaded_by: stored.uploaded_by,
    uploaded_at: stored.uploaded_at,
  }
}
