// How nights, observations and bookings are shown.
import json { Json }
import time { Date }
import ./balance
import ./booking { Booking, Status }
import ./ledger { Judged, Totals }
import ./span { Instant, Span }
import ./spec/booking_rules
import ./spec/funding
import ./state { BookingKey, Night, State }
import ./verdict { Phases, Verdict }

pub data ObservationView is Json {
  name: Text,
  program: Text,
  planet: Text,
  crossing_start: Instant,
  verdict: Verdict,
  coverage: Phases,
  exposure_seconds: Int,
  move_seconds: Int,
  calibration_seconds: Int,
  charged_seconds: Int,
  refunded_seconds: Int,
}

pub fn observation(judged: Judged) -> ObservationView {
  claim result.shows(judged)

  ObservationView {
    name: judged.name,
    program: judged.program,
    planet: judged.planet,
    crossing_start: judged.crossing_start,
    verdict: judged.verdict,
    coverage: judged.coverage,
    exposure_seconds: judged.exposure_seconds,
    move_seconds: judged.move_seconds,
    calibration_seconds: judged.calibration_seconds,
    charged_seconds: judged.charged_seconds(),
    refunded_seconds: judged.refunded_seconds(),
  }
}

pub spec fn ObservationView.shows(self, judged: Judged) -> Bool {
  (@name, @program, @planet) == (judged.name, judged.program, judged.planet)
    and (@crossing_start, @verdict, @coverage)
      == (judged.crossing_start, judged.verdict, judged.coverage)
    and @exposure_seconds == judged.exposure_seconds
    and @move_seconds == judged.move_seconds
    and @calibration_seconds == judged.calibration_seconds
    and @charged_seconds == balance.cost(judged)
    and @refunded_seconds == balance.refund(judged)
}

pub data NightView is Json {
  date: Date,
  night: Span,
  totals: Totals,
  observations: List<ObservationView>,
  uploaded_by: Text,
  uploaded_at: Moment,
}

pub fn night(date: Date, stored: Night) -> NightView {
  claim result.date == date and result.night == stored.ledger.night
  claim result.totals == stored.ledger.totals()
  claim result.observations.size == stored.ledger.observations.size
  claim every at, view in result.observations { view.shows(stored.ledger.observations[at]) }

  NightView {
    date,
    night: stored.ledger.night,
    totals: stored.ledger.totals(),
    observations: stored.ledger.observations.map(it => observation(it)),
    uploaded_by: stored.uploaded_by,
    uploaded_at: stored.uploaded_at,
  }
}

pub data BookingView is Json {
  id: Text,
  program: Text,
  planet: Text,
  crossing_start: Instant,
  window: Span,
  seconds: Int,
  status: Status,
  funded: Bool,
  outdated: Bool,
}

pub fn booking(
  key: BookingKey,
  booked: Booking,
  status: Status,
  funded: Bool,
  outdated: Bool,
) -> BookingView {
  (code, id) = key
  BookingView {
    id,
    program: code,
    planet: booked.planet,
    crossing_start: booked.crossing.start,
    window: booked.window,
    seconds: booked.window.seconds(),
    status,
    funded,
    outdated,
  }
}

// It's the booking that's saved under its program and id, as things stand.
pub spec fn BookingView.is_saved_in(self, state: State) -> Bool {
  state.bookings.row((@program, @id)) is some(booked)
    and state.programs.row(@program) is some(program)
    and (@planet, @crossing_start, @window) == (booked.planet, booked.crossing.start, booked.window)
    and @seconds == booked.window.seconds()
    and @status == booking_rules.status(state, @program, booked)
    and @funded == funding.is_funded(state, @program, program, booked)
    and @outdated == (booking_rules.is_held(state, booked) and not booked.has_room_for(program))
}
