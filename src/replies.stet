// Every reply that tells an investigator about the stored data. Put a new one here, and in
// privacy.stet.
import error
import json { Json }
import server/http { SignedIn }
import server/saved_state { Tx }
import ./access
import ./booking { Wanted }
import ./booking_changes
import ./booking_views { BookingPage, BookingView }
import ./paging { Paging }
import ./privacy { may_book, seen_by }
import ./spec/funding
import ./state { State }
import ./statement { NightCharges, Statement, Summary }

pub fn program(state: State, caller: SignedIn<Text>, code: Str) -> Statement {
  claim succeeds == (seen_by(caller, state, code) is not none)
  claim if succeeds {
    result.code == code and seen_by(caller, state, code) == result.program
  }

  claim if succeeds { funding.gives(state, code, result.program, result.balance) }

  claim if succeeds { result.has_its_outlooks() }

  statement.of(state, access.find_program(state, caller, code))
}

pub data ProgramPage is Json { programs: List<Summary>, next: Text? }

pub fn programs(state: State, caller: SignedIn<Text>, paging: Paging) -> ProgramPage {
  claim succeeds and every summary in result.programs { is_own_summary(summary, state, caller) }

  page = state.programs.all().page<Text>(paging.from, paging.limit, (code, stored) => {
    if access.may_see(caller, stored) { code } else { none }
  })

  var summaries = List<Summary>()
  for code in page.items {
    summaries.push(statement.summary(state, access.find_program(state, caller, code)))
  }

  ProgramPage { programs: summaries, next: page.next }
}

spec fn is_own_summary(summary: Summary, state: State, caller: SignedIn<Text>) -> Bool {
  seen_by(caller, state, summary.code) is some(own)
    and summary.title == own.title
    and funding.gives(state, summary.code, own, summary.balance)
}

pub data ChargePage is Json { nights: List<NightCharges>, next: Text? }

pub fn charges(state: State, caller: SignedIn<Text>, code: Str, paging: Paging) -> ChargePage {
  claim succeeds == (seen_by(caller, state, code) is not none)
  claim if succeeds {
    every night in result.nights { night.shows_only(state, code) }
  }

  page = statement.charges(state, access.find_program(state, caller, code), paging)
  ChargePage { nights: page.items, next: page.next }
}

pub fn book(edit state: State, tx: Tx, code: Str, id: Text, wanted: Wanted) -> BookingView {
  claim if not may_book(tx, old state, code) { fails error.Error { status: 404, .. } }
  claim if succeeds {
    result.program == code and result.id == id and result.is_saved_in(state)
  }

  booked =
    booking_changes.book(edit state, access.find_program_to_book(state, tx, code), id, wanted)
  booking_views.of_new((code, id), booked)
}

pub fn cancel(edit state: State, tx: Tx, code: Str, id: Text) {
  claim if not may_book(tx, old state, code) { fails error.Error { status: 404, .. } }

  booking_changes.cancel(edit state, access.find_program_to_book(state, tx, code), id)
}

pub fn list_bookings(
  state: State,
  caller: SignedIn<Text>,
  code: Str,
  paging: Paging,
) -> BookingPage {
  claim succeeds == (seen_by(caller, state, code) is not none)
  claim if succeeds {
    every it in result.bookings { it.program == code and it.is_saved_in(state) }
  }

  page = statement.bookings(state, access.find_program(state, caller, code), paging)
  BookingPage { bookings: page.items, next: page.next }
}
