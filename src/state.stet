// The stored data, and the rules that every change has to follow.
import time { Date }
import server/saved_state { Tx }
import server/store
import ./access
import ./booking { Booking }
import ./booking_queries
import ./ledger { Ledger }
import ./night_log { NightLog, NightSpan }
import ./program { Program, seconds_per_day }
import ./span { Span }
import ./spec/funding
import ./spec/settlement { is_settlement }

// A night's row is the only record of its charges, and no balance is stored. So replacing the row
// can't leave an old charge behind.
pub data Night { ledger: Ledger, uploaded_by: Text, uploaded_at: Moment }

pub data NightIndexes { start: store.Index<Int>, program: store.Index<Text> }

pub NightIndexes is store.Indexes<Date, Night> {
  fn add_keys(edit self, _date: Date, night: Night) {
    claim every key: Int {
      @start.has(key) == ((old @start).has(key) or key == night.ledger.night.start.unix)
    }

    claim every code: Text {
      @program.has(code)
        == ((old @program).has(code) or any it in night.ledger.observations { it.program == code })
    }

    @start.add(night.ledger.night.start.unix)
    for code in Set.of(night.ledger.observations.map(it => it.program)) { @program.add(code) }
  }
}

pub type BookingKey = (Text, Text)  // the program's code, and the booking's id

pub data BookingIndexes { start: store.Index<Int>, program_and_start: store.Index<(Text, Int)> }

pub BookingIndexes is store.Indexes<BookingKey, Booking> {
  fn add_keys(edit self, key: BookingKey, booked: Booking) {
    @start.add(booked.window.start.unix)
    @program_and_start.add((key.0, booked.window.start.unix))
  }
}

pub type State {
  pub programs: store.Table<Text, Program> = store.Table(),  // by code
  pub nights: store.Table<Date, Night, store.InMemory, NightIndexes> = store.Table(),
  pub logs: store.Table<Date, NightLog> = store.Table(),  // what each night was settled from
  pub bookings: store.Table<BookingKey, Booking, store.InMemory, BookingIndexes> = store.Table(),
}

pub State is store.Tables

pub const database = saved_state.Database<State>.new()

// The dates of the nights that have some of these seconds.
pub fn State.nights_during(self, span: Span) -> List<Date> {
  claim every date: Date {
    result.has(date) == (@nights.row(date) is some(night) and night.ledger.night.overlaps(span))
  }

  nearby =
    @nights.all_by(it => it.start).after(span.start.unix - seconds_per_day).before(span.end.unix)
  dates = nearby.keys()
  prove every date: Date {
    if @nights.row(date) is some(night) and night.ledger.night.overlaps(span) { dates.has(date) }
  } by {
    if @nights.row(date) is some(night) {
      prove span.start.unix - seconds_per_day < night.ledger.night.start.unix < span.end.unix
      prove @nights.rows_with(it => it.start, night.ledger.night.start.unix).get(date) is not none
    }
  }

  var during = List<Date>()
  for done, date in dates {
    invariant every it: Date {
      during.has(it)
        == (dates[..done].has(it)
          and @nights.row(it) is some(night)
          and night.ledger.night.overlaps(span))
    }

    if @span_of(date).overlaps(span) { during.push(date) }
  }

  during
}

fn State.span_of(self, date: Date) -> NightSpan {
  @nights.read(date, it => it.ledger.night) else panic("the index has only stored nights")
}

// Finds a night with another date that has some of these seconds.
pub fn State.clashing_night(self, date: Date, span: NightSpan) -> NightSpan? {
  claim (result is none) == every other: Date {
    other == date or @nights.row(other) is not some(night) or not night.ledger.night.overlaps(span)
  }

  dates = @nights_during(span)
  @span_of(try dates.first_where(other => other != date))
}

// ## The rules for every change

pub State is saved_state.Stored {
  keeps_members = true

  fn rules(before: State, after: State, edit tx: Tx) {
    // A new table won't compile until it's listed here. Give it its rules below.
    State { programs: _, nights: _, logs: _, bookings: _ } = after

    only_an_admin_changes_a_program(before, after, edit tx)
    only_an_operator_changes_a_night(before, after, edit tx)
    no_second_is_in_two_nights(before, after, edit tx)
    only_its_people_change_a_programs_bookings(before, after, edit tx)
    no_second_is_booked_twice(before, after, edit tx)
    a_booking_only_changes_by_being_cancelled(before, after, edit tx)
    a_change_to_bookings_changes_nothing_else(before, after, edit tx)

    // These two are only proved, since checking them would read every row.
    if not tx.skips_proof {
      proved require if before.is_settled() { after.is_settled() }
      proved require new_bookings_have_their_hours(before, after)
    }
  }
}

fn only_an_admin_changes_a_program(before: State, after: State, edit tx: Tx) {
  holds = after.programs.all_changes(before.programs, (_, _, _) => tx.role >= access.admin_role)
  kept = tx.keeps_rule("only an admin changes a program", holds)
  proved require kept
}

fn only_an_operator_changes_a_night(before: State, after: State, edit tx: Tx) {
  holds = after.nights.all_changes(before.nights, (_, _, _) => tx.role >= access.operator_role)
    and after.logs.all_changes(before.logs, (_, _, _) => tx.role >= access.operator_role)
  kept = tx.keeps_rule("only an operator changes a night", holds)
  proved require kept
}

fn no_second_is_in_two_nights(before: State, after: State, edit tx: Tx) {
  holds = after.nights.all_changes(before.nights, (date, _, new_night) => {
    night = new_night else return true
    after.clashing_night(date, night.ledger.night) is none
  })

  kept = tx.keeps_rule("no second is in two nights", holds)
  proved require kept
}

fn only_its_people_change_a_programs_bookings(before: State, after: State, edit tx: Tx) {
  holds = after.bookings.all_changes(before.bookings, ((code, _), _, _) => {
    program = before.programs.get(code) else return false
    tx.role >= access.operator_role or program.investigators.has(tx.user_id)
  })

  kept = tx.keeps_rule("only its investigators and operators change a program's bookings", holds)
  proved require kept
}

fn no_second_is_booked_twice(before: State, after: State, edit tx: Tx) {
  holds = after.bookings.all_changes(before.bookings, (key, _, new_booking) => {
    booked = new_booking else return true
    not booking_queries.is_taken(after, key, booked.window)
  })

  kept = tx.keeps_rule("no second is booked twice", holds)
  proved require kept
}

// So a booking can't be moved, or be erased once it's part of a night's history.
fn a_booking_only_changes_by_being_cancelled(before: State, after: State, edit tx: Tx) {
  holds = after.bookings.all_changes(before.bookings, (_, old_booking, new_booking) => {
    booked = old_booking else return true
    new_booking is none and booking_queries.is_held(before, booked)
  })

  kept = tx.keeps_rule("a booking only changes by being cancelled while held", holds)
  proved require kept
}

// A night is settled from its log and programs alone, so a booking can't reach a charge.
fn a_change_to_bookings_changes_nothing_else(before: State, after: State, edit tx: Tx) {
  holds = after.bookings.all_changes(before.bookings, (_, _, _) => false)
    or (after.programs.all_changes(before.programs, (_, _, _) => false)
      and after.nights.all_changes(before.nights, (_, _, _) => false)
      and after.logs.all_changes(before.logs, (_, _, _) => false))
  kept = tx.keeps_rule("a change to bookings changes nothing else", holds)
  proved require kept
}

// Each saved night is the settlement of the log that's saved with it, and neither is there alone.
spec fn State.is_settled(self) -> Bool {
  every date: Date {
    match (@nights.row(date), @logs.row(date)) {
      (some(night), some(log)) => is_settlement(night.ledger, log)
      (none, none) => true
      else => false
    }
  }
}

pub proof fn a_new_state_is_settled() { claim State {}.is_settled() }

// No change that makes a booking leaves its program short of hours.
spec fn new_bookings_have_their_hours(before: State, after: State) -> Bool {
  every key: BookingKey {
    if before.bookings.row(key) is none and after.bookings.row(key) is not none {
      after.programs.row(key.0) is some(program)
        and funding.free_seconds(after, key.0, program) >= 0
    }
  }
}
