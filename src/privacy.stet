// Proves that an investigator is told nothing about a program that isn't theirs. Nothing calls this
// code, and main.stet imports it so that it's proved.
import time { Date }
import server/http { SignedIn }
import server/saved_state { Tx }
import ./access
import ./lemmas/tables
import ./paging { Paging }
import ./program { Program }
import ./replies
import ./spec/booking_rules
import ./spec/history
import ./state { State }

// The program with this code, if the caller may see it. This doesn't call `access.view`, or a
// mistake there would change the rule along with the code.
pub spec fn seen_by(caller: SignedIn<Text>, state: State, code: Str) -> Program? {
  stored = try state.programs.row(code)
  if caller.role >= access.operator_role or stored.investigators.has(caller.id) {
    stored
  } else {
    none
  }
}

pub spec fn may_book(tx: Tx, state: State, code: Str) -> Bool {
  state.programs.row(code) is some(stored)
    and (tx.role >= access.operator_role or stored.investigators.has(tx.user_id))
}

// The caller's own programs, and those programs' observations and held windows, are the same in
// both.
// Anything else may differ: other programs, their observations and bookings, whole nights and all
// of the logs.
spec fn look_alike(caller: SignedIn<Text>, one: State, other: State) -> Bool {
  every code: Text {
    seen_by(caller, one, code) == seen_by(caller, other, code)
      and (seen_by(caller, one, code) is none
        or (booking_rules.held(one, code) == booking_rules.held(other, code)
          and every date: Date { history.on(one, date, code) == history.on(other, date, code) }))
  }
}

type Outcome<T, E> = replied(T) | refused(E)

fn outcome<T, E>(reply: fn() -> T fails E) -> Outcome<T, E> {
  :replied(reply() catch refusal { return :refused(refusal) })
}

// This includes the refusal, so another's program can't be told from one that doesn't exist.
pub fn a_statement_gives_nothing_away(
  caller: SignedIn<Text>,
  one: State,
  other: State,
  code: Text,
) -> ProofOnly<Bool> fails nothing {
  proved require look_alike(caller, one, other)
  claim result

  first = outcome(() => replies.program(one, caller, code))
  second = outcome(() => replies.program(other, caller, code))
  proof {
    if seen_by(caller, one, code) is not none { tables.goes_by_nights(one, other, code) }
  }

  proof_only(identical(first, second))
}

// A proof doesn't know which rows the store puts on a page, so this compares only the refusals.
// What's on a page is claimed in replies.stet.
pub fn refusing_charges_gives_nothing_away(
  caller: SignedIn<Text>,
  one: State,
  other: State,
  code: Text,
  paging: Paging,
) -> ProofOnly<Bool> fails nothing {
  proved require look_alike(caller, one, other)
  claim result

  first = outcome(() => replies.charges(one, caller, code, paging))
  second = outcome(() => replies.charges(other, caller, code, paging))
  proof_only((first is :replied(_) and second is :replied(_)) or identical(first, second))
}

pub fn refusing_bookings_gives_nothing_away(
  caller: SignedIn<Text>,
  one: State,
  other: State,
  code: Text,
  paging: Paging,
) -> ProofOnly<Bool> fails nothing {
  proved require look_alike(caller, one, other)
  claim result

  first = outcome(() => replies.list_bookings(one, caller, code, paging))
  second = outcome(() => replies.list_bookings(other, caller, code, paging))
  proof_only((first is :replied(_) and second is :replied(_)) or identical(first, second))
}
