// What a program has left. Its free seconds are those that are neither spent nor held.
import ../balance { Balance, Funds }
import ../booking { Booking }
import ../program { Program }
import ../state { State }
import ./booking_rules { held, is_held }
import ./history

// Whether this is the balance that the program's observations and bookings give it.
pub spec fn gives(state: State, code: Str, program: Program, left: Balance) -> Bool {
  balance.is_balance(left, program, history.of(state, code), held(state, code))
}

pub spec fn has_funds(state: State, code: Str, funds: Funds) -> Bool {
  state.programs.row(code) is some(program)
    and gives(state, code, program, funds.left)
    and funds.held == held(state, code)
}

pub spec fn free_seconds(state: State, code: Str, program: Program) -> Int {
  program.hours.units * 36
    - history.of(state, code).sum(it => balance.cost(it))
    - held(state, code).sum(it => it.seconds())
}

// It isn't held, or what's free would cover it if the program's later bookings were given up.
pub spec fn is_funded(state: State, code: Str, program: Program, booked: Booking) -> Bool {
  later = held(state, code)
    .sum(it => if it.start.unix > booked.window.start.unix { it.seconds() } else { 0 })
  not is_held(state, booked) or free_seconds(state, code, program) + later >= 0
}
