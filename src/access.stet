// Who may do what.
import error
import server/http
import server/saved_state { Tx }
import server/verbs
import ./privacy
import ./program { Program }
import ./state { State }

// Everyone joins as an investigator. Operators upload night logs, and see everything. Admins also
// give out hours and roles.
pub const investigator_role = 0
pub const operator_role = 1
pub const admin_role = 2

// The claims about privacy go by these too, and the library gives role 0 to anyone who joins.
claim investigator_role == 0 and investigator_role < operator_role < admin_role

pub type Operator = http.Staff<Text>
pub type Admin = verbs.HasRole<Text, admin_role>

// A change that needs a role starts with this, since the proofs in `State.rules` don't see what its
// route asked of the caller.
pub fn check_role(tx: Tx, needed: Int) {
  if tx.role < needed { fail error.forbidden() }
}

// An admin may demote another, whose password may be lost or stolen. Nobody demotes themselves, so
// the service is never left without an admin.
pub fn check_may_set_role(admin: Admin, member_id: Str) {
  if member_id == admin.caller.id {
    fail error.forbidden("you can't change your own role", code: "own_role")
  }
}

// A program that the caller may see. Only this module makes one, and its data is read through it.
pub check Visible { pub readonly code: Text, pub readonly program: Program }

pub fn view(caller: http.SignedIn<Text>, code: Str, program: Program) -> Visible? {
  claim (result is not none)
    == (caller.role >= operator_role or program.investigators.has(caller.id))
  claim if result is some(visible) { visible.code == code and visible.program == program }

  if may_see(caller, program) { Visible { code, program } } else { none }
}

pub fn may_see(caller: http.SignedIn<Text>, program: Program) -> Bool {
  caller.role >= operator_role or program.investigators.has(caller.id)
}

// Someone else's program gets 404, as if it didn't exist.
pub fn find_program(state: State, caller: http.SignedIn<Text>, code: Str) -> Visible {
  error.found(view(caller, code, error.found(state.programs.get(code))))
}

// An operator sees every program.
pub fn find_any_program(state: State, _: Operator, code: Str) -> Visible {
  Visible { code, program: error.found(state.programs.get(code)) }
}

// Like `find_program`, for a change to its bookings. It goes by who the change is made for.
pub fn find_program_to_book(state: State, tx: Tx, code: Str) -> Visible {
  claim succeeds == privacy.may_book(tx, state, code)
  claim if fails { fails error.Error { status: 404, .. } }
  claim if succeeds {
    result.code == code and state.programs.row(code) == result.program
  }

  program = error.found(state.programs.get(code))
  if tx.role < operator_role and not program.investigators.has(tx.user_id) {
    fail error.not_found()
  }

  Visible { code, program }
}
