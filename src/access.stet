// Who may do what.
import error
import server/http
import server/members
import server/verbs
import ./program { Program }
import ./state { State }

// Everyone joins as an investigator. Operators upload night logs, and see everything. Admins also
// give out hours and roles.
pub const investigator_role = 0
pub const operator_role = 1
pub const admin_role = 2

pub type Operator = http.Staff<Text>
pub type Admin = verbs.HasRole<Text, admin_role>

// No request demotes an admin, so the service is never left without one.
pub fn check_role_may_change(member: members.Member) {
  if member.role >= admin_role {
    fail error.forbidden("an admin's role can't be changed", code: "is_admin")
  }
}

// A program that the caller may see. Only `view` makes one, and its charges are read through it.
pub check Visible { pub readonly code: Text, pub readonly program: Program }

pub fn view(caller: http.SignedIn<Text>, code: Str, program: Program) -> Visible? {
  claim (result is not none)
    == (caller.role >= operator_role or program.investigators.has(caller.id))
  claim if result is some(visible) { visible.code == code }

  if caller.role < operator_role and not program.investigators.has(caller.id) { return none }
  Visible { code, program }
}

// Someone else's program gets 404, as if it didn't exist.
pub fn find_program(state: State, caller: http.SignedIn<Text>, code: Str) -> Visible {
  error.found(view(caller, code, error.found(state.programs.get(code))))
}
