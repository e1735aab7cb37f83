// Who may do what.
import error
import server/http
import server/members
import server/verbs

// Everyone joins as an investigator. Operators upload night logs, and see everything. Admins also
// give out hours and roles.
pub const investigator_role = 0
pub const operator_role = 1
pub const admin_role = 2

pub type Operator = http.Staff<Text>
pub type Admin = verbs.HasRole<Text, admin_role>

// No request demotes an admin, so the service is never left without one.
pub fn check_role_may_change(member: members.Member) {
  if member.role >= admin_role {
    fail error.forbidden("an admin's role can't be changed", code: "is_admin")
  }
}
