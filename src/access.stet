// Who may do what.
import server/verbs

// Operators upload night logs, and see everything. Admins also give out hours and roles. Everyone
// else has role 0.
pub const operator_role = 1
pub const admin_role = 2

pub type Admin = verbs.HasRole<Text, admin_role>
