// These tests break each rule in `State.rules` on purpose. The routes never do, so nothing else
// would notice if a rule were weakened or removed.
import ./samples

fn is_allowed(before: State, role: Int, make_edit: fn(edit State)) -> Bool {
  var after = copy before, tx = saved_state.fake_tx("someone", Moment.epoch(), role)
  make_edit(edit after)
  saved_state.run_rules(before, after, edit tx)
  tx.broken_rule is none
}

test "only an admin changes a program" {
  role = each(0, access.operator_role, access.admin_role)
  allowed = is_allowed(State {}, role, state => state.programs.put("giants", samples.program()))
  expect allowed == (role == access.admin_role)
}
