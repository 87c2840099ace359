// These tests break each rule in `State.rules` on purpose. The routes never do, so nothing else
// would notice if a rule were weakened or removed.

// Ann leads the group aero.
fn sample_state() -> State {
  var state = State {}
  state.roles.put(("aero", "ann"), :lead)
  state
}

// Returns the name of the rule that `user_id` would break by making this edit to the sample.
fn broken_rule(user_id: Str, make_edit: fn(edit State)) -> Text? {
  before = sample_state()
  role = if user_id == "root" { admin_role } else { 0 }
  var after = copy before, tx = saved_state.fake_tx(user_id, Moment.epoch(), role)
  make_edit(edit after)
  saved_state.run_rules(before, after, edit tx)
  tx.broken_rule.map(failure => "{failure.text()}")
}

test "only an admin creates a group" {
  rule = "only an admin creates a group"
  expect broken_rule("root", state => state.roles.put(("hydro", "bo"), :lead)) is none
  expect broken_rule("bo", state => state.roles.put(("hydro", "bo"), :lead)) == rule
  expect broken_rule("root", state => state.roles.put(("aero", "root"), :lead)) == rule
}
