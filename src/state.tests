// These tests break each rule in `State.rules` on purpose. The routes never do, so nothing else
// would notice if a rule were weakened or removed.

// Returns whether the rules let a member with this role make the change.
fn is_allowed(role: Int, change: fn(edit State)) -> Bool {
  before = State {}
  var after = copy before, tx = saved_state.fake_tx("cora", Moment.epoch(), role)
  change(edit after)
  saved_state.run_rules(before, after, edit tx)
  tx.broken_rule is none
}

test "only coordinators add jobs" {
  job = Job { name: "Medic", min_rest_days: 7 }
  expect is_allowed(coordinator_role, state => state.jobs.insert("medic", job))
  expect not is_allowed(0, state => state.jobs.insert("medic", job))
}
