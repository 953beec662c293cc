// Each test breaks a rule in `State.rules` on purpose. The routes never do, so nothing else would
// notice if a rule were weakened or removed.

fn is_allowed(before: State, make_edit: fn(edit State)) -> Bool {
  var after = copy before, tx = saved_state.fake_tx("ann", Moment.epoch())
  make_edit(edit after)
  saved_state.run_rules(before, after, edit tx)
  tx.broken_rule is none
}

test "an account is never removed" {
  var before = State {}
  before.accounts.put("A", Account(100, Moment.epoch()))
  expect is_allowed(before, state => state.accounts.put("B", Account(100, Moment.epoch())))
  expect not is_allowed(before, state => state.accounts.remove("A"))
}
