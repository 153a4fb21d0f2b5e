// These tests break each rule in `State.rules` on purpose. The routes never do, so nothing else
// would notice if a rule were weakened or removed.

// Returns the name of the rule that this edit breaks, if there is one.
fn broken_rule(role: Int, make_edit: fn(edit State)) -> Text? {
  before = State {}
  var after = copy before, tx = saved_state.fake_tx("ann", Moment.epoch(), role)
  make_edit(edit after)
  saved_state.run_rules(before, after, edit tx)
  rule = try tx.broken_rule
  "{rule.text()}"
}

test "only an administrator changes definitions" {
  empty = RecordType { fields: Map() }
  expect broken_rule(admin_role, state => state.types.put("tag", empty)) is none
  expect broken_rule(0, state => state.types.put("tag", empty))
    == "only an administrator changes definitions"
}
