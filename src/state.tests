// These tests break each rule in `State.rules` on purpose. The routes never do, so nothing else
// would notice if a rule were weakened or removed.
import ./samples { home }

// Returns whether the rules let `user_id` make this edit, starting from a State in which Ann has
// the study "0".
fn is_allowed(user_id: Str, make_edit: fn(edit State)) -> Bool {
  var before = State {}
  put_study(edit before, "ann", 0)
  var after = copy before, tx = saved_state.fake_tx(user_id, Moment.epoch())
  make_edit(edit after)
  saved_state.run_rules(before, after, edit tx)
  tx.broken_rule is none
}

fn put_study(edit state: State, owner: Str, number: Int) {
  state.studies.put("{number}", Private(owner, Study { settings: home() }))
}

test "only its installer can add, change or delete a study" {
  expect is_allowed("ann", state => state.studies.remove("0"))
  expect not is_allowed("bo", state => state.studies.remove("0"))
  expect not is_allowed("bo", state => put_study(edit state, "bo", 0))
  expect not is_allowed("bo", state => put_study(edit state, "ann", 1))
}

test "an installer has at most 1,000 studies" {
  expect is_allowed("ann", state => for i in 1..1_000 { put_study(edit state, "ann", i) })
  expect not is_allowed("ann", state => for i in 1..1_001 { put_study(edit state, "ann", i) })
}
