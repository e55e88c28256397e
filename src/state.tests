// These tests break each rule in `State.rules` on purpose. The routes never do, so nothing else
// would notice if a rule were weakened or removed. An installer's room is tried here with a small
// limit, and test/room.stet reaches the real one.
import ./samples { home }
import ./units { Load }

// Returns whether the rules let `user_id` make this edit, starting from a State in which Ann has
// the study "0", with a reading of 5 A.
fn is_allowed(user_id: Str, make_edit: fn(edit State)) -> Bool {
  var before = State {}
  put_study(edit before, "ann", 0)
  put_block(edit before, "0", 0, [5, none, none])
  is_allowed_in(before, user_id, make_edit)
}

fn is_allowed_in(before: State, user_id: Str, make_edit: fn(edit State)) -> Bool {
  var after = copy before, tx = saved_state.fake_tx(user_id, Moment.epoch())
  make_edit(edit after)
  saved_state.run_rules(before, after, edit tx)
  tx.broken_rule is none
}

fn put_study(edit state: State, owner: Str, number: Int) {
  state.studies.put("{number}", Private(owner, Study { settings: home() }))
}

fn put_block(edit state: State, study_id: Str, number: Int, load: Load) {
  var saved = Block.empty()
  saved.record(0, load)
  state.blocks.put(("ann", study_id, number), Private("ann", saved))
}

fn delete_study(edit state: State) {
  var tx = saved_state.fake_tx("ann", Moment.epoch())
  state.remove_study(edit tx, "ann", "0")
}

fn purge_study(edit state: State) {
  var tx = saved_state.fake_tx("", Moment.epoch())
  state.purge_some(edit tx, ("ann", "0"))
}

test "only its installer can add, change or delete a study" {
  expect is_allowed("ann", state => delete_study(edit state))
  expect not is_allowed("bo", state => delete_study(edit state))
  expect not is_allowed("bo", state => put_study(edit state, "bo", 0))
  expect not is_allowed("bo", state => put_study(edit state, "ann", 1))
}

test "an installer has at most 1,000 studies" {
  expect is_allowed("ann", state => for i in 1..1_000 { put_study(edit state, "ann", i) })
  expect not is_allowed("ann", state => for i in 1..1_001 { put_study(edit state, "ann", i) })
}

test "an installer's room is shared by their studies, and by nobody else's" {
  var before = State {}
  put_block(edit before, "0", 0, [1, 1, 1])
  for number in 0..2 {
    before.blocks.put(("anna", "2", number), Private("anna", Block.empty()))
  }

  var after = copy before
  put_block(edit after, "0", 1, [1, 1, 1])
  expect after.has_room(before, 2)
  put_block(edit after, each("0", "1"), 2, [1, 1, 1])
  expect not after.has_room(before, 2)
}

test "only its installer or logger can change a study's readings" {
  expect is_allowed("ann", state => put_block(edit state, "0", 1, [1, 1, 1]))
  expect not is_allowed("bo", state => put_block(edit state, "0", 1, [1, 1, 1]))
  expect not is_allowed("key:1", state => put_block(edit state, "0", 1, [1, 1, 1]))
  expect not is_allowed("ann", state => put_block(edit state, "no such study", 1, [1, 1, 1]))
}

test "a reading is never lost or lowered while its study exists" {
  expect is_allowed("ann", state => put_block(edit state, "0", 0, [6, 1, none]))
  expect not is_allowed("ann", state => put_block(edit state, "0", 0, [4.999, 1, 1]))
  expect not is_allowed("ann", state => put_block(edit state, "0", 0, [none, 1, 1]))
  expect not is_allowed("ann", state => state.blocks.remove(("ann", "0", 0)))
  expect is_allowed("ann", state => delete_study(edit state))
}

test "a deleted study leaves no readings behind" {
  expect not is_allowed("ann", state => state.studies.remove("0"))
  expect not is_allowed("ann", state => {
    delete_study(edit state)
    state.purges.remove(("ann", "0"))
  })
}

test "a purge takes a batch at a time, and can't end early" {
  var state = State {}
  put_study(edit state, "ann", 0)
  for number in 0..401 { put_block(edit state, "0", number, [1, 1, 1]) }
  delete_study(edit state)
  for left in [201, 1, 0] {
    expect not is_allowed_in(state, "", after => after.purges.remove(("ann", "0")))
    expect is_allowed_in(state, "", after => purge_study(edit after))
    purge_study(edit state)
    expect state.blocks.size() == left
  }

  expect state.purges.size() == 0
}

test "a study that hasn't been deleted can't be purged" {
  expect not is_allowed(each("ann", ""), state => purge_study(edit state))
}

test "a removed installer's rows are deleted, and nobody else's are" {
  var state = State {}
  put_study(edit state, "ann", 0)
  put_study(edit state, "ann", 2)
  for number in 0..501 { put_block(edit state, "0", number, [1, 1, 1]) }
  put_study(edit state, "bo", 1)
  state.blocks.put(("bo", "1", 0), Private("bo", Block.empty()))
  var tx = saved_state.fake_tx("ann", Moment.epoch())
  while state.remove_a_study(edit tx) {}
  while state.purges.all().keys().first() is some(key) { state.purge_some(edit tx, key) }
  expect state.studies.all().keys() == ["1"] and state.blocks.all().keys() == [("bo", "1", 0)]
}
