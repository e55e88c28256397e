// These tests break each rule in `State.rules` on purpose. The routes never do, so nothing else
// would notice if a rule were weakened or removed. An installer's room is tried here with a small
// limit, and test/room.stet reaches the real one.
import ./samples { date, home, moment }
import ./units { Load }

// The first rule that `user_id` breaks with this edit, starting from a State in which Ann has the
// study "0", with a reading of 5 A.
fn broken_rule(user_id: Str, make_edit: fn(edit State)) -> Text? {
  var before = State {}
  put_study(edit before, "ann", 0)
  put_block(edit before, "0", 0, [5, none, none])
  broken_rule_in(before, user_id, make_edit)
}

fn broken_rule_in(before: State, user_id: Str, make_edit: fn(edit State)) -> Text? {
  var after = copy before, tx = saved_state.fake_tx(user_id, Moment.epoch())
  make_edit(edit after)
  saved_state.run_rules(before, after, edit tx)
  tx.broken_rule.map(rule => "{rule.text()}")
}

fn put_study(edit state: State, owner: Str, number: Int) {
  state.studies.put("{number}", Private(owner, Study { settings: every_second() }))
}

// Its four days fill 576 blocks, from `first_block` on.
fn every_second() -> Settings { Settings { ..home(), interval_seconds: 1 } }

const first_block: Int = moment("2027-02-01T00:00:00Z").seconds() / block_size

// `number` counts from the study's first block.
fn put_block(edit state: State, study_id: Str, number: Int, load: Load) {
  put_reading(edit state, study_id, (first_block + number) * block_size, load)
}

// This replaces any other readings in the slot's block.
fn put_reading(edit state: State, study_id: Str, slot: Int, load: Load) {
  var saved = Block.empty()
  saved.record(slot % block_size, load)
  state.blocks.put(("ann", study_id, slot / block_size), Private("ann", saved))
}

fn put_settings(edit state: State, settings: Settings) {
  state.studies.put("0", Private("ann", Study { settings }))
}

fn delete_study(edit state: State) {
  var tx = saved_state.fake_tx("ann", Moment.epoch())
  state.remove_study(edit tx, "ann", "0")
}

fn purge_study(edit state: State) {
  var tx = saved_state.fake_tx("", Moment.epoch())
  state.purge_some(edit tx, ("ann", "0"))
}

test "only its installer can add, change or delete a study" {
  rule = "only its installer can add, change or delete a study"
  expect broken_rule("ann", state => delete_study(edit state)) is none
  expect broken_rule("bo", state => delete_study(edit state)) == rule
  expect broken_rule("bo", state => put_study(edit state, "bo", 0)) == rule
  expect broken_rule("bo", state => put_study(edit state, "ann", 1)) == rule
}

test "an installer has at most 1,000 studies" {
  rule = "You have 1,000 studies. Delete one first."
  expect broken_rule("ann", state => for i in 1..1_000 { put_study(edit state, "ann", i) }) is none
  expect broken_rule("ann", state => for i in 1..1_001 { put_study(edit state, "ann", i) }) == rule
}

test "an installer's room is shared by their studies, and by nobody else's" {
  var before = State {}
  put_block(edit before, "0", 0, [1, 1, 1])
  for number in 0..2 {
    before.blocks.put(("anna", "2", number), Private("anna", Block.empty()))
  }

  var after = copy before
  put_block(edit after, "0", 1, [1, 1, 1])
  expect after.has_room(before, 2)
  put_block(edit after, each("0", "1"), 2, [1, 1, 1])
  expect not after.has_room(before, 2)
}

test "only its installer or logger can change a study's readings" {
  rule = "only its installer or logger can change a study's readings"
  expect broken_rule("ann", state => put_block(edit state, "0", 1, [1, 1, 1])) is none
  expect broken_rule("bo", state => put_block(edit state, "0", 1, [1, 1, 1])) == rule
  expect broken_rule("key:1", state => put_block(edit state, "0", 1, [1, 1, 1])) == rule
  expect broken_rule("ann", state => put_block(edit state, "no such study", 1, [1, 1, 1])) == rule
}

test "a reading is never lost or lowered while its study exists" {
  rule = "a reading is never lost or lowered while its study exists"
  expect broken_rule("ann", state => put_block(edit state, "0", 0, [6, 1, none])) is none
  expect broken_rule("ann", state => put_block(edit state, "0", 0, [4.999, 1, 1])) == rule
  expect broken_rule("ann", state => put_block(edit state, "0", 0, [none, 1, 1])) == rule
  expect broken_rule("ann", state => state.blocks.remove(("ann", "0", first_block))) == rule
  expect broken_rule("ann", state => delete_study(edit state)) is none
}

test "a study's phases and interval never change" {
  changed = each(
    Settings { ..every_second(), phases: 1 },
    Settings { ..every_second(), interval_seconds: 60 },
  )

  expect broken_rule("ann", state => put_settings(edit state, changed))
    == "a study's phases and interval never change"
  expect broken_rule("ann", state => put_settings(edit state, Settings {
    ..every_second(),
    limit_amps: 35,
  })) is none
}

test "a deleted study can't be put back over its readings" {
  var state = State {}
  put_study(edit state, "ann", 0)
  put_block(edit state, "0", 0, [1, 1, 1])
  delete_study(edit state)
  expect broken_rule_in(state, "ann", after => put_settings(edit after, home()))
    == "a new study inherits no readings"
}

fn slot_of(at: Str, settings: Settings) -> Int { moment(at).seconds() / settings.interval_seconds }

// A block holds ten minutes at the first of these intervals, and over six days at the last.
test "a study's days and time zone leave out no reading" {
  settings = Settings { ..home(), interval_seconds: each(1, 60, 900) }
  for (at, changed, is_left_out) in [
    ("2027-02-01T23:45:00Z", Settings { ..settings, first_day: date("2027-02-02") }, true),
    ("2027-02-02T00:00:00Z", Settings { ..settings, first_day: date("2027-02-02") }, false),
    ("2027-02-03T23:59:59Z", Settings { ..settings, last_day: date("2027-02-03") }, false),
    ("2027-02-04T00:00:00Z", Settings { ..settings, last_day: date("2027-02-03") }, true),
    ("2027-02-04T23:45:00Z", Settings { ..settings, last_day: date("2027-02-02") }, true),
    ("2027-02-01T04:59:59Z", Settings { ..settings, time_zone: "America/New_York" }, true),
    ("2027-02-01T05:00:00Z", Settings { ..settings, time_zone: "America/New_York" }, false),
    ("2027-02-04T22:59:59Z", Settings { ..settings, time_zone: "Europe/Berlin" }, false),
    ("2027-02-04T23:00:00Z", Settings { ..settings, time_zone: "Europe/Berlin" }, true),
  ] {
    var state = State {}
    put_settings(edit state, settings)
    put_reading(edit state, "0", slot_of(at, settings), [none, none, 0])
    expect broken_rule_in(state, "ann", after => put_settings(edit after, changed))
      == if is_left_out { "a study's days and time zone leave out no reading" } else { none }
  }
}

test "a reading lies within its study's days and phases" {
  settings = Settings { ..home(), phases: 2, interval_seconds: each(1, 60, 900) }
  var state = State {}
  put_settings(edit state, settings)
  cases: List<(Str, Load, Bool)> = [
    ("2027-01-31T23:59:59Z", [1, 1, none], false),
    ("2027-02-01T00:00:00Z", [1, 1, none], true),
    ("2027-02-04T23:59:59Z", [1, 1, none], true),
    ("2027-02-05T00:00:00Z", [none, 0, none], false),
    ("2027-02-02T12:00:00Z", [1, 1, 0], false),
  ]

  for (at, load, is_within) in cases {
    expect broken_rule_in(
      state,
      "ann",
      after => put_reading(edit after, "0", slot_of(at, settings), load),
    ) == if is_within { none } else { "a reading lies within its study's days and phases" }
  }
}

test "a deleted study leaves no readings behind" {
  rule = "deleting a study starts a purge of its readings"
  expect broken_rule("ann", state => state.studies.remove("0")) == rule
  expect rule == broken_rule("ann", state => {
    delete_study(edit state)
    state.purges.remove(("ann", "0"))
  })
}

test "a purge takes a batch at a time, and can't end early" {
  rule = "a purge leaves no readings behind"
  var state = State {}
  put_study(edit state, "ann", 0)
  for number in 0..401 { put_block(edit state, "0", number, [1, 1, 1]) }
  delete_study(edit state)
  for left in [201, 1, 0] {
    expect broken_rule_in(state, "", after => after.purges.remove(("ann", "0"))) == rule
    expect broken_rule_in(state, "", after => purge_study(edit after)) is none
    purge_study(edit state)
    expect state.blocks.size() == left
  }

  expect state.purges.size() == 0
}

test "a study that hasn't been deleted can't be purged" {
  expect broken_rule("ann", state => { _ = state.blocks.remove_range(:under(("ann", "0"))) })
    == "a reading is never lost or lowered while its study exists"
  expect broken_rule("", state => { _ = state.blocks.remove_range(:under(("ann", "0"))) })
    == "only its installer or logger can change a study's readings"
}

test "a removed installer's rows are deleted, and nobody else's are" {
  var state = State {}
  put_study(edit state, "ann", 0)
  put_study(edit state, "ann", 2)
  for number in 0..501 { put_block(edit state, "0", number, [1, 1, 1]) }
  put_study(edit state, "bo", 1)
  state.blocks.put(("bo", "1", 0), Private("bo", Block.empty()))
  var tx = saved_state.fake_tx("ann", Moment.epoch())
  while state.remove_a_study(edit tx) {}
  while state.purges.all().keys().first() is some(key) { state.purge_some(edit tx, key) }
  expect state.studies.all().keys() == ["1"] and state.blocks.all().keys() == [("bo", "1", 0)]
}
