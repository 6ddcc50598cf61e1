// These tests break each rule in `State.rules` on purpose. The routes never do, so nothing else
// would notice if a rule were weakened or removed.

fn signed(by: Str) -> Signature { Signature { by, at: Moment.epoch() } }

fn add_specimen(edit state: State, number: Str, description: Remark) {
  state.specimens.put(number, Specimen { description, signature: signed("ann") })
}

// Returns whether the rules let this member make this edit to a small catalog.
fn is_allowed(user_id: Str, role: Role, make_edit: fn(edit State)) -> Bool {
  var before = State {}
  add_specimen(edit before, "A", "shale")
  var after = copy before, tx = saved_state.fake_tx(user_id, Moment.epoch(), role.rank)
  make_edit(edit after)
  saved_state.run_rules(before, after, edit tx)
  tx.broken_rule is none
}

test "a specimen is never changed" {
  expect is_allowed("ann", :admin, state => add_specimen(edit state, "B", "chalk"))
  expect not is_allowed("ann", :admin, state => add_specimen(edit state, "A", "chalk"))
  expect not is_allowed("ann", :admin, state => state.specimens.remove("A"))
}

test "only researchers add specimens" {
  expect is_allowed("bo", :researcher, state => add_specimen(edit state, "B", "chalk"))
  expect not is_allowed("bo", :student, state => add_specimen(edit state, "B", "chalk"))
}
