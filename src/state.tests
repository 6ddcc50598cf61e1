// These tests break each rule in `State.rules` on purpose. The routes never do, so nothing else
// would notice if a rule were weakened or removed. `State.is_sound` never runs, so
// `rules_out_clashes` in evidence.stet does that job for it.

import server/members
import ./terms { PeriodRef }

pub fn signed(by: Str) -> Signature { Signature { member_id: by, name: by, at: Moment.epoch() } }

fn add_specimen(edit state: State, number: Name, description: Remark) {
  state.specimens.put(number, Specimen { description, signature: signed("ann") })
}

fn put_scale(edit state: State, name: Name, curator: Str, boundary_count: Int) {
  var definition = Definition {}
  for i in 0..boundary_count { definition.boundaries["b{i}"] = :ma(1) }
  state.scales.put(name, Scale { definition, curator: signed(curator) })
  revision = Revision { changes: Changes {}, note: "", signature: signed(curator) }
  state.revisions.insert((name, "{state.revisions.size()}"), revision)
}

fn put_statement(edit state: State, id: Str, author: Str, age: Age) {
  state.statements.put(("A", id), Statement { age, source: "", signature: signed(author) })
}

fn withdraw(edit state: State, id: Str, by: Str) {
  state.withdrawals.put(("A", id), Withdrawal { reason: "", signature: signed(by) })
}

// Returns whether the rules let this member make this edit to a small catalog.
fn is_allowed(user_id: Str, role: Role, make_edit: fn(edit State)) -> Bool {
  var before = State {}
  add_specimen(edit before, "A", "shale")
  put_scale(edit before, "S", "ann", 1)
  put_statement(edit before, "1", "ann", :older_than("B"))
  put_statement(edit before, "0", "ann", :older_than("B"))
  withdraw(edit before, "0", "ann")
  put_statement(edit before, "named", "ann", :named(PeriodRef { scale: "S", period: "P" }))
  before.moved_labels.put(("S", "P", 0), "Q")
  var after = copy before, tx = saved_state.fake_tx(user_id, Moment.epoch(), role.rank)
  make_edit(edit after)
  saved_state.run_rules(before, after, edit tx)
  tx.broken_rule is none
}

test "a specimen is never changed" {
  expect is_allowed("ann", :admin, state => add_specimen(edit state, "B", "chalk"))
  expect not is_allowed("ann", :admin, state => add_specimen(edit state, "A", "chalk"))
  expect not is_allowed("ann", :admin, state => state.specimens.remove("A"))
}

test "only researchers add specimens" {
  expect is_allowed("bo", :researcher, state => add_specimen(edit state, "B", "chalk"))
  expect not is_allowed("bo", :student, state => add_specimen(edit state, "B", "chalk"))
}

test "only its own curator or an admin changes a scale" {
  expect is_allowed("ann", :curator, state => put_scale(edit state, "S", "ann", 2))
  expect is_allowed("bo", :admin, state => put_scale(edit state, "S", "ann", 2))
  expect is_allowed("bo", :curator, state => put_scale(edit state, "T", "bo", 2))
  expect not is_allowed("ann", :researcher, state => put_scale(edit state, "S", "ann", 2))
  expect not is_allowed("bo", :curator, state => put_scale(edit state, "S", each("ann", "bo"), 2))
  expect not is_allowed("bo", :curator, state => state.scales.remove("S"))
}

test "the scales stay within their quota" {
  expect is_allowed("ann", :curator, state => put_scale(edit state, "T", "ann", 19_997))
  expect not is_allowed("ann", :curator, state => put_scale(edit state, "T", "ann", 19_998))
}

test "a statement is never changed" {
  expect not is_allowed(
    "ann",
    :admin,
    state => put_statement(edit state, "1", "ann", :older_than("C")),
  )
  expect not is_allowed("ann", :admin, state => state.statements.remove(("A", "1")))
}

test "a change to a scale makes and withdraws no statement" {
  expect not is_allowed("ann", :admin, state => {
    put_scale(edit state, "S", "ann", 2)
    withdraw(edit state, "1", "ann")
  })

  expect not is_allowed("ann", :admin, state => {
    put_scale(edit state, "S", "ann", 2)
    put_statement(edit state, "2", "ann", :older_than("C"))
  })
}

test "only researchers make statements, and in their own name" {
  age: Age = :older_than("C")
  expect is_allowed("bo", :researcher, state => put_statement(edit state, "2", "bo", age))
  expect not is_allowed("bo", :student, state => put_statement(edit state, "2", "bo", age))
  expect not is_allowed("bo", :admin, state => put_statement(edit state, "2", "ann", age))
}

test "only its author or an admin withdraws a statement, and that's final" {
  expect is_allowed("ann", :researcher, state => withdraw(edit state, "1", "ann"))
  expect is_allowed("bo", :admin, state => withdraw(edit state, "1", "bo"))
  expect not is_allowed("bo", :curator, state => withdraw(edit state, "1", "bo"))
  expect not is_allowed("ann", :student, state => withdraw(edit state, "1", "ann"))
  expect not is_allowed("bo", :admin, state => withdraw(edit state, each("0", "9"), "bo"))
  expect not is_allowed("ann", :admin, state => state.withdrawals.remove(("A", "0")))
}

test "each change to a scale is added to its history, which is never changed" {
  emptied = Scale { definition: Definition {}, curator: signed("ann") }
  expect not is_allowed("ann", :curator, state => state.scales.put("S", emptied))
  expect not is_allowed("ann", :admin, state => state.revisions.remove(("S", "0")))
}

// The same, for moving a label along with a new entry in a scale's history.
fn may_move(user_id: Str, label: Label, period: Name?, revised: Name) -> Bool {
  is_allowed(user_id, :curator, state => {
    revision = Revision { changes: Changes {}, note: "", signature: signed(user_id) }
    state.revisions.insert((revised, "new"), revision)
    if period is some(name) {
      state.moved_labels.put(label, name)
    } else {
      state.moved_labels.remove(label)
    }
  })
}

test "a label is only moved by a revision of its scale, and only if a statement has it" {
  expect may_move("ann", ("S", "P", 0), "R", revised: "S")
  expect not may_move("bo", ("S", "P", 0), "R", revised: "S")
  expect not may_move("ann", ("S", "P", 0), "R", revised: "T")
  expect not may_move("ann", ("S", "P", 1), "R", revised: "S")
  expect not may_move("ann", ("S", "P", 0), none, revised: "S")
}

test "the specimens and statements stay within their quotas" {
  set_time_limit(120s)
  extra = each(0, 1)
  expect (extra == 0) == is_allowed("ann", :researcher, state => {
    for i in 1..100_000 + extra { add_specimen(edit state, "{i}", "") }
  })

  expect (extra == 0) == is_allowed("ann", :researcher, state => {
    for i in 3..200_000 + extra { put_statement(edit state, "{i}", "ann", :older_than("B")) }
  })
}

// Returns the rule that's broken if ann, who comes with `role`, makes `name` a curator. She and bo
// are both saved as students, as if she'd just been demoted.
fn broken_by_new_role(role: Role, name: Str) -> Text? {
  var tx = saved_state.fake_tx("", Moment.epoch(), role.rank), ids = Map<Text, Text>()
  for member in ["ann", "bo"] {
    ids[member] = members.add_account(edit tx, member, members.no_password(), database).id
  }

  saved_state.act_as(edit tx, ids["ann"])
  members.set_role(edit tx, ids[name], Role.curator.rank, members.allowed_by_app(), database)
  saved_state.run_rules(State {}, State {}, edit tx)
  tx.broken_rule.map(it => "{it.text()}")
}

test "only an admin changes a role, and never their own" {
  (role, name) = each((Role.curator, "bo"), (Role.admin, "ann"))
  expect broken_by_new_role(role, name) == "only an admin changes a role, and never their own"
}

test "a change of role leaves an admin" {
  expect broken_by_new_role(:admin, "bo") == "a change of role leaves an admin"
}
