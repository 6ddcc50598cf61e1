import ./department { named }
import ./state { signed }

fn add(edit state: State, number: Name, period: Name) {
  age = named("S", period)
  statement = Statement {
    age,
    source: "",
    signature: signed("ann"),
    own_label: for_new(state, age),
  }

  expect meaning(state, statement) == age
  state.statements.insert((number, "1"), statement)
}

fn numbers_in(state: State, period: Name) -> List<Name> {
  statements_naming(state, PeriodRef { scale: "S", period }).map(key => key.0).sorted()
}

test "a statement follows its label, and a later one with the same name gets another" {
  var state = State {}
  add(edit state, "a", "old")
  state.moved_labels.put(("S", "old", 0), "new")
  add(edit state, "b", "new")
  add(edit state, "c", "old")

  statements = state.statements.all().values()
  expect statements.map(it => meaning(state, it))
    == [named("S", "new"), named("S", "new"), named("S", "old")]
  expect statements.map(it => it.own_label) == [none, ("S", "old", 0), ("S", "old", 1)]
  expect numbers_in(state, "new") == ["a", "b"] and numbers_in(state, "old") == ["c"]
}
