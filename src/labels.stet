// Keeps each statement with the period that it named, whatever that's called now. A statement is
// never rewritten, so it's the statement's label that follows the period.
import ./evidence { meaning_of }
import ./state { Label, State, Statement, StatementKey }
import ./terms { Age, Name, PeriodRef }

fn period_of(state: State, label: Label) -> PeriodRef {
  PeriodRef { scale: label.0, period: state.moved_labels.get(label) else label.1 }
}

// What the statement says, in the names that the scales have now.
pub fn meaning(state: State, statement: Statement) -> Age {
  claim result == meaning_of(statement, state.evidence().moved_labels)

  :named(period_of(state, statement.label() else return statement.age))
}

// The `own_label` for a new statement. A period keeps one label through any number of names.
pub fn for_new(state: State, age: Age) -> Label? {
  :named(period) = age else return none
  label = moved_to(state, period).pop() else first_unmoved(state, period)
  if label == (period.scale, period.period, 0) { none } else { label }
}

// Hands all of a period's statements on to its new name.
pub fn move_all(edit state: State, period: PeriodRef, to: Name) {
  var moving = Set<Label>()
  for key in statements_naming(state, period) {
    label = state.statements.get(key)?.label() else panic("it names a period")
    if period_of(state, label) == period { moving.add(label) }
  }

  for label in moving { state.moved_labels.put(label, to) }
}

fn moved_to(state: State, period: PeriodRef) -> List<Label> {
  state.moved_labels.all_with_key(it => it.period, (period.scale, period.period)).keys()
}

fn first_unmoved(state: State, period: PeriodRef) -> Label {
  var serial: Size = 0
  while state.moved_labels.has((period.scale, period.period, serial)) { serial += 1 }
  (period.scale, period.period, serial)
}

// The statements about the period that has this name now. Some may have been withdrawn.
pub fn statements_naming(state: State, period: PeriodRef) -> List<StatementKey> {
  claim every key: StatementKey {
    if state.evidence().standing(key) == :named(period) { result.has(key) }
  }

  with_its_name = state.statements.all_by(it => it.label).under((period.scale, period.period))
  var keys = with_its_name.from(first_unmoved(state, period)).keys()
  for label in moved_to(state, period) {
    keys += state.statements.all_with_key(it => it.label, label).keys()
  }

  keys
}
