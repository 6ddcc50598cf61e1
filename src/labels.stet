// Keeps each statement with the period that it named, whatever that's called now. A statement is
// never rewritten, so it's the statement's label that follows the period.
import ./evidence { Evidence, meaning_of }
import ./state { Label, State, Statement, StatementKey }
import ./terms { Age, Name, PeriodRef }

fn period_of(state: State, label: Label) -> PeriodRef {
  PeriodRef { scale: label.0, period: state.moved_labels.get(label) else label.1 }
}

// What the statement says, in the names that the scales have now.
pub fn meaning(state: State, statement: Statement) -> Age {
  claim result == meaning_of(statement, state.evidence().moved_labels)

  :named(period_of(state, statement.label() else return statement.age))
}

// The `own_label` for a new statement. A period keeps one label through any number of names.
pub fn for_new(state: State, age: Age) -> Label? {
  // The statement is about the period that has that name now.
  claim every it: Statement {
    if it.age == age and it.own_label == result {
      meaning_of(it, state.evidence().moved_labels) == age
    }
  }

  :named(period) = age else return none
  label = moved_to(state, period).pop() else first_unmoved(state, period)
  if label == (period.scale, period.period, 0) { none } else { label }
}

// Hands all of a period's statements on to its new name.
pub fn move_all(edit state: State, period: PeriodRef, to: Name) {
  spec was = (old state).evidence()
  claim every key: StatementKey {
    state.evidence().standing(key)
      == if was.standing(key) == :named(period) {
        some(Age.named(PeriodRef { ..period, period: to }))
      } else {
        was.standing(key)
      }
  }

  claim identical(state, State { ..old state, moved_labels: state.moved_labels })

  moving = labels_of(state, period)
  for label in moving {
    invariant every it: Label {
      state.moved_labels.row(it)
        == if moving.has(it) and not _rest.has(it) { some(to) } else { was.moved_labels.get(it) }
    }

    state.moved_labels.put(label, to)
  }
}

// The labels that the period's statements have.
fn labels_of(state: State, period: PeriodRef) -> Set<Label> {
  spec evidence = state.evidence()
  claim every label in result {
    label.0 == period.scale and (evidence.moved_labels.get(label) else label.1) == period.period
  }

  claim every key: StatementKey {
    if evidence.standing(key) == :named(period) { has_label_of(result, evidence, key) }
  }

  keys = statements_naming(state, period)
  var labels = Set<Label>()
  for done, key in keys {
    invariant every label in labels {
      label.0 == period.scale and (evidence.moved_labels.get(label) else label.1) == period.period
    }

    invariant every i in 0..done {
      if evidence.standing(keys[i]) == :named(period) { has_label_of(labels, evidence, keys[i]) }
    }

    label = label_at(state, key)
    if period_of(state, label) == period { labels.add(label) }
  }

  labels
}

spec fn has_label_of(labels: Set<Label>, evidence: Evidence, key: StatementKey) -> Bool {
  evidence.statements.get(key)?.label() is some(label) and labels.has(label)
}

fn label_at(state: State, key: StatementKey) -> Label {
  state.statements.get(key)?.label() else panic("the index of labels led to it")
}

fn moved_to(state: State, period: PeriodRef) -> List<Label> {
  state.moved_labels.all_with_key(it => it.period, (period.scale, period.period)).keys()
}

fn first_unmoved(state: State, period: PeriodRef) -> Label {
  claim result.0 == period.scale and result.1 == period.period
  claim state.moved_labels.row(result) is none

  var serial = Size(state.moved_labels.count_under((period.scale, period.period)))
  while state.moved_labels.has((period.scale, period.period, serial)) { serial += 1 }
  (period.scale, period.period, serial)
}

// The statements about the period that has this name now. Some may have been withdrawn.
pub fn statements_naming(state: State, period: PeriodRef) -> List<StatementKey> {
  claim every key: StatementKey {
    if state.evidence().standing(key) == :named(period) { result.has(key) }
  }

  var keys = never_moved(state, period)
  moved = moved_to(state, period)
  for done, label in moved {
    invariant every key: StatementKey {
      if state.statements.row(key)?.label() is some(it)
          and period_of(state, it) == period
          and (state.moved_labels.row(it) is none or moved[..done].has(it)) {
        keys.has(key)
      }
    }

    keys += state.statements.all_with_key(it => it.label, label).keys()
  }

  keys
}

// The statements whose labels have this name, and haven't been moved.
fn never_moved(state: State, period: PeriodRef) -> List<StatementKey> {
  claim every key: StatementKey {
    if state.statements.row(key)?.label() is some(it)
        and it.0 == period.scale
        and it.1 == period.period
        and state.moved_labels.row(it) is none {
      result.has(key)
    }
  }

  keys = state.statements.all_by(it => it.label).under((period.scale, period.period)).keys()
  prove every key: StatementKey {
    if state.statements.row(key)?.label() is some(it)
        and it.0 == period.scale
        and it.1 == period.period {
      keys.has(key)
    }
  }

  // Most names have never been given up, and then there's no need to read the statements.
  if state.moved_labels.count_under((period.scale, period.period)) == 0 { return keys }
  keys.filter(key => not state.moved_labels.has(label_at(state, key)))
}
