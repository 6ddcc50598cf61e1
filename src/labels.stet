// Keeps each statement with the period that it named, whatever that's called now. A statement is
// never rewritten, so it has a label, and a rename moves the label. In the scale S:
//
// 1. x is named P. Its label is (S, P, 0), which leads to the period that's called P.
// 2. P is renamed Q. `State.moved_labels` now says that (S, P, 0) leads to Q, and so x does.
// 3. y is named Q. It gets (S, P, 0) too, since a period keeps one label through all its names.
// 4. A new period is called P, and z is named P. (S, P, 0) has moved, so z gets (S, P, 1).
import ./evidence { Evidence, meaning_of, period_behind }
import ./state { State, Statement, StatementKey }
import ./terms { Age, Name, PeriodRef }

// A scale, the name that the period had when the label was made, and a serial number. It's a tuple
// because it's saved as one, and because the store only finds keys by their first parts in a tuple.
pub type Label = (Name, Name, Size)

fn new_label(origin: PeriodRef, serial: Size) -> Label { (origin.scale, origin.period, serial) }

// The period's scale and name, as they were when the label was made.
pub fn origin_of(label: Label) -> PeriodRef {
  (scale, period, _) = label
  PeriodRef { scale, period }
}

// A period's scale and name, as the store's keys have them.
fn key_of(period: PeriodRef) -> (Name, Name) { (period.scale, period.period) }

// A statement's label. Most are like x's, with the name in `age` and serial 0, and then no
// `own_label` is saved. Nor was one before periods could be renamed.
pub fn label_for(age: Age, own_label: Label?) -> Label? {
  :named(period) = age else return none
  own_label else new_label(period, 0)
}

// The period that the label leads to, by its present name.
fn period_of(state: State, label: Label) -> PeriodRef {
  (scale, first_name, _) = label
  PeriodRef { scale, period: state.moved_labels.get(label) else first_name }
}

// What the statement says, in the names that the scales have now.
pub fn meaning(state: State, statement: Statement) -> Age {
  claim result == meaning_of(statement, state.evidence().moved_labels)

  :named(period_of(state, statement.label() else return statement.age))
}

// The present name of the statement's period, unless that's the name that was recorded.
pub fn period_now(state: State, statement: Statement) -> Name? {
  now = meaning(state, statement)
  if now != statement.age and now is :named(it) { it.period } else { none }
}

// The `own_label` for a new statement.
pub fn for_new(state: State, age: Age) -> Label? {
  // The statement is about the period that has that name now.
  claim every it: Statement {
    if it.age == age and it.own_label == result {
      meaning_of(it, state.evidence().moved_labels) == age
    }
  }

  :named(period) = age else return none
  label = moved_to(state, period).pop() else first_unmoved(state, period)
  if label == label_for(age, own_label: none) { none } else { label }
}

// Hands all of a period's statements on to its new name.
pub fn move_all(edit state: State, period: PeriodRef, to: Name) {
  spec was = (old state).evidence()
  claim every key: StatementKey {
    state.evidence().standing(key)
      == if was.standing(key) == :named(period) {
        some(Age.named(PeriodRef { ..period, period: to }))
      } else {
        was.standing(key)
      }
  }

  claim identical(state, State { ..old state, moved_labels: state.moved_labels })

  moving = labels_of(state, period)
  for label in moving {
    invariant every it: Label {
      state.moved_labels.row(it)
        == if moving.has(it) and not _rest.has(it) { some(to) } else { was.moved_labels.get(it) }
    }

    state.moved_labels.put(label, to)
  }
}

// The labels that the period's statements have.
fn labels_of(state: State, period: PeriodRef) -> Set<Label> {
  spec evidence = state.evidence()
  claim every label in result { period_behind(label, evidence.moved_labels) == period }

  claim every key: StatementKey {
    if evidence.standing(key) == :named(period) { has_label_of(result, evidence, key) }
  }

  keys = statements_naming(state, period)
  var labels = Set<Label>()
  for done, key in keys {
    invariant every label in labels { period_behind(label, evidence.moved_labels) == period }

    invariant every i in 0..done {
      if evidence.standing(keys[i]) == :named(period) { has_label_of(labels, evidence, keys[i]) }
    }

    label = label_at(state, key)
    if period_of(state, label) == period { labels.add(label) }
  }

  labels
}

spec fn has_label_of(labels: Set<Label>, evidence: Evidence, key: StatementKey) -> Bool {
  evidence.statements.get(key)?.label() is some(label) and labels.has(label)
}

fn label_at(state: State, key: StatementKey) -> Label {
  state.statements.get(key)?.label() else panic("the index of labels led to it")
}

fn moved_to(state: State, period: PeriodRef) -> List<Label> {
  state.moved_labels.all_with_key(it => it.period, key_of(period)).keys()
}

// The label for a period that none has been moved to.
fn first_unmoved(state: State, period: PeriodRef) -> Label {
  claim origin_of(result) == period
  claim state.moved_labels.row(result) is none

  // A name's labels are moved in order of serial and stay moved, so their count is the first free
  // serial. The loop only spares the claim from relying on that.
  var serial = Size(state.moved_labels.count_under(key_of(period)))
  while state.moved_labels.has(new_label(period, serial)) { serial += 1 }
  new_label(period, serial)
}

// The statements about the period that has this name now. Some may have been withdrawn.
pub fn statements_naming(state: State, period: PeriodRef) -> List<StatementKey> {
  claim every key: StatementKey {
    if state.evidence().standing(key) == :named(period) { result.has(key) }
  }

  var keys = never_moved(state, period)
  moved = moved_to(state, period)
  for done, label in moved {
    invariant every key: StatementKey {
      if state.statements.row(key)?.label() is some(it)
          and period_of(state, it) == period
          and (state.moved_labels.row(it) is none or moved[..done].has(it)) {
        keys.has(key)
      }
    }

    keys += state.statements.all_with_key(it => it.label, label).keys()
  }

  keys
}

// The statements whose labels have this name, and haven't been moved.
fn never_moved(state: State, period: PeriodRef) -> List<StatementKey> {
  claim every key: StatementKey {
    if state.statements.row(key)?.label() is some(it)
        and origin_of(it) == period
        and state.moved_labels.row(it) is none {
      result.has(key)
    }
  }

  keys = state.statements.all_by(it => it.label).under(key_of(period)).keys()
  prove every key: StatementKey {
    if state.statements.row(key)?.label() is some(it) and origin_of(it) == period { keys.has(key) }
  }

  // Most names have never been given up, and then there's no need to read the statements.
  if state.moved_labels.count_under(key_of(period)) == 0 { return keys }
  keys.filter(key => not state.moved_labels.has(label_at(state, key)))
}
