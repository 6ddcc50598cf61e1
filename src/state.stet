// The stored data, and the rules that every change to it follows.
import server/saved_state { Tx }
import server/store
import ./access { Role }
import ./calendar { Calendar, fit_together, Scales }
import ./definitions { Changes, Definition }
import ./evidence { Evidence }
import ./labels { Label, label_for, origin_of }
import ./terms { Age, Name, Remark }
import ./timeline { Point, Timeline }

// Who made an entry, and when.
pub data Signature { member_id: Text, name: Text, at: Moment }

pub fn sign(tx: Tx) -> Signature {
  member = tx.members.get(tx.user_id) else panic("only members make entries")
  Signature { member_id: tx.user_id, name: member.name, at: tx.now }
}

pub data Scale { definition: Definition, curator: Signature }

// What was changed in a scale. Its first revision is its creation.
pub data Revision { changes: Changes, note: Remark, signature: Signature }

pub data Specimen { description: Remark, signature: Signature }

// A statement that names a period finds it by a label, which labels.stet explains.
pub data Statement { age: Age, source: Remark, signature: Signature, own_label: Label? = none }

pub fn Statement.label(self) -> Label? { label_for(@age, @own_label) }

// Stops a statement from counting. The statement itself stays as it was recorded.
pub data Withdrawal { reason: Remark, signature: Signature }

// The specimen's number, and an id that orders its statements by when they were made.
pub type StatementKey = (Name, Text)

pub data StatementIndexes { label: store.Index<Label>, older_than: store.Index<Name> }

pub StatementIndexes is store.Indexes<StatementKey, Statement> {
  fn add_keys(edit self, _key: StatementKey, statement: Statement) {
    if statement.label() is some(label) { @label.add(label) }
    if statement.age is :older_than(number) { @older_than.add(number) }
  }
}

// Finds the moved labels that lead to a period, by its scale and its present name.
pub data LabelIndexes { period: store.Index<(Name, Name)> }

pub LabelIndexes is store.Indexes<Label, Name> {
  fn add_keys(edit self, label: Label, period: Name) {
    @period.add((origin_of(label).scale, period))
  }
}

// Only what people entered is stored. Dates and ranges are worked out when they're needed, so they
// can't be out of date.
pub type State {
  pub scales: store.Table<Name, Scale> = store.Table(),
  // By scale and id. It's on disk because it's the one table that no quota limits.
  pub revisions: store.Table<(Name, Text), Revision, store.OnDisk> = store.Table(),
  pub specimens: store.Table<Name, Specimen> = store.Table(),  // by catalog number
  pub statements: store.Table<StatementKey, Statement, store.InMemory, StatementIndexes> =
    store.Table(),
  pub withdrawals: store.Table<StatementKey, Withdrawal> = store.Table(),
  // The present name of each label's period, if that has been renamed. Only a label that some
  // statement has is ever moved, so the statements' quota limits these too.
  pub moved_labels: store.Table<Label, Name, store.InMemory, LabelIndexes> = store.Table(),
}

pub State is store.Tables

pub fn State.definitions(self) -> Map<Name, Definition> {
  claim identical(SpecMap.of(result), @evidence().scales)

  rows = @scales.all().to_list()
  spec all = rows
  var definitions = Map<Name, Definition>()
  for done, row in take rows {
    invariant identical(SpecMap.of(definitions), scales_in(all[..done]))

    spec was = SpecMap.of(definitions)
    _ = definitions.put(row.0, row.1.definition)
    prove identical(
      definitions.entry_list(),
      was.with_entry(all[done].0, all[done].1.definition).entry_list(),
    )
  }

  definitions
}

spec fn scales_in(rows: [(Name, Scale)]) -> Scales {
  opaque
  (name, scale) = rows.last() else return SpecMap<Name, Definition>()
  scales_in(rows[..rows.size - 1]).with_entry(name, scale.definition)
}

// The evidence has each scale's own row.
pub proof fn has_each_scale(state: State) {
  claim every name: Name {
    identical(state.evidence().scales.get(name), state.scales.row(name)?.definition)
  } by {
    finds_row(state.scales.entries(), name, state.scales.row(name))
  }
}

proof fn finds_row(rows: [(Name, Scale)], name: Name, scale: Scale?) {
  require every row in rows {
    if row.0 == name { identical(some(row.1), scale) }
  }

  require scale is none or any row in rows { row.0 == name }
  decreases rows.size
  claim identical(scales_in(rows).get(name), scale?.definition)

  if rows.last() is some(last) and last.0 != name { finds_row(rows[..rows.size - 1], name, scale) }
}

pub spec fn State.evidence(self) -> Evidence {
  Evidence {
    scales: scales_in(@scales.entries()),
    statements: @statements.contents(),
    withdrawals: @withdrawals.contents(),
    moved_labels: @moved_labels.contents(),
  }
}

// The scales fit together, and the catalog has a reading. `rules` has every change
// keep this so.
pub spec fn State.is_sound(self) -> Bool {
  fit_together(@evidence().scales) and @evidence().is_consistent()
}

pub proof fn new_state_is_sound() {
  claim State {}.is_sound()

  prove State {}.evidence().allows(Timeline { ticks: SpecMap<Point, Int>() })
}

// A caller has to prove that it never gets here with data that this program saved.
pub fn State.panic_as_unsound(self) -> never {
  proved require not @is_sound()

  panic("only scales that fit together, and statements that agree, are saved")
}

pub fn State.calendar(self) -> Calendar {
  claim result.follows(@evidence().scales)

  Calendar(@definitions()) catch _ { @panic_as_unsound() }
}

// One change may have to date every scale and check every specimen. These quotas keep that within
// the time and memory that main.stet gives it, so that the catalog never grows too large to revise.
const max_definitions = 20_000
const max_specimens = 100_000
const max_statements = 200_000

// Counts the scales, and their boundaries and periods.
fn State.definition_count(self) -> Int {
  @scales.all().map(row => 1 + row.value().definition.size()).sum()
}

pub const database = saved_state.Database<State>.new()

pub State is saved_state.Stored {
  keeps_members = true

  // This runs after every change, whichever route made it. If a rule is broken, nothing is saved.
  fn rules(before: State, after: State, edit tx: Tx) {
    // A new table won't compile until it's listed here.
    State { scales, revisions, specimens, statements, withdrawals, moved_labels } = after

    statements_are_fixed = statements.all_old_rows(before.statements, _ => false)
    kept_statements_fixed = tx.keeps_rule("a statement is never changed", statements_are_fixed)
    proved require kept_statements_fixed

    records_are_left_alone = scales.all_changes(before.scales, (_, _, _) => false)
      or (statements.all_changes(before.statements, (_, _, _) => false)
        and withdrawals.all_changes(before.withdrawals, (_, _, _) => false))
    kept_records_left_alone =
      tx.keeps_rule("a change to a scale makes and withdraws no statement", records_are_left_alone)
    proved require kept_records_left_alone

    tx.guard_rule(
      "only researchers make statements, and in their own name",
      statements.all_new_values(
        before.statements,
        statement => statement.signature.member_id,
        author => author == tx.user_id and tx.role >= Role.researcher.rank,
      ),
    )

    tx.guard_rule(
      "only its author or an admin withdraws a statement, and that's final",
      withdrawals.all_changes(before.withdrawals, (key, old_withdrawal, _) => {
        old_withdrawal is none
          and statements.get(key) is some(statement)
          and access.may_withdraw(tx, statement.signature.member_id)
      }),
    )

    tx.guard_rule(
      "only its own curator or an admin changes a scale",
      scales.all_changes(before.scales, (_, old_scale, new_scale) => {
        new_scale is some(scale)
          and (old_scale is none or old_scale?.curator == scale.curator)
          and access.may_revise(tx, scale.curator.member_id)
      }),
    )

    tx.guard_rule(
      "each change to a scale is added to its history, which is never changed",
      revisions.all_old_rows(before.revisions, _ => false)
        and scales.all_changes(before.scales, (name, _, _) => {
          revisions.count_under(name) > before.revisions.count_under(name)
        }),
    )

    tx.guard_rule(
      "a label is only moved by a revision of its scale, and only if a statement has it",
      moved_labels.all_changes(before.moved_labels, (label, _, period) => {
        scale_name = origin_of(label).scale
        period is not none
          and statements.count_by(it => it.label, label) > 0
          and revisions.count_under(scale_name) > before.revisions.count_under(scale_name)
          and scales.get(scale_name) is some(scale)
          and access.may_revise(tx, scale.curator.member_id)
      }),
    )

    tx.guard_rule(
      "the scales stay within their quota",
      scales.all_changes(before.scales, (_, _, _) => after.definition_count() <= max_definitions),
      message: "The catalog holds at most 20,000 scales, boundaries and periods in all.",
    )

    tx.guard_rule(
      "the specimens and statements stay within their quotas",
      specimens.size() <= max_specimens and statements.size() <= max_statements,
      message: "The catalog holds at most 100,000 specimens and 200,000 statements.",
    )

    tx.guard_rule(
      "a specimen is never changed",
      specimens.all_old_rows(before.specimens, _ => false),
    )

    tx.guard_rule(
      "only researchers add specimens",
      specimens.all_changes(before.specimens, (_, _, _) => tx.role >= Role.researcher.rank),
    )

    tx.guard_rule(
      "only an admin changes a role, and never their own",
      tx.members.new_roles().all(it => access.may_set_role(tx, it.id)),
    )

    tx.guard_rule(
      "a change of role leaves an admin",
      tx.members.new_roles().is_empty() or tx.members.get(tx.user_id)?.role == Role.admin.rank,
    )

    // This is proved of every change, and isn't tested here, since that would double the time that
    // the largest changes take. Only tests may skip the proof (package.stet).
    if not tx.skips_proof {
      proved require if before.is_sound() { after.is_sound() }
    }
  }
}
