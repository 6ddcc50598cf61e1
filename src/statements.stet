// The routes for what researchers say about a specimen's age.
import error
import format { Flat }
import json { Json }
import server/http { Created, Reply, Request, Response, SignedIn }
import server/verbs { Verbs }
import ./access { Researcher }
import ./evidence { stays_consistent }
import ./labels
import ./routing { name_in, Paging, Segment, write_or_explain }
import ./state { database, sign, State, Statement, StatementKey, Withdrawal }
import ./survey { Survey }
import ./terms { Age, Name, Remark, Span }

pub fn add_routes(edit router: http.Router<Text>) {
  router.write("POST /specimens/:number*/statements", create)
  router.read("GET /specimens/:number*/statements", list)
  router.read("GET /specimens/:number*/mentions", list_mentions)
  router.write("POST /specimens/:number*/statements/:id/withdrawal", withdraw)
}

data WithdrawalView { reason: Text, by: Text, at: Moment }

data StatementView {
  id: Text,
  age: Age,
  period_now: Name?,
  source: Text,
  recorded_by: Text,
  recorded_at: Moment,
  withdrawn: WithdrawalView?,
}

fn view(state: State, key: StatementKey, statement: Statement) -> StatementView {
  StatementView {
    id: key.1,
    age: statement.age,
    period_now: if state.withdrawals.has(key) { none } else { labels.period_now(state, statement) },
    source: statement.source,
    recorded_by: statement.signature.name,
    recorded_at: statement.signature.at,
    withdrawn: state.withdrawals.get(key).map(it => {
      WithdrawalView { reason: it.reason, by: it.signature.name, at: it.signature.at }
    }),
  }
}

data Statements is Json { statements: List<StatementView>, next: Text? }

fn list(_: SignedIn<Text>, request: Request, number: Segment, paging: Paging) -> Statements {
  specimen = name_in(number)
  database.read(request, state => {
    if not state.specimens.has(specimen) { fail error.not_found() }
    rows = state.statements.all().under(specimen)
    page = rows.page(paging.from, paging.limit, (key, statement) => view(state, key, statement))
    Statements { statements: page.items, next: page.next }
  })
}

// A statement that another specimen is older than this one. `specimen` is that other's number.
data Mention { specimen: Name, statement: Flat<StatementView> }
data Mentions is Json { mentions: List<Mention>, next: Text? }

fn list_mentions(_: SignedIn<Text>, request: Request, number: Segment, paging: Paging) -> Mentions {
  specimen = name_in(number)
  database.read(request, state => {
    if not state.specimens.has(specimen) { fail error.not_found() }
    rows = state.statements.all_with_key(it => it.older_than, specimen)
    page = rows.page(paging.from, paging.limit, (key, statement) => {
      Mention { specimen: key.0, statement: Flat(view(state, key, statement)) }
    })

    Mentions { mentions: page.items, next: page.next }
  })
}

data NewStatement is Json { age: Age, source: Remark = "" }

// `age` is the specimen's, as all the facts now narrow it.
data Outcome is Json { statement: StatementView, age: Span }

// Fails with a Conflict if the change has left a contradiction.
fn outcome(state: State, key: StatementKey, statement: Statement) -> Outcome {
  spec evidence = state.evidence()
  claim if evidence.is_consistent() { succeeds and evidence.gives_range(key.0, result.age) }
  claim if succeeds { evidence.can_mend(:specimen(key.0)) }

  var survey = Survey(state, state.calendar())
  Outcome { statement: view(state, key, statement), age: survey.age(key.0) }
}

fn create(
  researcher: Researcher,
  request: Request,
  number: Segment,
  new: NewStatement,
) -> Response {
  specimen = name_in(number)
  write_or_explain(request, researcher.caller, (state, tx) => {
    if not state.specimens.has(specimen) { fail error.not_found() }
    if new.age is :older_than(other) and not state.specimens.has(other) {
      fail error.conflict("no specimen has the number in older_than", code: "undefined_name")
    }

    key = (specimen, tx.new_id())
    own_label = labels.for_new(state, new.age)
    statement = Statement { age: new.age, source: new.source, signature: sign(tx), own_label }
    Created(add_statement(edit state, key, statement)).respond()
  })
}

// If this fails with a Conflict, the caller has to discard the State.
fn add_statement(edit state: State, key: StatementKey, statement: Statement) -> Outcome {
  // A statement is accepted just when it can be true along with all the others.
  claim identical(state.statements.row(key), some(statement))
  claim if (old state).is_sound() { succeeds == state.is_sound() }

  // Nothing else gives way to make it fit.
  claim state.statements.differs_only_at(old state.statements, key)
  claim identical(state.scales, old state.scales)
    and identical(state.withdrawals, old state.withdrawals)
    and identical(state.moved_labels, old state.moved_labels)

  spec earlier = state.evidence()
  state.statements.insert(key, statement)
  checked = outcome(state, key, statement)
  proof stays_consistent(earlier, state.evidence())
  checked
}

data Reason is Json { reason: Remark = "" }

fn withdraw(
  researcher: Researcher,
  request: Request,
  number: Segment,
  id: Str,
  given: Reason,
) -> Response {
  key: StatementKey = (name_in(number), id)
  write_or_explain(request, researcher.caller, (state, tx) => {
    statement = error.found(state.statements.get(key))
    if not access.may_withdraw(tx, statement.signature.member_id) {
      fail error.forbidden(
        "only its author or an admin may withdraw a statement",
        code: "not_yours",
      )
    }

    if state.withdrawals.has(key) {
      fail error.conflict("that statement was already withdrawn", code: "withdrawn")
    }

    add_withdrawal(edit state, key, Withdrawal { reason: given.reason, signature: sign(tx) })
    Created(outcome(state, key, statement)).respond()
  })
}

fn add_withdrawal(edit state: State, key: StatementKey, take withdrawal: Withdrawal) {
  claim state.evidence().standing(key) is none
  claim state.withdrawals.differs_only_at(old state.withdrawals, key)
  claim if (old state).is_sound() { state.is_sound() }

  spec earlier = state.evidence()
  state.withdrawals.insert(key, withdrawal)
  proof stays_consistent(earlier, state.evidence())
}
