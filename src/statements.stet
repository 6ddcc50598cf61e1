// The routes for what researchers say about a specimen's age.
import error
import json { Json }
import server/http { Created, Reply, Request, Response, SignedIn, WithSlashes }
import server/verbs { Verbs }
import ./access { Researcher }
import ./routing { name_in, Paging, respond_or_explain }
import ./state { database, sign, State, Statement, StatementKey, Withdrawal }
import ./survey { Survey }
import ./terms { Age, Remark, Span }

pub fn add_routes(edit router: http.Router<Text>) {
  router.write("POST /specimens/:number*/statements", create)
  router.read("GET /specimens/:number*/statements", list)
  router.write("POST /specimens/:number*/statements/:id/withdrawal", withdraw)
}

data WithdrawalView { reason: Text, by: Text, at: Moment }

data StatementView {
  id: Text,
  age: Age,
  source: Text,
  recorded_by: Text,
  recorded_at: Moment,
  withdrawn: WithdrawalView?,
}

fn view(state: State, key: StatementKey, statement: Statement) -> StatementView {
  StatementView {
    id: key.1,
    age: statement.age,
    source: statement.source,
    recorded_by: statement.signature.name,
    recorded_at: statement.signature.at,
    withdrawn: state.withdrawals.get(key).map(it => {
      WithdrawalView { reason: it.reason, by: it.signature.name, at: it.signature.at }
    }),
  }
}

data Statements is Json { statements: List<StatementView>, next: Text? }

fn list(_: SignedIn<Text>, request: Request, number: WithSlashes, paging: Paging) -> Statements {
  specimen = name_in(number)
  database.read(request, state => {
    if not state.specimens.has(specimen) { fail error.not_found() }
    rows = state.statements.all().under(specimen)
    page = rows.page(paging.from, paging.limit, (key, statement) => view(state, key, statement))
    Statements { statements: page.items, next: page.next }
  })
}

data NewStatement is Json { age: Age, source: Remark = "" }

// `age` is the specimen's, as all the facts now narrow it.
data Outcome is Json { statement: StatementView, age: Span }

// Fails with a Conflict if the change has left a contradiction.
fn outcome(state: State, key: StatementKey, statement: Statement) -> Outcome {
  var survey = Survey(state, state.calendar())
  Outcome { statement: view(state, key, statement), age: survey.age(key.0) }
}

fn create(
  researcher: Researcher,
  request: Request,
  number: WithSlashes,
  new: NewStatement,
) -> Response {
  specimen = name_in(number)
  database.write(request, researcher.caller, (state, tx) => respond_or_explain(() => {
    if not state.specimens.has(specimen) { fail error.not_found() }
    if new.age is :older_than(other) and not state.specimens.has(other) {
      fail error.conflict("no specimen has the number in older_than", code: "undefined_name")
    }

    key = (specimen, tx.new_id())
    statement = Statement { age: new.age, source: new.source, signature: sign(tx) }
    state.statements.insert(key, statement)
    Created(outcome(state, key, statement)).respond()
  }))
}

data Reason is Json { reason: Remark = "" }

fn withdraw(
  researcher: Researcher,
  request: Request,
  number: WithSlashes,
  id: Str,
  given: Reason,
) -> Response {
  key: StatementKey = (name_in(number), id)
  database.write(request, researcher.caller, (state, tx) => respond_or_explain(() => {
    statement = error.found(state.statements.get(key))
    if not access.may_withdraw(tx, statement.signature.member_id) {
      fail error.forbidden(
        "only its author or an admin may withdraw a statement",
        code: "not_yours",
      )
    }

    if state.withdrawals.has(key) {
      fail error.conflict("that statement was already withdrawn", code: "withdrawn")
    }

    state.withdrawals.insert(key, Withdrawal { reason: given.reason, signature: sign(tx) })
    Created(outcome(state, key, statement)).respond()
  }))
}
