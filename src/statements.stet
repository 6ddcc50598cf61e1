// The routes for what researchers say about a specimen's age.
import error
import json { Json }
import server/http { Created, Reply, Request, Response, WithSlashes }
import server/verbs { Verbs }
import ./access { Researcher }
import ./routing { name_in, respond_or_explain }
import ./state { database, sign, Statement }
import ./survey { Survey }
import ./terms { Age, Remark, Span }

pub fn add_routes(edit router: http.Router<Text>) {
  router.write("POST /specimens/:number*/statements", create)
}

data StatementView { id: Text, age: Age, source: Text, recorded_by: Text, recorded_at: Moment }

fn view(id: Str, statement: Statement) -> StatementView {
  StatementView {
    id,
    age: statement.age,
    source: statement.source,
    recorded_by: statement.signature.name,
    recorded_at: statement.signature.at,
  }
}

data NewStatement is Json { age: Age, source: Remark = "" }

// `age` is the specimen's, as all the facts now narrow it.
data Outcome is Json { statement: StatementView, age: Span }

fn create(
  researcher: Researcher,
  request: Request,
  number: WithSlashes,
  new: NewStatement,
) -> Response {
  specimen = name_in(number)
  database.write(request, researcher.caller, (state, tx) => respond_or_explain(() => {
    if not state.specimens.has(specimen) { fail error.not_found() }
    if new.age is :older_than(other) and not state.specimens.has(other) {
      fail error.conflict("no specimen has the number in older_than", code: "undefined_name")
    }

    id = tx.new_id()
    statement = Statement { age: new.age, source: new.source, signature: sign(tx) }
    state.statements.insert((specimen, id), statement)
    var survey = Survey(state.calendar())
    Created(Outcome { statement: view(id, statement), age: survey.age(state, specimen) }).respond()
  }))
}
