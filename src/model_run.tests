// Takes each action on both the server and the model, and checks that they accept the same ones.
import json
import server/scenarios { Reply, TestClient }
import ./department { add_specimens, admin, is_refused, try_to_record, try_to_withdraw }
import ./model_answers { answers_of, expect_same_answers, expect_same_search, Kind, Limit }
import ./model_chains { expect_sound_chain }
import ./model_requests { age_for, changes_for, Edit, Edits, numbers, scale_names }
import ./slow_model { Boundary, Extent, Model, Period, Said, Scale, Statement, Tie }
import ./terms { Age }

pub type Action =
  | record(Statement)
  | withdraw(u8)
  | revise(Scale, Edits)
  | search(Scale, Period, Kind?, Limit)

// A name's last edit is the one that's sent. Returns none if that removes what isn't there. Any
// rename has already been made.
fn revised(model: Model, scale: Scale, edits: [Edit]) -> Model? {
  var next = copy model, ties = Map<Boundary, Tie?>(), periods = Map<Period, Extent?>()
  for it in edits {
    match it {
      :boundary(name, tie) => ties[name] = tie
      :period(name, extent) => periods[name] = extent
      :rename(_, _) => {}
    }
  }

  for name, tie in ties {
    key = (scale, name)
    if tie is some(it) { next.ties[key] = it } else { _ = try next.ties.swap_remove(key) }
  }

  for name, extent in periods {
    key = (scale, name)
    if extent is some(it) { next.periods[key] = it } else { _ = try next.periods.swap_remove(key) }
  }

  next
}

// `entries` has every accepted statement, withdrawn or not. The model has just those that stand, in
// their periods' present names, and `standing` says which entry each of those is.
pub data Run {
  client: TestClient,
  model: Model = Model {},
  entries: List<Entry> = [],
  standing: List<Size> = [],
  refusals: List<Text> = [],
}

// A statement as it was recorded, and the server's id for it.
pub data Entry { id: Text, statement: Statement }

// Where the statement with this id is among the model's, if it stands.
pub fn Run.place_of(self, id: Str) -> Size? { @standing.find_where(i => @entries[i].id == id) }

// What the model's statement at this place said before any renames.
pub fn Run.recorded(self, at: Size) -> Said { @entries[@standing[at]].statement.said }

// S has two periods that touch. T has one, which ends where they meet.
pub fn start_run() -> Run {
  s: List<Edit> = [
    :boundary(0, :at(0)),
    :boundary(1, :at(2)),
    :boundary(2, :at(4)),
    :period(0, Extent { start: 1, end: 0, parent: none }),
    :period(1, Extent { start: 2, end: 1, parent: none }),
  ]
  t: List<Edit> = [
    :boundary(0, :same_as(0, 1)),
    :boundary(3, :at(3)),
    :period(0, Extent { start: 3, end: 0, parent: none }),
  ]

  var run = Run { client: admin() }
  for scale, edits in [s, t] {
    changes = changes_for(edits)
    body = json.object()
      .put("name", scale_names[scale])
      .put("boundaries", changes.boundaries)
      .put("periods", changes.periods)
    expect run.client.post("/scales", body.finish()).status() == 201
    run.model = revised(run.model, scale, edits) else panic("nothing is removed")
  }

  add_specimens(run.client, numbers)
  run
}

pub fn Run.act(edit self, action: Action) {
  match action {
    :record(statement) => @record(statement)
    :withdraw(choice) => if not @standing.is_empty() { @withdraw(Int(choice) % @standing.size) }
    :revise(scale, edits) => @revise(scale, edits)
    :search(scale, period, only, limit) =>
      return expect_same_search(self, answers_of(@model), scale, period, only, limit)
  }

  expect_same_answers(self)
}

pub fn Run.record(edit self, statement: Statement) {
  next = Model { ..@model, statements: @model.statements + [statement] }
  number = numbers[statement.specimen].percent_encode()
  reply = try_to_record(@client, number, age_for(statement.said))
  @settle(reply, next)
  if reply.status() == 201 {
    @standing.push(@entries.size)
    @entries.push(Entry { id: reply.text_at("statement.id"), statement })
  }
}

fn Run.withdraw(edit self, at: Size) {
  number = numbers[@model.statements.remove(at).specimen].percent_encode()
  entry = @entries[@standing.remove(at)]
  reply = try_to_withdraw(@client, number, entry.id)
  expect reply.status() == 201
  expect json.decode<Age>(reply.json_at("statement.age")) == age_for(entry.statement.said)
}

pub fn Run.revise(edit self, scale: Scale, edits: [Edit]) {
  changes = changes_for(edits)
  reply = @client.post("/scales/{scale_names[scale]}/revisions", json.encode(changes))
  if changes.boundaries.any((_, tie) => (tie?.plus_minus else 0) > (tie?.ma else 0)) {
    expect reply.status() == 400
    return
  }

  var model = copy @model
  if edits.last_where(it => it is :rename(_, _)) is some(:rename(period, to)) {
    if not model.periods.has((scale, period)) { return @expect_refusal(reply, "undefined_name") }
    if model.periods.has((scale, to)) { return @expect_refusal(reply, "taken") }
    model = model.renamed(scale, period, to)
  }

  if revised(model, scale, edits) is some(next) { return @settle(reply, next) }
  @expect_refusal(reply, "undefined_name")
}

fn Run.expect_refusal(edit self, reply: Reply, error: Str) {
  expect is_refused(reply, error)
  @refusals.push(reply.text_at("message"))
}

// Checks the reply to a change that would lead to `next`, and goes there if nothing is wrong.
fn Run.settle(edit self, reply: Reply, next: Model) {
  errors = next.errors()
  if errors.is_empty() {
    expect reply.status() == 201
    @model = next
  } else {
    expect reply.status() == 409 and errors.has(reply.text_at("error"))
    expect_sound_chain(self, reply, next)
    @refusals.push(reply.text_at("message"))
  }
}
