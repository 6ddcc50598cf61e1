// Runs the real server beside the model in slow_model.tests.
import json { Json }
import random { Rng }
import server/scenarios { Reply, TestClient }
import ./department {
  add_specimens, admin, age_of, is_refused, measured, named, periods_in, try_to_record,
  try_to_withdraw, with_server,
}
import ./slow_model {
  at_most, beyond_dates, Boundary, Extent, is_between, last_date, less, measured_edges, Model,
  Period, Said, Scale, Specimen, specimen_count, Statement, Thing, Tie, Timeline,
}
import ./terms { Age, BoundaryRef, Ma, Name, Range, Span }

// None removes the boundary or the period.
type Edit = boundary(Boundary, Tie?) | period(Period, Extent?) | rename(Period, Period)
type Edits = List<Edit> where it.size <= 3
type Limit = Int where 1 <= it <= specimen_count
type Kind = certain | possible

type Action =
  | record(Statement)
  | withdraw(u8)
  | revise(Scale, Edits)
  | search(Scale, Period, Kind?, Limit)

const scale_names: [Str; 2] = ["S", "T"]

// These are in order. Some begin with another, and some have to be escaped in a URL.
const numbers: [Str; specimen_count] = ["A", "A/1", "A1", "a &b", "é"]

fn ma(date: Int) -> Ma { Ma.units(date * 1_000_000) }

fn age_for(said: Said) -> Age {
  match said {
    :named(scale, period) => named(scale_names[scale], "p{period}")
    :measured(a, b) => measured(ma(measured_edges(a, b).0), ma(measured_edges(a, b).1))
    :older_than(other) => :older_than(numbers[other])
  }
}

// The server's own types can't hold an error bar that reaches outside time.
data TieJson is Json { ma: Ma? = none, plus_minus: Ma? = none, same_as: BoundaryRef? = none }

data RenameJson is Json { period: Name, to: Name }

data Changes is Json {
  boundaries: Map<Name, TieJson?> = Map(),
  periods: Map<Name, terms.Period?> = Map(),
  rename: RenameJson? = none,
}

fn changes_for(edits: [Edit]) -> Changes {
  var changes = Changes {}
  for it in edits {
    match it {
      :boundary(name, tie) => changes.boundaries["b{name}"] = tie.map(given => match given {
        :at(date) => TieJson { ma: ma(date) }
        :about(date, error) => TieJson { ma: ma(date), plus_minus: ma(error) }
        :same_as(scale, other) => TieJson {
          same_as: BoundaryRef { scale: scale_names[scale], boundary: "b{other}" },
        }
      })
      :period(name, extent) => changes.periods["p{name}"] = extent.map(given => terms.Period {
        start: "b{given.start}",
        end: "b{given.end}",
        parent: if given.parent is some(parent) { "p{parent}" } else { none },
      })
      :rename(period, to) => changes.rename = RenameJson { period: "p{period}", to: "p{to}" }
    }
  }

  changes
}

// A name's last edit is the one that's sent. Returns none if that removes what isn't there. Any
// rename has already been made.
fn revised(model: Model, scale: Scale, edits: [Edit]) -> Model? {
  var next = copy model, ties = Map<Boundary, Tie?>(), periods = Map<Period, Extent?>()
  for it in edits {
    match it {
      :boundary(name, tie) => ties[name] = tie
      :period(name, extent) => periods[name] = extent
      :rename(_, _) => {}
    }
  }

  for name, tie in ties {
    key = (scale, name)
    if tie is some(it) { next.ties[key] = it } else { _ = try next.ties.swap_remove(key) }
  }

  for name, extent in periods {
    key = (scale, name)
    if extent is some(it) { next.periods[key] = it } else { _ = try next.periods.swap_remove(key) }
  }

  next
}

// `entries` has every accepted statement, withdrawn or not. The model has just those that stand, in
// their periods' present names, and `standing` says which entry each of those is.
data Run {
  client: TestClient,
  model: Model = Model {},
  entries: List<Entry> = [],
  standing: List<Size> = [],
  refusals: List<Text> = [],
}

// A statement as it was recorded, and the server's id for it.
data Entry { id: Text, statement: Statement }

// Where the statement with this id is among the model's, if it stands.
fn Run.place_of(self, id: Str) -> Size? { @standing.find_where(i => @entries[i].id == id) }

// What the model's statement at this place said before any renames.
fn Run.recorded(self, at: Size) -> Said { @entries[@standing[at]].statement.said }

// S has two periods that touch. T has one, which ends where they meet.
fn start_run() -> Run {
  s: List<Edit> = [
    :boundary(0, :at(0)),
    :boundary(1, :at(2)),
    :boundary(2, :at(4)),
    :period(0, Extent { start: 1, end: 0, parent: none }),
    :period(1, Extent { start: 2, end: 1, parent: none }),
  ]
  t: List<Edit> = [
    :boundary(0, :same_as(0, 1)),
    :boundary(3, :at(3)),
    :period(0, Extent { start: 3, end: 0, parent: none }),
  ]

  var run = Run { client: admin() }
  for scale, edits in [s, t] {
    changes = changes_for(edits)
    body = json.object()
      .put("name", scale_names[scale])
      .put("boundaries", changes.boundaries)
      .put("periods", changes.periods)
    expect run.client.post("/scales", body.finish()).status() == 201
    run.model = revised(run.model, scale, edits) else panic("nothing is removed")
  }

  add_specimens(run.client, numbers)
  run
}

fn Run.act(edit self, action: Action) {
  match action {
    :record(statement) => @record(statement)
    :withdraw(choice) => if not @standing.is_empty() { @withdraw(Int(choice) % @standing.size) }
    :revise(scale, edits) => @revise(scale, edits)
    :search(scale, period, only, limit) =>
      return @expect_same_search(answers_of(@model), scale, period, only, limit)
  }

  @expect_same_answers()
}

fn Run.record(edit self, statement: Statement) {
  next = Model { ..@model, statements: @model.statements + [statement] }
  number = numbers[statement.specimen].percent_encode()
  reply = try_to_record(@client, number, age_for(statement.said))
  @settle(reply, next)
  if reply.status() == 201 {
    @standing.push(@entries.size)
    @entries.push(Entry { id: reply.text_at("statement.id"), statement })
  }
}

fn Run.withdraw(edit self, at: Size) {
  number = numbers[@model.statements.remove(at).specimen].percent_encode()
  entry = @entries[@standing.remove(at)]
  reply = try_to_withdraw(@client, number, entry.id)
  expect reply.status() == 201
  expect json.decode<Age>(reply.json_at("statement.age")) == age_for(entry.statement.said)
}

fn Run.revise(edit self, scale: Scale, edits: [Edit]) {
  changes = changes_for(edits)
  reply = @client.post("/scales/{scale_names[scale]}/revisions", json.encode(changes))
  if changes.boundaries.any((_, tie) => (tie?.plus_minus else 0) > (tie?.ma else 0)) {
    expect reply.status() == 400
    return
  }

  var model = copy @model
  if edits.last_where(it => it is :rename(_, _)) is some(:rename(period, to)) {
    if not model.periods.has((scale, period)) { return @expect_refusal(reply, "undefined_name") }
    if model.periods.has((scale, to)) { return @expect_refusal(reply, "taken") }
    model = model.renamed(scale, period, to)
  }

  if revised(model, scale, edits) is some(next) { return @settle(reply, next) }
  @expect_refusal(reply, "undefined_name")
}

fn Run.expect_refusal(edit self, reply: Reply, error: Str) {
  expect is_refused(reply, error)
  @refusals.push(reply.text_at("message"))
}

// Checks the reply to a change that would lead to `next`, and goes there if nothing is wrong.
fn Run.settle(edit self, reply: Reply, next: Model) {
  errors = next.errors()
  if errors.is_empty() {
    expect reply.status() == 201
    @model = next
  } else {
    expect reply.status() == 409 and errors.has(reply.text_at("error"))
    @expect_sound_chain(reply, next)
    @refusals.push(reply.text_at("message"))
  }
}

// The chain's facts have to be enough for the refusal, with no statement to spare.
fn Run.expect_sound_chain(self, refusal: Reply, refused: Model) {
  var cited = Model {}
  for step in json.parse(refusal.body).at("chain").items() { @cite(step, refused, edit cited) }
  error = refusal.text_at("error")
  if error == "undefined_name" {
    expect cited.names_what_is_missing_from(refused)
    return
  }

  expect cited.errors().has(error)
  for i in 0..cited.statements.size {
    others = cited.statements[..i] + cited.statements[i + 1..]
    expect not Model { ..cited, statements: others }.errors().has(error)
  }

  if cited.statements.any(it => it.said is not :older_than(_)) {
    expect not refused.has_shortcut_for(cited.statements)
    if cited.is_exact() {
      expect refusal.text_at("message") == message_for(cited)
    } else {
      expect true_messages_for(cited).has(refusal.text_at("message"))
    }
  }
}

// The last statement makes its specimen younger than a date or a boundary, and the others don't let
// it be.
fn true_messages_for(chain: Model) -> List<Text> {
  var others = copy chain
  last = others.statements.pop() else panic("the chain has a statement")
  (alone, own) = (Model { ..chain, statements: [last] }, Thing.specimen(last.specimen))
  number = numbers[last.specimen]
  var messages = List<Text>()
  for at_least in 0..=last_date {
    for under in 0..=at_least {
      if others.allows([less(own, :date(at_least))]) { continue }
      if alone.allows([at_most(:date(under), own)]) { continue }
      messages.push("{number} would be at least {at_least} Ma old, and younger than {under} Ma")
    }
  }

  for (scale, name), _ in chain.ties {
    if others.allows([less(own, :boundary(scale, name))]) { continue }
    if alone.allows([at_most(:boundary(scale, name), own)]) { continue }
    boundary = "boundary b{name} ({scale_names[scale]})"
    messages.push("{number} would be at least as old as {boundary}, and younger than it")
  }

  messages
}

// A chain of ages runs from what makes a specimen too old to what makes it too young.
fn message_for(chain: Model) -> Text {
  (first, last) = (chain.statements[0], chain.statements[chain.statements.size - 1])
  (at_least, under) = (chain.edges_of(first.said).0, chain.edges_of(last.said).1)
  "{numbers[last.specimen]} would be at least {at_least} Ma old, and younger than {under} Ma"
}

// Copies the fact that a step points to from `whole`, and checks that the step's words say the
// same.
fn Run.cite(self, step: json.Node, whole: Model, edit cited: Model) {
  (kind, text) = (step.at("kind").text(), step.at("text").text())
  if kind == "statement" {
    // An id that we were never given is the refused statement's, which comes last.
    place = @place_of(step.at("id").text())
    statement = whole.statements[place else @standing.size]
    number = numbers[statement.specimen]
    expect step.at("specimen").text() == number
    recorded = place.map(at => @recorded(at)) else statement.said
    since = match statement.said {
      :named(_, now) if statement.said != recorded => ", and that period is now called p{now}"
      else => ""
    }

    expect text == "{number} {words_for(recorded)}, says head{since}"
    cited.statements.push(statement)
    return
  }

  (name, scale_name) = (step.at(kind).text(), step.at("scale").text())
  scale = scale_names.find(scale_name) else panic("there's no other scale")
  digit = digit_in(name)
  if kind == "period" {
    it = whole.periods[(scale, digit)]
    within = it.parent.map(parent => ", within p{parent}") else ""
    expect text == "{name} ({scale_name}) runs from b{it.start} to b{it.end}{within}"
    cited.periods[(scale, digit)] = it
  } else {
    tie = whole.ties[(scale, digit)]
    expect text
      == "boundary {name} ({scale_name}) is " + match tie {
        :at(date) => "at {date} Ma"
        :about(date, error) => "at {date} ± {error} Ma"
        :same_as(other_scale, other) => "tied to boundary b{other} ({scale_names[other_scale]})"
      }

    cited.ties[(scale, digit)] = tie
  }
}

fn words_for(said: Said) -> Text {
  match said {
    :named(scale, period) => "is p{period} ({scale_names[scale]})"
    :measured(a, b) => "measures {measured_edges(a, b).0} to {measured_edges(a, b).1} Ma"
    :older_than(other) => "is older than {numbers[other]}"
  }
}

fn range_in(timelines: [Timeline], specimen: Size) -> Span {
  dates = timelines.map(ages => ages[specimen])
  (some(youngest), some(oldest)) = (dates.min(), dates.max()) else panic("the model is consistent")
  Span {
    min_ma: ma(youngest),
    max_ma: ma(if oldest == beyond_dates { 13_800 } else { oldest + 1 }),
  }
}

// Without error bars, `timelines` has every way that things could be.
data Answers { ages: List<Span>, timelines: List<Timeline>? }

fn answers_of(model: Model) -> Answers {
  ages = List.filled_by(specimen_count, specimen => {
    (youngest, oldest) = model.limits_of(:specimen(specimen))
    Span { min_ma: ma(youngest), max_ma: ma(oldest else 13_800) }
  })

  if not model.is_exact() { return Answers { ages, timelines: none } }
  timelines = model.timelines()
  expect ages == List.filled_by(specimen_count, specimen => range_in(timelines, specimen))
  Answers { ages, timelines }
}

fn range_for(model: Model, boundary: Thing) -> Range {
  (youngest, oldest) = model.limits_of(boundary)
  Range { min_ma: ma(youngest), max_ma: ma(oldest else panic("a boundary has a date")) }
}

fn widest(model: Model, ends: (Thing, Thing)) -> Span {
  Span { min_ma: range_for(model, ends.0).min_ma, max_ma: range_for(model, ends.1).max_ma }
}

fn Run.expect_same_answers(self) {
  answers = answers_of(@model)
  listed = @client.get("/specimens")
  for specimen, number in numbers {
    age = answers.ages[specimen]
    expect age_of(@client, number.percent_encode()) == age
    expect json.decode<Span>(listed.json_at("specimens.{specimen}.age")) == age
  }

  for specimen in 0..specimen_count { @expect_same_records(specimen) }
  for scale in 0..2 { @expect_same_dates(scale) }
  for (scale, period), _ in @model.periods {
    @expect_same_search(answers, scale, period, none, specimen_count)
  }
}

// A statement, as a list shows it. Only a mention has `specimen`.
data Listed is Json {
  specimen: Text?,
  id: Text,
  age: Age,
  period_now: Name?,
  withdrawn: WithdrawalJson?,
}

data WithdrawalJson { by: Text }

fn Run.listed(self, entry: Entry) -> Listed {
  standing = @place_of(entry.id).map(at => @model.statements[at].said)
  Listed {
    specimen: none,
    id: entry.id,
    age: age_for(entry.statement.said),
    period_now: match standing {
      some(:named(_, now)) if standing != entry.statement.said => "p{now}"
      else => none
    },
    withdrawn: if standing is not none { none } else { WithdrawalJson { by: "head" } },
  }
}

// Each statement is found from its own specimen, and an "older than" from the other one too. A
// standing name leads to the period that the model counts it for.
fn Run.expect_same_records(self, specimen: Specimen) {
  own = @entries.filter(it => it.statement.specimen == specimen)
  expect @read_list(specimen, "statements") == own.map(it => @listed(it))

  mentions = @entries
    .filter(it => it.statement.said == :older_than(specimen))
    .sorted_by(it => it.statement.specimen)
  expect @read_list(specimen, "mentions")
    == mentions.map(it => Listed { ..@listed(it), specimen: numbers[it.statement.specimen] })
}

// Follows one of a specimen's lists to its last page.
fn Run.read_list(self, specimen: Specimen, list: Str) -> List<Listed> {
  path = "/specimens/{numbers[specimen].percent_encode()}/{list}?limit=20"
  var all = List<Listed>(), from = ""
  loop {
    page = json.parse(@client.get("{path}&from={from}").body)
    all += page.at(list).decode<List<Listed>>()
    from = page.at("next").opt_text() else return all
  }
}

fn Run.expect_same_dates(self, scale: Scale) {
  shown = @client.get("/scales/{scale_names[scale]}")
  dates = List.filled_by(shown.int_at("boundaries.size"), i => {
    "{shown.text_at("boundaries.{i}.name")} {shown.json_at("boundaries.{i}.ma")}"
  })

  all: [Boundary; 4] = [0, 1, 2, 3]
  expect dates.sorted() == all.filter_map(it => "b{it} {ma(try @model.date(scale, it))}")
  expect shown.int_at("periods.size") == @model.periods.count((name, _) => name.0 == scale)

  for it in json.parse(shown.body).at("boundaries").items() {
    boundary = Thing.boundary(scale, digit_in(it.at("name").text()))
    expect it.at("range").decode<Range>() == range_for(@model, boundary)
  }

  for it in json.parse(shown.body).at("periods").items() {
    ends = @model.ends(scale, digit_in(it.at("name").text())) else panic("it's defined")
    expect it.at("age").decode<Span>() == widest(@model, ends)
  }

  // By `ma`, the oldest start comes first, and then the youngest end. No parent follows its child.
  periods = periods_in(shown).map(name => digit_in(name))
  expect periods.map(it => (-@model.edges(scale, it).1, @model.edges(scale, it).0)).is_sorted()
  for i, it in periods {
    if @model.periods[(scale, it)].parent is some(parent) { expect periods[..i].has(parent) }
  }
}

fn digit_in(name: Str) -> Int {
  name[1..].to_int() else panic("a name is a letter and a digit")
}

data Hit { kind: Kind, number: Text, age: Span }

fn hits_in(timelines: [Timeline], edges: (Int, Int)) -> List<Hit> {
  var hits = List<Hit>()
  for specimen, number in numbers {
    inside = timelines.count(ages => is_between(ages[specimen], edges))
    kind: Kind = if inside == timelines.size { :certain } else { :possible }
    if inside > 0 {
      hits.push(Hit { kind, number, age: range_in(timelines, specimen) })
    }
  }

  hits
}

fn hits_by_reading(model: Model, ages: [Span], ends: (Thing, Thing)) -> List<Hit> {
  var hits = List<Hit>()
  for specimen, number in numbers {
    kind: Kind = if model.may_be_outside(specimen, ends) { :possible } else { :certain }
    if model.may_be_in(specimen, ends) { hits.push(Hit { kind, number, age: ages[specimen] }) }
  }

  hits
}

fn hits_on(page: Reply, kind: Kind) -> List<Hit> {
  List.filled_by(page.int_at("{kind.name}.size"), i => Hit {
    kind,
    number: page.text_at("{kind.name}.{i}.number"),
    age: json.decode<Span>(page.json_at("{kind.name}.{i}.age")),
  })
}

// Follows the search to its last page.
fn Run.expect_same_search(
  self,
  answers: Answers,
  scale: Scale,
  period: Period,
  only: Kind?,
  limit: Limit,
) {
  filter = only.map(kind => "&only={kind.name}") else ""
  path = "/search?scale={scale_names[scale]}&period=p{period}&limit={limit}{filter}"
  var page = @client.get(path)
  ends = @model.ends(scale, period) else {
    expect page.status() == 404
    return
  }

  hits = hits_by_reading(@model, answers.ages, ends)
  if answers.timelines is some(timelines) {
    edges = @model.edges(scale, period)
    expect hits == hits_in(timelines, edges)
    expect widest(@model, ends) == Span { min_ma: ma(edges.0), max_ma: ma(edges.1) }
  }

  var left = hits.filter(hit => only is none or only == hit.kind)
  loop {
    searched = json.decode<Span>(page.json_at("searched"))
    expect searched == widest(@model, ends)
    for kind in Kind.all {
      expect hits_on(page, kind) == left.first_items(limit).filter(hit => hit.kind == kind)
    }

    next = json.parse(page.body).at("next").opt_text()
    expect (next is none) == (left.size <= limit)
    page = @client.get("{path}&from={next else return}")
    left = left.split_off(limit)
  }
}

test "the server accepts, refuses and answers as the model does" (actions: List<Action>)
    with scenarios {
  set_time_limit(5m)
  with_server(() => {
    var run = start_run()
    for action in actions { run.act(action) }
  })
}

// Other runs seldom link more than two specimens. These put all five in one succession, in any
// order, and then name and measure them, and move the boundaries.
test "it still does in a succession, where a conflict can be shown in many ways" with scenarios {
  set_time_limit(5m)
  var rng = random.new(each(0..20))
  with_server(() => {
    var run = start_run(), beds: List<Specimen> = [0, 1, 2, 3, 4]
    rng.shuffle(edit beds)
    for i in 1..beds.size {
      run.record(Statement { specimen: beds[i], said: :older_than(beds[i - 1]) })
    }

    for _ in 0..20 {
      (specimen, scale) = (rng.below(specimen_count), rng.below(2))
      match rng.below(4) {
        0 => run.revise(scale, [:boundary(rng.below(4), :at(rng.below(5)))])
        1 => run.record(Statement { specimen, said: :named(scale, rng.below(2 - scale)) })
        else => run.record(Statement { specimen, said: :measured(rng.below(5), rng.below(5)) })
      }
    }
  })
}

// Periods mostly start at a higher boundary than they end at, so that more of them are accepted.
fn random_edit(edit rng: Rng) -> Edit {
  (boundary, period, end) = (rng.below(4), rng.below(3), rng.below(3))
  start = end + 1 + rng.below(3 - end)
  match rng.below(12) {
    0..=1 => :boundary(boundary, :at(boundary + rng.below(2)))
    2 => :boundary(boundary, :at(rng.below(5)))
    3..=5 => :boundary(boundary, :same_as(rng.below(2), rng.below(4)))
    6 => :boundary(boundary, none)
    7..=8 => :period(period, Extent { start, end, parent: none })
    9..=10 => :period(period, Extent { start, end, parent: rng.below(3) })
    else => :period(period, none)
  }
}

fn random_action(edit rng: Rng) -> Action {
  (scale, period, specimen) = (rng.below(2), rng.below(3), rng.below(specimen_count))
  match rng.below(16) {
    0..=2 => :record(Statement { specimen, said: :named(scale, period) })
    3 => :record(Statement { specimen, said: :measured(rng.below(5), rng.below(5)) })
    4..=5 => :record(Statement { specimen, said: :older_than(rng.below(specimen_count)) })
    6..=8 => :withdraw(u8(rng.below(256)))
    9..=13 => :revise(scale, List.filled_by(1 + rng.below(2), _ => random_edit(edit rng)))
    else => :search(scale, period, Kind.all.get(rng.below(3)), 1 + rng.below(3))
  }
}

// Generated lists are short, and seldom get far from the first scales.
test "it still does in a long run, which meets every kind of refusal" with scenarios {
  set_time_limit(5m)
  with_server(() => {
    var run = start_run(), rng = random.new(1)
    for _ in 0..1_000 { run.act(random_action(edit rng)) }
    for words in [
      "to remove",
      "is needed",
      "tied to itself",
      "start before it ends",
      "lie inside",
      "nested in itself",
      "would overlap",
      "older than itself",
      "and younger than",
    ] {
      expect run.refusals.any(message => message.contains(words))
    }
  })
}

// Most of the error bars are wide enough to overlap their neighbors'.
fn random_action_with_bars(edit rng: Rng) -> Action {
  if rng.below(4) > 0 { return random_action(edit rng) }
  boundary = rng.below(4)
  :revise(rng.below(2), [:boundary(boundary, :about(boundary + rng.below(2), 1 + rng.below(2)))])
}

test "it still does in a long run with error bars" with scenarios {
  set_time_limit(5m)
  with_server(() => {
    var run = start_run(), rng = random.new(1)
    for _ in 0..1_500 { run.act(random_action_with_bars(edit rng)) }
    for words in ["and younger than", "at least as old as"] {
      expect run.refusals.any(message => message.contains(words))
    }
  })
}

// Many statements stand, so a revision can bring about several conflicts at once.
test "it still does as error bars move and shrink under a crowded catalog" with scenarios {
  set_time_limit(5m)
  var rng = random.new(each(0..20))
  with_server(() => {
    var run = start_run()
    run.revise(1, [
      :boundary(0, :about(2, 2)),
      :boundary(1, :about(1, 1)),
      :boundary(2, :about(2, 2)),
      :boundary(3, :about(4, 2)),
      :period(1, Extent { start: 2, end: 1, parent: none }),
    ])
    run.revise(0, [:boundary(1, :about(2, 2)), :boundary(2, :about(4, 2))])
    expect run.refusals.is_empty()

    for _ in 0..40 {
      (specimen, scale, date) = (rng.below(specimen_count), rng.below(2), rng.below(5))
      run.act(match rng.below(10) {
        0 => :revise(scale, [:boundary(rng.below(4), :at(date))])
        1 => :revise(scale, [:boundary(rng.below(4), :about(date, 1 + rng.below(2)))])
        2 => :revise(scale, [:boundary(rng.below(4), :same_as(1 - scale, rng.below(4)))])
        3 => :record(Statement { specimen, said: :measured(date, rng.below(5)) })
        4..=5 => :record(Statement { specimen, said: :older_than(rng.below(specimen_count)) })
        else => :record(Statement { specimen, said: :named(scale, rng.below(2)) })
      })
    }
  })
}

// Half of the renames come with another edit, which often gives the old name to a new period.
fn random_action_with_renames(edit rng: Rng) -> Action {
  if rng.below(3) > 0 { return random_action_with_bars(edit rng) }
  var edits: List<Edit> = [:rename(rng.below(3), rng.below(3))]
  if rng.below(2) == 0 { edits.push(random_edit(edit rng)) }
  :revise(rng.below(2), edits)
}

test "it still does as periods are renamed, and their names go to others" with scenarios {
  set_time_limit(5m)
  with_server(() => {
    var run = start_run(), rng = random.new(1), most_renamed = 0
    for _ in 0..1_000 {
      run.act(random_action_with_renames(edit rng))
      var renamed = 0
      for i, it in run.model.statements {
        if it.said != run.recorded(i) { renamed += 1 }
      }

      most_renamed = max(most_renamed, renamed)
    }

    expect most_renamed >= 3
    for words in ["to rename", "already has that name", "is needed", "and younger than"] {
      expect run.refusals.any(message => message.contains(words))
    }
  })
}
