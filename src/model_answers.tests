// Checks the server's ages, lists, scales and searches against the model.
import json { Json }
import server/scenarios { Reply }
import ./department { age_of, periods_in }
import ./model_requests { age_for, digit_in, ma, numbers, scale_names }
import ./model_run { Entry, Run }
import ./slow_model {
  beyond_dates, Boundary, is_between, Model, Period, Scale, Specimen, specimen_count, Thing,
  Timeline,
}
import ./terms { Age, Name, Range, Span }

pub type Limit = Int where 1 <= it <= specimen_count
pub type Kind = certain | possible

fn range_in(timelines: [Timeline], specimen: Size) -> Span {
  dates = timelines.map(ages => ages[specimen])
  (some(youngest), some(oldest)) = (dates.min(), dates.max()) else panic("the model is consistent")
  Span {
    min_ma: ma(youngest),
    max_ma: ma(if oldest == beyond_dates { 13_800 } else { oldest + 1 }),
  }
}

// Without error bars, `timelines` has every way that things could be.
pub data Answers { ages: List<Span>, timelines: List<Timeline>? }

pub fn answers_of(model: Model) -> Answers {
  ages = List.filled_by(specimen_count, specimen => {
    (youngest, oldest) = model.limits_of(:specimen(specimen))
    Span { min_ma: ma(youngest), max_ma: ma(oldest else 13_800) }
  })

  if not model.is_exact() { return Answers { ages, timelines: none } }
  timelines = model.timelines()
  expect ages == List.filled_by(specimen_count, specimen => range_in(timelines, specimen))
  Answers { ages, timelines }
}

fn range_for(model: Model, boundary: Thing) -> Range {
  (youngest, oldest) = model.limits_of(boundary)
  Range { min_ma: ma(youngest), max_ma: ma(oldest else panic("a boundary has a date")) }
}

fn widest(model: Model, ends: (Thing, Thing)) -> Span {
  Span { min_ma: range_for(model, ends.0).min_ma, max_ma: range_for(model, ends.1).max_ma }
}

pub fn expect_same_answers(run: Run) {
  answers = answers_of(run.model)
  listed = run.client.get("/specimens")
  for specimen, number in numbers {
    age = answers.ages[specimen]
    expect age_of(run.client, number.percent_encode()) == age
    expect json.decode<Span>(listed.json_at("specimens.{specimen}.age")) == age
  }

  for specimen in 0..specimen_count { expect_same_records(run, specimen) }
  for scale in 0..2 { expect_same_dates(run, scale) }
  for (scale, period), _ in run.model.periods {
    expect_same_search(run, answers, scale, period, none, specimen_count)
  }
}

// A statement, as a list shows it. Only a mention has `specimen`.
data Listed is Json {
  specimen: Text?,
  id: Text,
  age: Age,
  period_now: Name?,
  withdrawn: WithdrawalJson?,
}

data WithdrawalJson { by: Text }

fn as_listed(run: Run, entry: Entry) -> Listed {
  standing = run.place_of(entry.id).map(at => run.model.statements[at].said)
  Listed {
    specimen: none,
    id: entry.id,
    age: age_for(entry.statement.said),
    period_now: match standing {
      some(:named(_, now)) if standing != entry.statement.said => "p{now}"
      else => none
    },
    withdrawn: if standing is not none { none } else { WithdrawalJson { by: "head" } },
  }
}

// Each statement is found from its own specimen, and an "older than" from the other one too. A
// standing name leads to the period that the model counts it for.
fn expect_same_records(run: Run, specimen: Specimen) {
  own = run.entries.filter(it => it.statement.specimen == specimen)
  expect read_list(run, specimen, "statements") == own.map(it => as_listed(run, it))

  mentions = run.entries
    .filter(it => it.statement.said == :older_than(specimen))
    .sorted_by(it => it.statement.specimen)
  expect read_list(run, specimen, "mentions")
    == mentions.map(it => Listed { ..as_listed(run, it), specimen: numbers[it.statement.specimen] })
}

// Follows one of a specimen's lists to its last page.
fn read_list(run: Run, specimen: Specimen, list: Str) -> List<Listed> {
  path = "/specimens/{numbers[specimen].percent_encode()}/{list}?limit=20"
  var all = List<Listed>(), from = ""
  loop {
    page = json.parse(run.client.get("{path}&from={from}").body)
    all += page.at(list).decode<List<Listed>>()
    from = page.at("next").opt_text() else return all
  }
}

fn expect_same_dates(run: Run, scale: Scale) {
  shown = run.client.get("/scales/{scale_names[scale]}")
  dates = List.filled_by(shown.int_at("boundaries.size"), i => {
    "{shown.text_at("boundaries.{i}.name")} {shown.json_at("boundaries.{i}.ma")}"
  })

  all: [Boundary; 4] = [0, 1, 2, 3]
  expect dates.sorted() == all.filter_map(it => "b{it} {ma(try run.model.date(scale, it))}")
  expect shown.int_at("periods.size") == run.model.periods.count((name, _) => name.0 == scale)

  for it in json.parse(shown.body).at("boundaries").items() {
    boundary = Thing.boundary(scale, digit_in(it.at("name").text()))
    expect it.at("range").decode<Range>() == range_for(run.model, boundary)
  }

  for it in json.parse(shown.body).at("periods").items() {
    ends = run.model.ends(scale, digit_in(it.at("name").text())) else panic("it's defined")
    expect it.at("age").decode<Span>() == widest(run.model, ends)
  }

  // By `ma`, the oldest start comes first, and then the youngest end. No parent follows its child.
  periods = periods_in(shown).map(name => digit_in(name))
  expect periods
    .map(it => (-run.model.edges(scale, it).1, run.model.edges(scale, it).0))
    .is_sorted()
  for i, it in periods {
    if run.model.periods[(scale, it)].parent is some(parent) { expect periods[..i].has(parent) }
  }
}

data Hit { kind: Kind, number: Text, age: Span }

fn hits_in(timelines: [Timeline], edges: (Int, Int)) -> List<Hit> {
  var hits = List<Hit>()
  for specimen, number in numbers {
    inside = timelines.count(ages => is_between(ages[specimen], edges))
    kind: Kind = if inside == timelines.size { :certain } else { :possible }
    if inside > 0 {
      hits.push(Hit { kind, number, age: range_in(timelines, specimen) })
    }
  }

  hits
}

fn hits_by_reading(model: Model, ages: [Span], ends: (Thing, Thing)) -> List<Hit> {
  var hits = List<Hit>()
  for specimen, number in numbers {
    kind: Kind = if model.may_be_outside(specimen, ends) { :possible } else { :certain }
    if model.may_be_in(specimen, ends) { hits.push(Hit { kind, number, age: ages[specimen] }) }
  }

  hits
}

fn hits_on(page: Reply, kind: Kind) -> List<Hit> {
  List.filled_by(page.int_at("{kind.name}.size"), i => Hit {
    kind,
    number: page.text_at("{kind.name}.{i}.number"),
    age: json.decode<Span>(page.json_at("{kind.name}.{i}.age")),
  })
}

// Follows the search to its last page.
pub fn expect_same_search(
  run: Run,
  answers: Answers,
  scale: Scale,
  period: Period,
  only: Kind?,
  limit: Limit,
) {
  filter = only.map(kind => "&only={kind.name}") else ""
  path = "/search?scale={scale_names[scale]}&period=p{period}&limit={limit}{filter}"
  var page = run.client.get(path)
  ends = run.model.ends(scale, period) else {
    expect page.status() == 404
    return
  }

  hits = hits_by_reading(run.model, answers.ages, ends)
  if answers.timelines is some(timelines) {
    edges = run.model.edges(scale, period)
    expect hits == hits_in(timelines, edges)
    expect widest(run.model, ends) == Span { min_ma: ma(edges.0), max_ma: ma(edges.1) }
  }

  var left = hits.filter(hit => only is none or only == hit.kind)
  loop {
    searched = json.decode<Span>(page.json_at("searched"))
    expect searched == widest(run.model, ends)
    for kind in Kind.all {
      expect hits_on(page, kind) == left.first_items(limit).filter(hit => hit.kind == kind)
    }

    next = json.parse(page.body).at("next").opt_text()
    expect (next is none) == (left.size <= limit)
    page = run.client.get("{path}&from={next else return}")
    left = left.split_off(limit)
  }
}
