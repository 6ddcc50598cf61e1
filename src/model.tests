// Runs the real server beside a slow model of SPEC.md, which tries every age for every specimen.
//
// Scale S has the boundaries b0, b1 and b2, from youngest to oldest, and the periods p0 and p1
// between them. Scale T's one period, p2, runs from its own b3 to a boundary that's tied to b1.
import server/scenarios { Reply, TestClient }
import ./department {
  add_specimens, admin, age_of, found, measured, named, try_to_move, try_to_record, try_to_withdraw,
  with_server,
}
import ./terms { Age, Ma }

type Specimen = Int where 0 <= it < 3
type Period = Int where 0 <= it < 3
type Boundary = Int where 0 <= it < 4
type Date = Int where 0 <= it < 5

type Statement =
  | named(Specimen, Period)
  | measured(Specimen, Date, Date)
  | older(Specimen, Specimen)

type Action = record(Statement) | move(Boundary, Date) | withdraw(u8)

data Model { dates: [Int; 4] = [0, 2, 4, 3], statements: List<Statement> = [] }

// A period's youngest and oldest dates.
fn Model.edges(self, period: Period) -> (Int, Int) {
  match period {
    0 => (@dates[0], @dates[1])
    1 => (@dates[1], @dates[2])
    else => (@dates[1], @dates[3])
  }
}

// Ages are in thirds of a Ma, so that all three specimens fit in order between any two dates. The
// sixth Ma stands for everything older.
fn Model.timelines(self) -> List<[Int; 3]> {
  all = List.filled_by(18 * 18 * 18, n => [n % 18, n / 18 % 18, n / 324])
  all.filter(ages => @statements.all(statement => match statement {
    :named(specimen, period) => is_between(ages[specimen], @edges(period))
    :measured(specimen, a, b) => is_between(ages[specimen], (min(a, b), max(a, b) + 1))
    :older(older, younger) => ages[older] > ages[younger]
  }))
}

fn is_between(age: Int, edges: (Int, Int)) -> Bool { edges.0 <= age / 3 < edges.1 }

fn Model.is_consistent(self) -> Bool {
  for period in 0..3 {
    if @edges(period).0 >= @edges(period).1 { return false }
  }

  not @timelines().is_empty()
}

fn ma(date: Int) -> Ma { Ma.units(date * 1_000_000) }

fn scale_of(period: Period) -> Str {
  if period == 2 { "T" } else { "S" }
}

fn send(client: TestClient, statement: Statement) -> Reply {
  match statement {
    :named(specimen, period) =>
      try_to_record(client, "{specimen}", named(scale_of(period), "p{period}"))
    :measured(specimen, a, b) =>
      try_to_record(client, "{specimen}", measured(ma(min(a, b)), ma(max(a, b) + 1)))
    :older(older, younger) => try_to_record(client, "{older}", :older_than("{younger}"))
  }
}

fn set_up(client: TestClient) {
  s = `
    {"name": "S", "boundaries": {"b0": {"ma": 0}, "b1": {"ma": 2}, "b2": {"ma": 4}},
     "periods": {"p0": {"start": "b1", "end": "b0"}, "p1": {"start": "b2", "end": "b1"}}}
    `
  t = `
    {"name": "T", "boundaries": {"b3": {"ma": 3}, "tied": {"same_as": {"scale": "S", "boundary": "b1"}}},
     "periods": {"p2": {"start": "b3", "end": "tied"}}}
    `
  for scale in [s, t] { expect client.post("/scales", scale).status() == 201 }
  add_specimens(client, ["0", "1", "2"])
}

fn expect_same_answers(client: TestClient, model: Model) {
  timelines = model.timelines()
  for specimen in 0..3 {
    (age, dates) = (age_of(client, "{specimen}"), timelines.map(ages => ages[specimen] / 3))
    expect dates.min().map(date => ma(date)) == age.min_ma
    expect dates.max().map(date => if date == 5 { ma(13_800) } else { ma(date + 1) }) == age.max_ma
  }

  for period in 0..3 {
    var certain = List<Text>(), possible = List<Text>()
    for specimen in 0..3 {
      inside = timelines.count(ages => is_between(ages[specimen], model.edges(period)))
      if inside == timelines.size {
        certain.push("{specimen}")
      } else if inside > 0 {
        possible.push("{specimen}")
      }
    }

    expect found(client, "scale={scale_of(period)}&period=p{period}")
      == "{certain.join(" ")} | {possible.join(" ")}"
  }
}

test "the server accepts, refuses and answers as the model does" (actions: List<Action>)
    with scenarios {
  set_time_limit(5m)
  with_server(() => {
    client = admin()
    set_up(client)
    var model = Model {}, ids = List<Text>()
    for action in actions {
      var next = copy model
      match action {
        :record(statement) => {
          next.statements.push(statement)
          reply = send(client, statement)
          expect reply.status() == if next.is_consistent() { 201 } else { 409 }
          if reply.status() == 201 { ids.push(reply.text_at("statement.id")) }
        }
        :move(boundary, date) => {
          next.dates[boundary] = date
          reply =
            try_to_move(client, if boundary == 3 { "T" } else { "S" }, "b{boundary}", ma(date))
          expect reply.status() == if next.is_consistent() { 201 } else { 409 }
        }
        :withdraw(choice) => {
          if ids.is_empty() { continue }
          at = Int(choice) % ids.size
          specimen = match next.statements.remove(at) {
            :named(it, _) | :measured(it, _, _) | :older(it, _) => it
          }

          expect try_to_withdraw(client, "{specimen}", ids.remove(at)).status() == 201
        }
      }

      if next.is_consistent() { model = next }
      expect_same_answers(client, model)
    }
  })
}
