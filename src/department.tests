// Helpers for the tests that run the real server on a simulated network, disk and clock.
import json
import server/scenarios { anonymous, as_user, Reply, TestClient }
import ./access { Role }
import ./main
import ./terms { Age, Ma, Name, PeriodRef, Range, Span, Tie }

pub fn with_server(scenario: fn()) {
  scenarios.run(main.main, settings: ["ADMIN_NAME=head", "ADMIN_PASSWORD=head password"], scenario)
}

fn enter(path: Str, name: Str) -> TestClient {
  as_user(name).with_login(anonymous().post(path, "name={name}&password={name}+password", :form))
}

pub fn joined(name: Str) -> TestClient { enter("/join", name) }

pub fn logged_in(name: Str) -> TestClient { enter("/login", name) }

pub fn admin() -> TestClient { logged_in("head") }

pub fn try_to_join(name: Str, password: Str) -> Reply {
  anonymous().post("/join", json.object().put("name", name).put("password", password).finish())
}

pub fn try_to_log_in(name: Str, password: Str) -> Reply {
  anonymous().post("/login", json.object().put("name", name).put("password", password).finish())
}

pub fn try_new_password(member: TestClient, old_password: Str, new_password: Str) -> Reply {
  body = json.object().put("old_password", old_password).put("new_password", new_password)
  member.post("/me/password", body.finish())
}

pub fn try_to_set_role(by: TestClient, name: Str, role: Role) -> Reply {
  by.put("/members/{name}/role", json.object().put("role", role.name).finish())
}

pub fn enroll(name: Str, role: Role) -> TestClient {
  member = joined(name)
  expect try_to_set_role(admin(), name, role).status() == 200
  member
}

pub const ics = `
  {
    "name": "ICS",
    "boundaries": {
      "base Jurassic": {"ma": 201.4},
      "base Cretaceous": {"ma": 145},
      "base Maastrichtian": {"ma": 72.1},
      "K/Pg": {"ma": 66},
      "base Neogene": {"ma": 23.03}
    },
    "periods": {
      "Paleogene": {"start": "K/Pg", "end": "base Neogene"},
      "Maastrichtian": {"start": "base Maastrichtian", "end": "K/Pg", "parent": "Cretaceous"},
      "Cretaceous": {"start": "base Cretaceous", "end": "K/Pg"},
      "Jurassic": {"start": "base Jurassic", "end": "base Cretaceous"}
    }
  }
  `

// North American land mammal ages, which are tied to ICS.
pub const nalma = `
  {
    "name": "NALMA",
    "boundaries": {
      "base Lancian": {"ma": 69},
      "base Puercan": {"same_as": {"scale": "ICS", "boundary": "K/Pg"}},
      "top Puercan": {"ma": 65}
    },
    "periods": {
      "Lancian": {"start": "base Lancian", "end": "base Puercan"},
      "Puercan": {"start": "base Puercan", "end": "top Puercan"}
    }
  }
  `

// Returns a curator who has defined both of those scales.
pub fn curator_with_scales() -> TestClient {
  curator = enroll("cy", :curator)
  for scale in [ics, nalma] { expect curator.post("/scales", scale).status() == 201 }
  curator
}

// Returns a curator who has defined the scale S, whose one period P runs from 30 to 20 Ma.
pub fn curator_with_small_scale() -> TestClient {
  curator = enroll("cy", :curator)
  scale = `
    {"name": "S", "boundaries": {"a": {"ma": 30}, "b": {"ma": 20}, "c": {"ma": 10}},
     "periods": {"P": {"start": "a", "end": "b"}}}
    `
  expect curator.post("/scales", scale).status() == 201
  curator
}

// Runs a scene with a researcher, both scales, and the specimens A to D.
pub fn with_researcher(scene: fn(TestClient)) {
  with_server(() => {
    _ = curator_with_scales()
    rae = enroll("rae", :researcher)
    add_specimens(rae, ["A", "B", "C", "D"])
    scene(rae)
  })
}

// Runs a scene with a student, and a catalog of rocks from around the end of the Cretaceous.
pub fn with_student(scene: fn(TestClient)) {
  with_server(() => {
    rae = curator_with_scales()
    add_specimens(rae, ["ammonite", "ash", "basalt", "chalk", "jaw", "pebble"])
    _ = record(rae, "ammonite", named("ICS", "Maastrichtian"))
    _ = record(rae, "ash", measured(65.9, 66.1))
    _ = record(rae, "basalt", :older_than("ammonite"))
    _ = record(rae, "chalk", measured(66, 145))
    _ = record(rae, "jaw", named("NALMA", "Puercan"))
    scene(enroll("sam", :student))
  })
}

// Runs a scene with a curator, two tied scales that have error bars, and the specimen a, which is
// named Cretaceous.
pub fn with_chart(scene: fn(TestClient)) {
  with_server(() => {
    cy = enroll("cy", :curator)
    chart = `
      {"name": "ICS",
       "boundaries": {"J/K": {"ma": 145, "plus_minus": 1}, "K/Pg": {"ma": 66, "plus_minus": 0.5},
                      "Pg/Ng": {"ma": 23}},
       "periods": {"Cretaceous": {"start": "J/K", "end": "K/Pg"},
                   "Paleogene": {"start": "K/Pg", "end": "Pg/Ng"}}}
      `
    tied = `
      {"name": "NALMA",
       "boundaries": {"base": {"same_as": {"scale": "ICS", "boundary": "K/Pg"}}, "top": {"ma": 63}},
       "periods": {"Puercan": {"start": "base", "end": "top"}}}
      `
    for scale in [chart, tied] { expect cy.post("/scales", scale).status() == 201 }
    add_specimens(cy, ["a"])
    _ = record(cy, "a", named("ICS", "Cretaceous"))
    scene(cy)
  })
}

// One field of each item in one of the reply's lists.
pub fn texts_in(reply: Reply, list: Str, field: Str) -> List<Text> {
  List.filled_by(reply.int_at("{list}.size"), i => reply.text_at("{list}.{i}.{field}"))
}

pub fn periods_in(scale: Reply) -> List<Text> { texts_in(scale, "periods", "name") }

pub fn history_size(reader: TestClient, scale: Str) -> Int {
  reader.get("/scales/{scale}/revisions").int_at("revisions.size")
}

pub fn is_refused(reply: Reply, code: Str) -> Bool {
  reply.status() == 409 and reply.text_at("error") == code
}

// The sentences in a refusal's chain.
pub fn chain_of(refusal: Reply) -> List<Text> {
  expect refusal.status() == 409
  texts_in(refusal, "chain", "text")
}

pub fn add_specimens(researcher: TestClient, numbers: [Str]) {
  for number in numbers {
    expect researcher.post("/specimens", json.object().put("number", number).finish()).status()
      == 201
  }
}

pub fn named(scale: Name, period: Name) -> Age { :named(PeriodRef { scale, period }) }

pub fn measured(min_ma: Ma, max_ma: Ma) -> Age { :measured(Span { min_ma, max_ma }) }

pub fn try_to_record(researcher: TestClient, number: Str, age: Age) -> Reply {
  researcher.post("/specimens/{number}/statements", json.object().put("age", age).finish())
}

// Returns the statement's id.
pub fn record(researcher: TestClient, number: Str, age: Age) -> Text {
  reply = try_to_record(researcher, number, age)
  expect reply.status() == 201
  reply.text_at("statement.id")
}

pub fn age_of(reader: TestClient, number: Str) -> Span {
  json.decode<Span>(reader.get("/specimens/{number}").json_at("age"))
}

pub fn range_of(reader: TestClient, scale: Str, boundary: Str) -> Range {
  for it in json.parse(reader.get("/scales/{scale}").body).at("boundaries").items() {
    if it.at("name").text() == boundary { return it.at("range").decode<Range>() }
  }

  panic("the scale has that boundary")
}

pub fn try_to_withdraw(researcher: TestClient, number: Str, id: Str) -> Reply {
  researcher.post("/specimens/{number}/statements/{id}/withdrawal", `{"reason":"mislabeled"}`)
}

// The numbers that a search finds: the certain ones, a bar, and then the possible ones.
pub fn found(reader: TestClient, query: Str) -> Text {
  results = reader.get("/search?{query}")
  ["certain", "possible"].map(kind => texts_in(results, kind, "number").join(" ")).join(" | ")
}

pub fn try_to_move(curator: TestClient, scale: Str, boundary: Str, ma: Ma) -> Reply {
  boundaries = json.object().put(boundary, Tie.ma(ma))
  curator.post("/scales/{scale}/revisions", json.object().object("boundaries", boundaries).finish())
}

// `tie` is the boundary's new definition, in JSON.
pub fn try_to_tie(curator: TestClient, scale: Str, boundary: Str, tie: Str) -> Reply {
  curator.post("/scales/{scale}/revisions", "\{\"boundaries\":\{\"{boundary}\":{tie}}}")
}

pub fn try_to_rename(curator: TestClient, scale: Str, period: Str, to: Str) -> Reply {
  rename = json.object().put("period", period).put("to", to)
  curator.post("/scales/{scale}/revisions", json.object().object("rename", rename).finish())
}
