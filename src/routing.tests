// Every scale and specimen that's accepted can be reached by its path.
import json
import server/scenarios { TestClient }
import ./department {
  add_specimens, admin, age_of, enroll, history_size, measured, record, try_to_withdraw,
  with_researcher, with_server,
}
import ./terms { Span }

with scenarios

test "a scale or a specimen that's named by the replacement character is reached by its path" {
  with_server(() => {
    cy = enroll("cy", :curator)
    expect cy.post("/scales", `{"name": "\ufffd"}`).status() == 201
    expect admin().get("/scales/%EF%BF%BD").status() == 200
    expect admin().post("/scales/%EF%BF%BD/revisions", `{"note": "misread"}`).status() == 201

    for number in ["\u{fffd}", "\u{fffd}\u{fffd}"] {
      add_specimens(cy, [number])
      expect cy.get("/specimens/{number.percent_encode()}").text_at("number") == number
      _ = record(cy, number.percent_encode(), measured(1, 2))
    }
  })
}

// Makes a scale and a specimen of that name, and calls every route that has one in its path.
fn expect_reachable(head: TestClient, name: Name) {
  segment = name.percent_encode()
  expect head.post("/scales", json.object().put("name", name).finish()).status() == 201
  expect head.get("/scales/{segment}").text_at("name") == name
  expect head.post("/scales/{segment}/revisions", `{"note": "again"}`).text_at("name") == name
  expect history_size(head, segment) == 2

  add_specimens(head, [name])
  expect head.get("/specimens/{segment}").text_at("number") == name
  expect try_to_withdraw(head, segment, record(head, segment, measured(1, 2))).status() == 201
  expect head.get("/specimens/{segment}/statements").int_at("statements.size") == 1
  expect head.get("/specimens/{segment}/mentions").int_at("mentions.size") == 0
}

test "any name that's accepted is reached by every route" (name: Name) {
  with_server(() => expect_reachable(admin(), name))
}

// Unicode keeps its special characters at the ends of its blocks, where drawn names seldom fall.
test "so is each one-letter name in Latin-1, or near the end of a block" {
  set_time_limit(120s)
  var codes = List.filled_by(256, code => code)
  for block in 1..=16 { codes += List.filled_by(8, i => block * 0x1000 - 4 + i) }
  with_server(() => {
    head = admin()
    for code in codes {
      letter = Char.of(u32(code)) else continue
      expect_reachable(head, Name.of("{letter}") else continue)
    }
  })
}

test "so is a name that looks like a route, a query or an escape" {
  names: List<Name> = ["statements", "a/revisions", "a?b#c", "a+b", "a%2Fb", "%FF", "a;b", ":name*"]
  with_server(() => {
    for name in names { expect_reachable(admin(), name) }
  })
}

test "a catalog number may have a slash" {
  with_researcher(rae => {
    add_specimens(rae, ["UCMP 12/3"])
    _ = record(rae, "UCMP%2012%2F3", measured(1, 2))
    expect age_of(rae, "UCMP%2012%2F3") == Span { min_ma: 1, max_ma: 2 }
  })
}

// The server refuses some paths as ambiguous, so a number mustn't need one of those.
test "every number that's accepted can be looked up" {
  set_time_limit(120s)
  with_server(() => {
    head = admin()
    pieces = ["", "a", ".", "..", "/", "\\", ";", " ", "%2e", "%2F"]
    var numbers = Set<Text>()
    for a in pieces {
      for b in pieces {
        for c in pieces { numbers.add("{a}{b}{c}") }
      }
    }

    for number in numbers {
      if not terms.is_name(number) { continue }
      add_specimens(head, [number])
      expect head.get("/specimens/{number.percent_encode()}").text_at("number") == number
    }
  })
}
