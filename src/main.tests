// Tests of the server as a whole. Each module of routes has its own tests too.
import json
import tasks
import server/access_test { Customer }
import server/request_search
import server/scenarios { anonymous, as_user, Reply, TestClient }
import ./department {
  add_specimens, admin, age_of, curator_with_scales, curator_with_small_scale, enroll, history_size,
  ics, is_refused, joined, measured, named, record, try_new_password, try_to_move, try_to_record,
  try_to_rename, try_to_tie, try_to_withdraw, with_server,
}
import ./terms { Span }

with scenarios

test "the health check needs no token" {
  with_server(() => expect anonymous().get("/healthz").status() == 200)
}

test "every list and search takes a limit from 1 to 1,000" {
  with_server(() => {
    cy = curator_with_small_scale()
    add_specimens(cy, ["x"])
    for list in [
      "/scales?", "/scales/S/revisions?", "/specimens?", "/specimens/x/statements?",
      "/specimens/x/mentions?", "/search?scale=S&period=P&",
    ] {
      for (limit, status) in [(0, 400), (1, 200), (1_000, 200), (1_001, 400)] {
        expect cy.get("{list}limit={limit}").status() == status
      }
    }
  })
}

test "a description, a source, a note and a reason may each have 2,000 bytes" {
  (text, status) = each(("é".repeat(1_000), 201), ("é".repeat(1_000) + "a", 400))
  with_server(() => {
    cy = curator_with_small_scale()
    add_specimens(cy, ["x"])
    id = record(cy, "x", measured(21, 23))
    for (path, body) in [
      ("/specimens", json.object().put("number", "y").put("description", text).finish()),
      (
        "/specimens/x/statements",
        json.object().put("age", named("S", "P")).put("source", text).finish(),
      ),
      ("/scales/S/revisions", json.object().put("note", text).finish()),
      ("/specimens/x/statements/{id}/withdrawal", json.object().put("reason", text).finish()),
    ] {
      expect cy.post(path, body).status() == status
    }
  })
}

test "when three researchers close a ring at the same time, exactly one is refused" {
  with_server(() => {
    researchers = [enroll("ann", :researcher), enroll("bo", :researcher), enroll("di", :researcher)]
    add_specimens(researchers[0], ["0", "1", "2"])
    statuses = simulate(only: [], () => tasks.map_index(3, i => {
      try_to_record(researchers[i], "{i}", :older_than("{(i + 1) % 3}")).status()
    }))

    expect statuses.sorted() == [201, 201, 409]
  })
}

test "when a revision races a measurement that it contradicts, exactly one is refused" {
  with_server(() => {
    (cy, rae) = (curator_with_scales(), enroll("rae", :researcher))
    add_specimens(rae, ["A"])
    _ = record(rae, "A", named("NALMA", "Lancian"))
    statuses = simulate(only: [], () => tasks.map_index(2, i => {
      if i == 0 {
        try_to_move(cy, "ICS", "K/Pg", 67).status()
      } else {
        try_to_record(rae, "A", measured(66.2, 66.4)).status()
      }
    }))

    expect statuses.sorted() == [201, 409]
  })
}

test "when two names race to pull a boundary opposite ways, exactly one is refused" {
  with_server(() => {
    (cy, rae) = (curator_with_scales(), enroll("rae", :researcher))
    expect try_to_tie(cy, "ICS", "K/Pg", `{"ma":66,"plus_minus":0.5}`).status() == 201
    add_specimens(rae, ["A", "B"])
    _ = record(rae, "A", measured(66.1, 66.3))
    _ = record(rae, "B", measured(65.8, 66.1))
    statuses = simulate(only: [], () => tasks.map_index(2, i => {
      if i == 0 {
        try_to_record(cy, "A", named("NALMA", "Puercan")).status()
      } else {
        try_to_record(rae, "B", named("ICS", "Cretaceous")).status()
      }
    }))

    expect statuses.sorted() == [201, 409]
  })
}

test "a repeated Idempotency-Key gets the first reply, and can't be used for another request" {
  with_server(() => {
    head = admin()
    add_specimens(head, ["x"])
    keyed = head.with_header("idempotency-key", "key")
    first = try_to_record(keyed, "x", measured(21, 23))
    again = try_to_record(keyed, "x", measured(21, 23))
    expect first.status() == 201 and again.status() == 201 and again.body == first.body

    other = try_to_record(keyed, "x", measured(21, 22))
    expect is_refused(other, "key_reused")
    expect head.get("/specimens/x/statements").int_at("statements.size") == 1
  })
}

// The first of these records a statement, and the second revises a scale.
fn write_once(client: TestClient, i: Int) -> Reply {
  keyed = client.with_header("idempotency-key", "key-{i}")
  if i == 0 {
    try_to_record(keyed, "A", named("NALMA", "Lancian"))
  } else {
    try_to_move(keyed, "ICS", "K/Pg", 67)
  }
}

// This runs many times, with a crash, a power loss or a disk fault at each write in turn.
test "whatever fails, an acknowledged change is kept and a retry doesn't save it twice" {
  with_server(() => {
    cy = curator_with_scales()
    add_specimens(cy, ["A"])
    replies = simulate(() => tasks.map_index(2, i => write_once(cy, i)))
    if replies[0].end is :status(201) { expect age_of(cy, "A").max_ma == 69 }
    if replies[1].end is :status(201) { expect cy.get("/scales/ICS").contains("67.000000") }

    for i in 0..2 { expect write_once(cy, i).status() == 201 }
    expect cy.get("/specimens/A/statements").int_at("statements.size") == 1
    expect history_size(cy, "ICS") == 2
    expect age_of(cy, "A") == Span { min_ma: 67, max_ma: 69 }
  })
}

// Enrolls someone in each role, and has them use each kind of entry.
fn set_up_team(name: Str) -> Customer {
  curator = enroll("{name}_curator", :curator)
  researcher = enroll("{name}_researcher", :researcher)

  // The password stays the same, so that this request still works when it's replayed.
  password = "{name}_student password"
  change = try_new_password(joined("{name}_student"), password, password)
  student = as_user("{name}_student").with_login(change)

  expect curator.post("/scales", ics.replace("ICS", name)).status() == 201
  local = `
    {"name": "NAME local", "note": "first draft",
     "boundaries": {"base": {"ma": 69, "plus_minus": 4}, "top": {"same_as": {"scale": "NAME", "boundary": "K/Pg"}}},
     "periods": {"beds": {"start": "base", "end": "top"},
                 "marl": {"start": "base", "end": "top", "parent": "beds"}}}
    `
  expect curator.post("/scales", local.replace("NAME", name)).status() == 201
  revision = `
    {"boundaries": {"K/Pg": {"ma": 66.043, "plus_minus": 0.5}, "top": {"same_as": {"scale": "NAME local", "boundary": "base"}}},
     "periods": {"Jurassic": {"start": "base Jurassic", "end": "base Cretaceous"},
                 "Maastrichtian": {"start": "base Maastrichtian", "end": "top", "parent": "Cretaceous"}}}
    `
  expect curator.post("/scales/{name}/revisions", revision.replace("NAME", name)).status() == 201

  add_specimens(researcher, ["{name}1", "{name}2"])
  _ = record(researcher, "{name}1", named(name, "Cretaceous"))
  _ = record(researcher, "{name}2", :older_than("{name}1"))
  mistake = record(researcher, "{name}2", measured(70, 80))
  expect try_to_withdraw(researcher, "{name}2", mistake).status() == 201
  expect student.get("/search?scale={name}&period=Cretaceous").status() == 200
  _ = record(researcher, "{name}2", named(name, "Jurassic"))
  expect try_to_rename(curator, name, "Jurassic", "Oolitic").status() == 201

  Customer {
    people: [curator, researcher, student],
    staff: [admin()],
    staff_only: ["/members/*"],
    refused: [
      (student, "POST /specimens/*"),
      (student, "POST /scales/*"),
      (researcher, "POST /scales/*"),
    ],
  }
}

// The whole department shares the catalog, so this tests guests and roles.
test "each route refuses those who may not use it" {
  set_time_limit(5m)
  access_test.run(with_server, set_up_team, [:shared("/*")])
}

// This fails if a generated request breaks a rule in state.stet, causes a panic or gets a 500.
test "no sequence of requests breaks a rule" (seed: request_search.Seed) {
  request_search.run(with_server, seed, set_up_team)
}
