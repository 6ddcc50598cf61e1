import tasks
import server/scenarios { kill, Reply, start, TestClient }
import ./department {
  add_specimens, admin, age_of, chain_of, curator_with_small_scale, enroll, found, history_size,
  is_refused, measured, named, periods_in, range_of, record, try_to_move, try_to_record,
  try_to_rename, try_to_withdraw, with_server,
}
import ./terms { Range, Span }

with scenarios

// Runs a scene with the curator ann, her two scales, and the specimens m, e and d.
fn with_cambrian(scene: fn(TestClient)) {
  with_server(() => {
    ann = enroll("ann", :curator)
    ics = `
      {"name": "ICS",
       "boundaries": {"A": {"ma": 509, "plus_minus": 1}, "B": {"ma": 504.5}, "C": {"ma": 500.5},
                      "D": {"ma": 497}},
       "periods": {"Series 3": {"start": "A", "end": "D"},
                   "Stage 5": {"start": "A", "end": "B", "parent": "Series 3"},
                   "Drumian": {"start": "B", "end": "C", "parent": "Series 3"}}}
      `
    local = `
      {"name": "Local", "boundaries": {"base": {"ma": 30}, "top": {"ma": 20}},
       "periods": {"Stage 5": {"start": "base", "end": "top"}}}
      `
    for scale in [ics, local] { expect ann.post("/scales", scale).status() == 201 }
    add_specimens(ann, ["m", "e", "d"])
    _ = record(ann, "m", measured(505, 506))
    _ = record(ann, "e", measured(508.5, 509.5))
    _ = record(ann, "d", named("ICS", "Drumian"))
    scene(ann)
  })
}

fn revise(curator: TestClient, body: Str) -> Reply { curator.post("/scales/ICS/revisions", body) }

fn rename(curator: TestClient, period: Str, to: Str) {
  expect try_to_rename(curator, "ICS", period, to).status() == 201
}

fn found_in(reader: TestClient, period: Str) -> Text {
  found(reader, "scale=ICS&period={period.percent_encode()}")
}

test "a renamed period is listed and searched by its new name, in its own scale only" {
  with_cambrian(ann => {
    reply = try_to_rename(ann, "ICS", "Stage 5", "Wuliuan")
    expect reply.status() == 201 and periods_in(reply) == ["Series 3", "Wuliuan", "Drumian"]
    expect reply.json_at("periods.1")
      == `{"name":"Wuliuan","start":"A","end":"B","parent":"Series 3","age":{"min_ma":504.500000,"max_ma":510.000000}}`
    expect found_in(ann, "Wuliuan") == "m | e"
    expect ann.get("/search?scale=ICS&period=Stage%205").status() == 404
    expect ann.get("/search?scale=Local&period=Stage%205").status() == 200
  })
}

test "a new statement has to use the new name" {
  with_cambrian(ann => {
    rename(ann, "Stage 5", "Wuliuan")
    expect is_refused(try_to_record(ann, "e", named("ICS", "Stage 5")), "undefined_name")
    _ = record(ann, "e", named("ICS", "Wuliuan"))
    expect found_in(ann, "Wuliuan") == "e m | "
    expect range_of(ann, "ICS", "A") == Range { min_ma: 508.5, max_ma: 510 }
  })
}

test "a renamed parent keeps its children, and later revisions have to use its new name" {
  with_cambrian(ann => {
    reply = try_to_rename(ann, "ICS", "Series 3", "Miaolingian")
    expect reply.status() == 201
    for child in 1..=2 {
      expect reply.text_at("periods.{child}.parent") == "Miaolingian"
    }

    expect age_of(ann, "d") == Span { min_ma: 500.5, max_ma: 504.5 }
    expect found_in(ann, "Miaolingian") == "d m | e"

    addition = `{"periods": {"Guzhangian": {"start": "C", "end": "D", "parent": "Series 3"}}}`
    expect is_refused(revise(ann, addition), "undefined_name")
    expect revise(ann, addition.replace("Series 3", "Miaolingian")).status() == 201
  })
}

test "a rename is made along with the rest of its revision or not at all, and outlasts a restart" {
  with_cambrian(ann => {
    both = `{"rename": {"period": "Stage 5", "to": "Wuliuan"}, "boundaries": {"B": {"ma": 520}}}`
    expect is_refused(revise(ann, both), "contradiction")
    expect periods_in(ann.get("/scales/ICS")) == ["Series 3", "Stage 5", "Drumian"]
    expect history_size(ann, "ICS") == 1

    expect revise(ann, both.replace("520", "505.5")).status() == 201
    for _ in 0..2 {
      expect found_in(ann, "Wuliuan") == " | e m" and found_in(ann, "Drumian") == "d | m"
      expect history_size(ann, "ICS") == 2
      expect ann.get("/scales/ICS/revisions").json_at("revisions.1.changes")
        == `{"boundaries":{"B":{"ma":505.500000}},"periods":{},"rename":{"period":"Stage 5","to":"Wuliuan"}}`
      kill()
      start([])
    }
  })
}

test "a rename needs a period of the scale, and a valid name that's free" {
  with_cambrian(ann => {
    for (period, to) in [("Stage 4", "Wuliuan"), ("Stage 4", "Drumian"), ("A", "Z")] {
      expect is_refused(try_to_rename(ann, "ICS", period, to), "undefined_name")
    }

    for to in ["Drumian", "Stage 5"] {
      expect is_refused(try_to_rename(ann, "ICS", "Stage 5", to), "taken")
    }

    for invalid in ["", "x".repeat(101)] {
      expect try_to_rename(ann, "ICS", "Stage 5", invalid).status() == 400
      expect try_to_rename(ann, "ICS", invalid, "Wuliuan").status() == 400
    }

    for partial in [`{"period": "Stage 5"}`, `{"to": "Wuliuan"}`, "null"] {
      expect revise(ann, "\{\"rename\": {partial}}").status() == 400
    }

    new_scale = `{"name": "New", "rename": {"period": "Stage 5", "to": "Wuliuan"}}`
    expect ann.post("/scales", new_scale).status() == 400
    expect history_size(ann, "ICS") == 1
  })
}

test "a period may be renamed again, and back" {
  with_cambrian(ann => {
    scale = ann.get("/scales/ICS").body
    first = ann.get("/scales/ICS/revisions").json_at("revisions.0")
    rename(ann, "Stage 5", "Wulian")
    rename(ann, "Wulian", "Wuliuan")
    rename(ann, "Wuliuan", "Stage 5")
    expect ann.get("/scales/ICS").body == scale and history_size(ann, "ICS") == 4
    expect ann.get("/scales/ICS/revisions").json_at("revisions.0") == first
    expect not first.contains("rename")
  })
}

test "only its own curator or an admin renames a scale's period" {
  with_cambrian(_ => {
    for other in [enroll("rae", :researcher), enroll("cy", :curator)] {
      expect try_to_rename(other, "ICS", "Stage 5", "Wuliuan").status() == 403
    }

    rename(admin(), "Stage 5", "Wuliuan")
  })
}

test "a renamed period keeps its specimens, whose statements stay as they were recorded" {
  with_cambrian(ann => {
    _ = record(ann, "e", named("ICS", "Stage 5"))
    paths = ["/specimens", "/specimens/d/statements", "/specimens/e/statements"]
    var replies = paths.map(path => ann.get(path).body)
    rename(ann, "Stage 5", "Wuliuan")
    rename(ann, "Drumian", "Stage 6")
    replies[1] = replies[1].replace(`"Drumian"}}`, `"Drumian"}},"period_now":"Stage 6"`)
    replies[2] = replies[2].replace(`"Stage 5"}}`, `"Stage 5"}},"period_now":"Wuliuan"`)
    for _ in 0..2 {
      expect paths.map(path => ann.get(path).body) == replies
      expect found_in(ann, "Wuliuan") == "e m | " and found_in(ann, "Stage 6") == "d | "
      expect range_of(ann, "ICS", "A") == Range { min_ma: 508.5, max_ma: 510 }
      kill()
      start([])
    }
  })
}

// The `period_now` of the specimen's first statement, which has to have been recorded as P.
fn period_now(reader: TestClient, number: Str) -> Text? {
  listed = reader.get("/specimens/{number}/statements")
  expect listed.json_at("statements.0.age") == `{"named":{"scale":"S","period":"P"}}`
  if listed.contains("period_now") { listed.text_at("statements.0.period_now") } else { none }
}

test "a standing statement shows its period's present name, if that isn't the recorded one" {
  with_server(() => {
    cy = curator_with_small_scale()
    add_specimens(cy, ["x", "y"])
    _ = record(cy, "x", named("S", "P"))
    reused = `{"rename": {"period": "P", "to": "Q"}, "periods": {"P": {"start": "b", "end": "c"}}}`
    expect cy.post("/scales/S/revisions", reused).status() == 201
    id = record(cy, "y", named("S", "P"))
    expect period_now(cy, "x") == "Q" and period_now(cy, "y") is none

    expect try_to_rename(cy, "S", "Q", "R").status() == 201
    expect period_now(cy, "x") == "R"
    kill()
    start([])
    expect period_now(cy, "x") == "R"

    expect try_to_rename(cy, "S", "P", "T").status() == 201
    expect try_to_rename(cy, "S", "R", "P").status() == 201
    expect period_now(cy, "x") is none and period_now(cy, "y") == "T"

    withdrawal = try_to_withdraw(cy, "y", id)
    expect withdrawal.status() == 201 and not withdrawal.contains("period_now")
    expect period_now(cy, "y") is none
  })
}

test "a chain quotes a statement as it was recorded, and adds its period's new name" {
  with_cambrian(ann => {
    rename(ann, "Drumian", "Stage 6")
    expect chain_of(try_to_record(ann, "d", measured(1, 2))) == [
      "boundary C (ICS) is at 500.5 Ma",
      "Stage 6 (ICS) runs from B to C, within Series 3",
      "d is Drumian (ICS), says ann, and that period is now called Stage 6",
      "d measures 1 to 2 Ma, says ann",
    ]

    rename(ann, "Stage 6", "Drumian")
    expect chain_of(try_to_record(ann, "d", measured(1, 2)))[2] == "d is Drumian (ICS), says ann"
  })
}

test "a statement made under the old name still stops its period from being moved or removed" {
  with_cambrian(ann => {
    id = record(ann, "m", named("ICS", "Stage 5"))

    // A new period with the old name is no substitute.
    replaced = `
      {"rename": {"period": "Stage 5", "to": "Wuliuan"},
       "periods": {"Wuliuan": null, "Stage 5": {"start": "A", "end": "B", "parent": "Series 3"}}}
      `
    refusal = revise(ann, replaced)
    expect is_refused(refusal, "undefined_name")
    expect refusal.text_at("message") == "Wuliuan (ICS) is needed, but wouldn't exist"
    expect chain_of(refusal)
      == ["m is Stage 5 (ICS), says ann, and that period is now called Wuliuan"]
    expect found_in(ann, "Stage 5") == "m | e"

    moved = `{"rename": {"period": "Stage 5", "to": "Wuliuan"}, "boundaries": {"B": {"ma": 507}}}`
    expect is_refused(revise(ann, moved), "contradiction")

    rename(ann, "Stage 5", "Wuliuan")
    removal = `{"periods": {"Wuliuan": null}}`
    expect is_refused(try_to_move(ann, "ICS", "B", 507), "contradiction")
    expect is_refused(revise(ann, removal), "undefined_name")
    expect try_to_withdraw(ann, "m", id).status() == 201
    expect revise(ann, removal).status() == 201
  })
}

test "a period that takes an old name gets none of the specimens that were named by it" {
  with_cambrian(ann => {
    reused = `
      {"rename": {"period": "Drumian", "to": "Stage 6"},
       "periods": {"Drumian": {"start": "C", "end": "D", "parent": "Series 3"}}}
      `
    expect revise(ann, reused).status() == 201
    add_specimens(ann, ["g"])
    _ = record(ann, "g", named("ICS", "Drumian"))
    expect found_in(ann, "Stage 6") == "d | " and found_in(ann, "Drumian") == "g | "

    // The two swap their names, and each keeps its own specimen.
    rename(ann, "Drumian", "spare")
    rename(ann, "Stage 6", "Drumian")
    rename(ann, "spare", "Stage 6")
    expect found_in(ann, "Stage 6") == "g | " and found_in(ann, "Drumian") == "d | "
    expect age_of(ann, "g") == Span { min_ma: 497, max_ma: 500.5 }
  })
}

test "a statement in another scale stays with that scale's period of the same name" {
  with_cambrian(ann => {
    add_specimens(ann, ["l"])
    _ = record(ann, "l", named("Local", "Stage 5"))
    rename(ann, "Stage 5", "Wuliuan")
    expect found(ann, "scale=Local&period=Stage%205") == "l | "
    expect found_in(ann, "Wuliuan") == "m | e"
  })
}

test "a renamed period keeps its place in a listing, beside a child that fills it" {
  with_cambrian(ann => {
    filling = `{"periods": {"Zone": {"start": "B", "end": "C", "parent": "Drumian"}}}`
    expect revise(ann, filling).status() == 201
    expect periods_in(try_to_rename(ann, "ICS", "Drumian", "Stage 6"))
      == ["Series 3", "Stage 5", "Stage 6", "Zone"]
  })
}

test "when two renames race a statement, one is made, and the statement follows it or is refused" {
  with_cambrian(ann => {
    (head, rae) = (admin(), enroll("rae", :researcher))
    replies = simulate(only: [], () => tasks.map_index(3, i => match i {
      0 => try_to_rename(ann, "ICS", "Stage 5", "Wuliuan")
      1 => try_to_rename(head, "ICS", "Stage 5", "Wulian")
      else => try_to_record(rae, "e", named("ICS", "Stage 5"))
    }))

    expect replies[..2].map(it => it.status()).sorted() == [201, 409]
    name = if replies[0].status() == 201 { "Wuliuan" } else { "Wulian" }
    if replies[2].status() == 201 {
      expect found_in(ann, name) == "e m | "
    } else {
      expect is_refused(replies[2], "undefined_name") and found_in(ann, name) == "m | e"
    }
  })
}

// This runs many times, with a crash, a power loss or a disk fault at each write in turn.
test "whatever fails, a period and its specimens go by one name, and a retry renames it once" {
  with_cambrian(ann => {
    keyed = ann.with_header("idempotency-key", "key")
    reply = simulate(() => try_to_rename(keyed, "ICS", "Drumian", "Stage 6"))
    name = periods_in(ann.get("/scales/ICS"))[2]
    if reply.end is :status(201) { expect name == "Stage 6" }
    expect found_in(ann, name) == "d | "

    rename(keyed, "Drumian", "Stage 6")
    expect found_in(ann, "Stage 6") == "d | " and history_size(ann, "ICS") == 2
  })
}
