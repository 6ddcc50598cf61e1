import json
import server/scenarios { anonymous, TestClient }
import ./department {
  add_specimens, age_of, enroll, measured, record, texts_in, try_to_record, try_to_withdraw,
  with_server,
}
import ./terms { Span }

with scenarios

// Runs a scene with a researcher and a student. d and then b were said to be older than e, and e
// older than f.
fn with_succession(scene: fn(TestClient, TestClient)) {
  with_server(() => {
    rae = enroll("rae", :researcher)
    add_specimens(rae, ["b", "d", "e", "f"])
    _ = record(rae, "b", measured(21, 23))
    for (older, younger) in [("d", "e"), ("b", "e"), ("e", "f")] {
      body = json
        .object()
        .object("age", json.object().put("older_than", younger))
        .put("source", "notebook {older}")
      expect rae.post("/specimens/{older}/statements", body.finish()).status() == 201
    }

    scene(rae, enroll("sam", :student))
  })
}

// The specimens that these mentions were recorded on.
fn mentioners(reader: TestClient, number: Str, query: Str = "") -> List<Text> {
  page = reader.get("/specimens/{number}/mentions?{query}")
  expect page.status() == 200
  texts_in(page, "mentions", "specimen")
}

test "a specimen's mentions are the statements that say that another is older" {
  with_succession((_, sam) => {
    expect age_of(sam, "e") == Span { min_ma: 0, max_ma: 23 }
    expect mentioners(sam, "e") == ["b", "d"]
    expect mentioners(sam, "f") == ["e"] and mentioners(sam, "b").is_empty()
    expect sam.get("/specimens/e/statements").int_at("statements.size") == 1

    for i, (number, place) in [("b", 1), ("d", 0)] {
      own = sam.get("/specimens/{number}/statements").json_at("statements.{place}")
      expect own.contains("notebook {number}")
      expect sam.get("/specimens/e/mentions").json_at("mentions.{i}")
        == "\{\"specimen\":\"{number}\",{own[1..]}"
    }
  })
}

test "mentions come in pages, and another specimen's cursor gives the first" {
  with_succession((rae, sam) => {
    expect mentioners(sam, "e", "limit=1") == ["b"]
    next = sam.get("/specimens/e/mentions?limit=1").text_at("next")
    expect mentioners(sam, "e", "limit=1&from={next}") == ["d"]
    expect not sam.get("/specimens/e/mentions?limit=1&from={next}").contains("next")

    _ = record(rae, "b", :older_than("f"))
    for from in [next[..], "50", "b"] { expect mentioners(sam, "f", "from={from}") == ["b", "e"] }
  })
}

test "a mention leads to its withdrawal, and stays listed, but a refused statement is never one" {
  with_succession((rae, sam) => {
    listed = sam.get("/specimens/e/mentions")
    (number, id) = (listed.text_at("mentions.0.specimen"), listed.text_at("mentions.0.id"))
    expect try_to_withdraw(rae, number, id).status() == 201
    expect age_of(sam, "e") == Span { min_ma: 0, max_ma: 13_800 }
    expect mentioners(sam, "e") == ["b", "d"]
    expect sam.get("/specimens/e/mentions").text_at("mentions.0.withdrawn.by") == "rae"

    expect try_to_record(rae, "f", :older_than("d")).status() == 409
    expect mentioners(sam, "d").is_empty()
  })
}

test "mentions need a member and a specimen that exists, and hide no catalog number" {
  with_succession((rae, sam) => {
    expect sam.get("/specimens/z/mentions").status() == 404
    expect anonymous().get("/specimens/e/mentions").status() == 401
    add_specimens(rae, ["e/mentions"])
    expect sam.get("/specimens/e%2Fmentions").text_at("number") == "e/mentions"
    expect mentioners(sam, "e%2Fmentions").is_empty()
  })
}
