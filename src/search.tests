import server/scenarios { anonymous, kill, start, TestClient }
import ./department {
  add_specimens, admin, curator_with_scales, curator_with_small_scale, found, measured, named,
  record, try_to_move, try_to_rename, with_server, with_student,
}

with scenarios

test "a search separates the certain from the only possible, by any scale" {
  with_student(sam => {
    expect found(sam, "scale=ICS&period=Cretaceous") == "ammonite chalk | ash basalt pebble"
    expect found(sam, "scale=ICS&period=Paleogene") == "jaw | ash pebble"
    expect found(sam, "scale=ICS&period=Jurassic") == " | basalt pebble"
    expect found(sam, "scale=NALMA&period=Lancian") == " | ammonite ash basalt chalk pebble"
  })
}

test "a search can ask for one kind of match, and comes in pages" {
  with_student(sam => {
    query = "scale=ICS&period=Cretaceous"
    expect found(sam, "{query}&only=certain") == "ammonite chalk | "
    expect found(sam, "{query}&only=possible") == " | ash basalt pebble"
    expect sam.get("/search?{query}&only=maybe").status() == 400
    expect found(sam, "{query}&limit=3") == "ammonite | ash basalt"
    next = sam.get("/search?{query}&limit=3").text_at("next")
    expect found(sam, "{query}&limit=3&from={next}") == "chalk | pebble"
  })
}

test "anything but a cursor gives the first page" {
  with_student(sam => {
    for from in ["", "ash", "6", "ff", "20"] {
      expect found(sam, "scale=ICS&period=Cretaceous&limit=1&from={from}") == "ammonite | "
    }
  })
}

// Runs a scene with the specimens A1 and Z1, which are both certainly of the period P.
fn with_two_matches(scene: fn(TestClient)) {
  with_server(() => {
    cy = curator_with_small_scale()
    add_specimens(cy, ["A1", "Z1"])
    for number in ["A1", "Z1"] { _ = record(cy, number, measured(21, 23)) }
    scene(cy)
  })
}

test "a count, a catalog number or another list's cursor makes a search skip nothing" {
  set_time_limit(120s)
  with_two_matches(cy => {
    others = ["A1", cy.get("/specimens?limit=1").text_at("next")]
    for from in List.filled_by(10_000, n => "{n}") + others {
      expect found(cy, "scale=S&period=P&from={from}") == "A1 Z1 | "
    }
  })
}

test "a search and the other lists never take each other's cursors" {
  with_student(sam => {
    _ = record(admin(), "ash", :older_than("jaw"))
    _ = record(admin(), "chalk", :older_than("jaw"))
    expect try_to_move(admin(), "ICS", "K/Pg", 66.043).status() == 201
    search = "/search?scale=ICS&period=Cretaceous&limit=1"
    lists = [
      "/scales", "/scales/ICS/revisions", "/specimens", "/specimens/ash/statements",
      "/specimens/jaw/mentions",
    ]
    for list in lists.map(path => "{path}?limit=1") {
      for (giver, taker) in [(list[..], search), (search, list[..])] {
        expect sam.get("{taker}&from={sam.get(giver).text_at("next")}").body == sam.get(taker).body
      }
    }
  })
}

test "a search's own cursor leads to its next page, also after a restart or a rename" {
  with_two_matches(cy => {
    query = "scale=S&period=P&limit=1"
    expect found(cy, query) == "A1 | "
    next = cy.get("/search?{query}").text_at("next")
    for _ in 0..2 {
      expect found(cy, "{query}&from={next}") == "Z1 | "
      expect not cy.get("/search?{query}&from={next}").contains("next")
      kill()
      start([])
    }

    expect try_to_rename(cy, "S", "P", "Q").status() == 201
    expect found(cy, "scale=S&period=Q&from={next}") == "Z1 | "
  })
}

test "a change between two pages doesn't make the second skip or repeat a match" {
  with_student(sam => {
    query = "scale=ICS&period=Cretaceous&limit=3"
    next = sam.get("/search?{query}").text_at("next")

    // The first page ended with the basalt, which stops being a match.
    add_specimens(admin(), ["agate", "basalt 2"])
    _ = record(admin(), "basalt", named("ICS", "Jurassic"))
    expect found(sam, "{query}&from={next}") == "chalk | basalt 2 pebble"
  })
}

test "a page of long descriptions ends early, and the next has the rest" {
  set_time_limit(120s)
  with_server(() => {
    cy = curator_with_scales()
    for i in 100..700 {
      body = json.object().put("number", "{i}").put("description", "x".repeat(2_000))
      expect cy.post("/specimens", body.finish()).status() == 201
    }

    path = "/search?scale=ICS&period=Jurassic&limit=1000"
    first = cy.get(path)
    rest = cy.get("{path}&from={first.text_at("next")}")
    expect first.int_at("possible.size") == 525 and rest.int_at("possible.size") == 75
    expect rest.text_at("possible.0.number") == "625"
  })
}

test "a search needs a member, and a period that exists" {
  with_student(sam => {
    expect anonymous().get("/search?scale=ICS&period=Jurassic").status() == 401
    expect sam.get("/search?scale=ICS&period=Lancian").status() == 404
    expect sam.get("/search?scale=ICS").status() == 400
  })
}
