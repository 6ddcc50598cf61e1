import random
import server/scenarios { move_clock, power_loss, start }
import ./department {
  add_specimens, admin, age_of, chain_of, curator_with_scales, curator_with_small_scale, enroll,
  found, history_size, ics, measured, named, periods_in, range_of, record, texts_in, try_to_move,
  try_to_tie, try_to_withdraw, with_chart, with_server,
}

with scenarios

test "a student sees each scale with its dates, oldest first" {
  with_server(() => {
    _ = curator_with_scales()
    student = enroll("sam", :student)
    first = student.get("/scales?limit=1")
    expect first.json_at("scales") == `[{"name":"ICS","curator":"cy"}]`
    expect student.get("/scales?from={first.text_at("next")}").text_at("scales.0.name") == "NALMA"

    expect periods_in(student.get("/scales/ICS"))
      == ["Jurassic", "Cretaceous", "Maastrichtian", "Paleogene"]

    tied = student.get("/scales/NALMA")
    expect tied.json_at("boundaries.1")
      == `{"name":"base Puercan","ma":66.000000,"range":{"min_ma":66.000000,"max_ma":66.000000},"tie":{"same_as":{"scale":"ICS","boundary":"K/Pg"}}}`
    expect tied.json_at("periods.0.age") == `{"min_ma":66.000000,"max_ma":69.000000}`
    expect student.get("/scales/ics").status() == 404
  })
}

test "a parent is listed before a child that fills it, though it was given later" {
  with_server(() => {
    cy = enroll("cy", :curator)
    scale = `
      {"name": "New",
       "boundaries": {"a": {"ma": 30}, "b": {"ma": 20}, "c": {"ma": 10}, "m": {"ma": 25},
                      "a2": {"ma": 30}},
       "periods": {"Late": {"start": "b", "end": "c"},
                   "Zone": {"start": "a", "end": "m", "parent": "Stage"},
                   "Stage": {"start": "a2", "end": "b", "parent": "Series"},
                   "Series": {"start": "a", "end": "b"}}}
      `
    for reply in [cy.post("/scales", scale), cy.get("/scales/New")] {
      expect periods_in(reply) == ["Series", "Stage", "Zone", "Late"]
    }
  })
}

test "a parent still comes first when another period is removed, or when it's added later" {
  with_server(() => {
    cy = curator_with_small_scale()
    scale = `
      {"name": "New", "boundaries": {"a": {"ma": 30}, "b": {"ma": 20}, "c": {"ma": 10}},
       "periods": {"Old": {"start": "b", "end": "c"}}}
      `
    expect cy.post("/scales", scale).status() == 201
    for period in [
      `"Series": {"start": "a", "end": "b"}`,
      `"Stage": {"start": "a", "end": "b", "parent": "Series"}`,
      `"Old": null`,
    ] {
      expect cy.post("/scales/New/revisions", "\{\"periods\":\{{period}}}").status() == 201
    }

    expect periods_in(cy.get("/scales/New")) == ["Series", "Stage"]

    era = `
      {"periods": {"Era": {"start": "a", "end": "b"},
                   "P": {"start": "a", "end": "b", "parent": "Era"}}}
      `
    expect cy.post("/scales/S/revisions", era).status() == 201
    expect periods_in(cy.get("/scales/S")) == ["Era", "P"]
  })
}

test "a scale is listed by ma, whatever the ranges" {
  with_chart(cy => {
    revision = `
      {"boundaries": {"wide": {"ma": 66, "plus_minus": 10}, "narrow": {"ma": 70}},
       "periods": {"inner": {"start": "wide", "end": "top", "parent": "Puercan"},
                   "Lancian": {"start": "narrow", "end": "base"}}}
      `
    listed = cy.post("/scales/NALMA/revisions", revision)
    expect periods_in(listed) == ["Lancian", "Puercan", "inner"]

    // A period lies inside its parent, and that narrows its boundaries.
    expect range_of(cy, "NALMA", "wide") == Range { min_ma: 63, max_ma: 66.5 }

    loose = try_to_tie(cy, "ICS", "loose", `{"ma":100,"plus_minus":90}`)
    expect texts_in(loose, "boundaries", "name") == ["J/K", "loose", "K/Pg", "Pg/Ng"]
    expect range_of(cy, "ICS", "loose") == Range { min_ma: 10, max_ma: 190 }
  })
}

// The model's scales are too small to nest deeply. Here each period is inside the one before, and
// mostly fills it, with boundaries of its own.
test "a line of nested periods is listed from the top down, whatever order it's given in" {
  var rng = random.new(each(0..20))
  var boundaries = Map<Name, Tie>(), given = List<(Name, Period)>(), older = 100, younger = 0
  for i in 0..12 {
    if rng.below(6) == 0 { older -= 1 }
    if rng.below(6) == 0 { younger += 1 }
    boundaries["start {i}"] = :ma(Ma.units(older))
    boundaries["end {i}"] = :ma(Ma.units(younger))
    parent = given.last().map(it => it.0)
    given.push(("{rng.below(100)}-{i}", Period { start: "start {i}", end: "end {i}", parent }))
  }

  top_down = given.map(it => "{it.0}")
  rng.shuffle(edit given)
  scale = json.object()
    .put("name", "S")
    .put("boundaries", boundaries)
    .put("periods", Map.of_pairs(given))
    .finish()
  with_server(() => expect periods_in(admin().post("/scales", scale)) == top_down)
}

test "only a curator defines a scale, and under a new name" {
  with_server(() => {
    expect enroll("rae", :researcher).post("/scales", ics).status() == 403
    expect curator_with_scales().post("/scales", ics).text_at("error") == "taken"
  })
}

test "a scale that contradicts the one it's tied to is refused, and isn't saved" {
  with_server(() => {
    curator = curator_with_scales()
    refusal = curator.post(
      "/scales",
      `
        {
          "name": "Local",
          "boundaries": {
            "base": {"same_as": {"scale": "NALMA", "boundary": "base Puercan"}},
            "top": {"ma": 67}
          },
          "periods": {"Red beds": {"start": "base", "end": "top"}}
        }
        `,
    )
    expect chain_of(refusal) == [
      "boundary K/Pg (ICS) is at 66 Ma",
      "boundary base Puercan (NALMA) is tied to boundary K/Pg (ICS)",
      "boundary base (Local) is tied to boundary base Puercan (NALMA)",
      "Red beds (Local) runs from base to top",
      "boundary top (Local) is at 67 Ma",
    ]
    expect refusal.json_at("chain.0")
      == `{"kind":"boundary","text":"boundary K/Pg (ICS) is at 66 Ma","scale":"ICS","boundary":"K/Pg"}`
    expect curator.get("/scales/Local").status() == 404
  })
}

test "a date is refused if it's out of range or finer than a year, or a name is given twice" {
  with_server(() => {
    curator = enroll("cy", :curator)
    for boundaries in [
      `{"x":{"ma":-1}}`,
      `{"x":{"ma":13800.000001}}`,
      `{"x":{"ma":1.0000001}}`,
      `{"x":{"ma":1},"x":{"ma":2}}`,
      `{"":{"ma":1}}`,
    ] {
      expect curator.post("/scales", "\{\"name\":\"S\",\"boundaries\":{boundaries}}").status()
        == 400
    }
  })
}

test "a revision moves ages and matches in every tied scale, and leaves statements as they were" {
  with_server(() => {
    cy = curator_with_scales()
    add_specimens(cy, ["ash", "jaw"])
    _ = record(cy, "ash", measured(66.01, 66.03))
    _ = record(cy, "jaw", named("NALMA", "Puercan"))
    recorded = ["ash", "jaw"].map(number => cy.get("/specimens/{number}/statements").body)
    expect found(cy, "scale=NALMA&period=Puercan") == "jaw | "

    expect try_to_move(cy, "ICS", "K/Pg", 66.043).status() == 201
    expect age_of(cy, "jaw") == Span { min_ma: 65, max_ma: 66.043 }
    expect found(cy, "scale=NALMA&period=Puercan") == "ash jaw | "
    expect ["ash", "jaw"].map(number => cy.get("/specimens/{number}/statements").body) == recorded
  })
}

test "a revision that contradicts a specimen is refused until a statement is withdrawn" {
  with_server(() => {
    cy = curator_with_scales()
    add_specimens(cy, ["ash", "jaw"])
    _ = record(cy, "jaw", named("NALMA", "Puercan"))
    _ = record(cy, "jaw", :older_than("ash"))
    measurement = record(cy, "ash", measured(65.8, 65.9))

    expect chain_of(try_to_move(cy, "ICS", "K/Pg", 65.5)) == [
      "ash measures 65.8 to 65.9 Ma, says cy",
      "jaw is older than ash, says cy",
      "jaw is Puercan (NALMA), says cy",
      "Puercan (NALMA) runs from base Puercan to top Puercan",
      "boundary base Puercan (NALMA) is tied to boundary K/Pg (ICS)",
      "boundary K/Pg (ICS) is at 65.5 Ma",
    ]
    expect age_of(cy, "jaw") == Span { min_ma: 65.8, max_ma: 66 }

    expect try_to_withdraw(cy, "ash", measurement).status() == 201
    expect try_to_move(cy, "ICS", "K/Pg", 65.5).status() == 201
  })
}

test "a revision can't break another scale, or remove a period that a specimen is named by" {
  with_server(() => {
    cy = curator_with_scales()
    expect try_to_move(cy, "ICS", "K/Pg", 70).text_at("message")
      == "Lancian (NALMA) wouldn't start before it ends"
    tied_back = `{"boundaries":{"K/Pg":{"same_as":{"scale":"NALMA","boundary":"base Puercan"}}}}`
    expect cy.post("/scales/ICS/revisions", tied_back).text_at("error") == "circular_definition"

    add_specimens(cy, ["jaw"])
    label = record(cy, "jaw", named("NALMA", "Puercan"))
    removal = `{"periods":{"Puercan":null},"boundaries":{"top Puercan":null}}`
    expect chain_of(cy.post("/scales/NALMA/revisions", removal))
      == ["jaw is Puercan (NALMA), says cy"]
    expect try_to_withdraw(cy, "jaw", label).status() == 201
    expect cy.post("/scales/NALMA/revisions", removal).int_at("periods.size") == 1
    expect cy.post("/scales/NALMA/revisions", removal).text_at("error") == "undefined_name"
  })
}

test "a boundary can't be removed while another scale is tied to it" {
  with_server(() => {
    cy = curator_with_small_scale()
    tied = `{"name": "T", "boundaries": {"t": {"same_as": {"scale": "S", "boundary": "c"}}}}`
    expect cy.post("/scales", tied).status() == 201

    refusal = try_to_tie(cy, "S", "c", "null")
    expect refusal.text_at("error") == "undefined_name"
    expect refusal.text_at("message") == "boundary c (S) is needed, but wouldn't exist"
    expect chain_of(refusal) == ["boundary t (T) is tied to boundary c (S)"]

    expect try_to_move(cy, "T", "t", 10).status() == 201
    expect try_to_tie(cy, "S", "c", "null").status() == 201
    expect history_size(cy, "S") == 2
  })
}

test "changes that only fit together are made in one revision" {
  with_server(() => {
    cy = curator_with_scales()
    parent = `"Maastrichtian":{"start":"base Maastrichtian","end":"K/Pg","parent":"Paleogene"}`
    edges = `
      "Paleogene":{"start":"base Maastrichtian","end":"base Neogene"},
      "Cretaceous":{"start":"base Cretaceous","end":"base Maastrichtian"}
      `
    for part in [parent, edges] {
      expect cy.post("/scales/ICS/revisions", "\{\"periods\":\{{part}}}").status() == 409
    }

    expect cy.post("/scales/ICS/revisions", "\{\"periods\":\{{parent},{edges}}}").status() == 201
  })
}

test "only its own curator or an admin revises a scale" {
  with_server(() => {
    _ = curator_with_scales()
    expect try_to_move(enroll("cal", :curator), "ICS", "K/Pg", 66.1).status() == 403
    expect try_to_move(admin(), "ICS", "K/Pg", 66.1).text_at("curator") == "cy"
    expect try_to_move(admin(), "Nowhere", "K/Pg", 66.1).status() == 404
  })
}

test "a scale's history has each accepted revision, in order" {
  with_server(() => {
    cy = curator_with_scales()
    revision = `{"note":"Renne 2013","boundaries":{"K/Pg":{"ma":66.043}}}`
    expect cy.post("/scales/ICS/revisions", revision).status() == 201
    expect try_to_move(cy, "ICS", "K/Pg", 200).status() == 409
    expect cy.post("/scales/ICS/revisions", `{"boundary":{}}`).status() == 400
    expect admin().post("/scales/ICS/revisions", `{"periods":{"Jurassic":null}}`).status() == 201

    history = enroll("sam", :student).get("/scales/ICS/revisions")
    expect history.int_at("revisions.size") == 3
    expect history.json_at("revisions.0.changes.boundaries.K/Pg") == `{"ma":66.000000}`
    expect history.text_at("revisions.1.note") == "Renne 2013"
    expect history.json_at("revisions.2.changes.periods") == `{"Jurassic":null}`
    expect history.text_at("revisions.2.by") == "head"
  })
}

test "a history stays in order through a power loss, even if the clock is set back" {
  with_server(() => {
    cy = curator_with_scales()
    for note in 1..=3 {
      expect cy.post("/scales/ICS/revisions", "\{\"note\":\"{note}\"}").status() == 201
      power_loss()
      move_clock(-1h)
      start([])
    }

    history = cy.get("/scales/ICS/revisions")
    expect texts_in(history, "revisions", "note") == ["", "1", "2", "3"]
  })
}
