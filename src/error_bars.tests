// Boundaries with error bars, from entering them to searching across them.
import server/scenarios { TestClient }
import ./department { add_specimens, chain_of, enroll, named, record, try_to_tie, with_server }

with scenarios

// Runs a scene with a curator, two tied scales, and the specimen a, which is named Cretaceous.
fn with_chart(scene: fn(TestClient)) {
  with_server(() => {
    cy = enroll("cy", :curator)
    ics = `
      {"name": "ICS",
       "boundaries": {"J/K": {"ma": 145, "plus_minus": 1}, "K/Pg": {"ma": 66, "plus_minus": 0.5},
                      "Pg/Ng": {"ma": 23}},
       "periods": {"Cretaceous": {"start": "J/K", "end": "K/Pg"},
                   "Paleogene": {"start": "K/Pg", "end": "Pg/Ng"}}}
      `
    nalma = `
      {"name": "NALMA",
       "boundaries": {"base": {"same_as": {"scale": "ICS", "boundary": "K/Pg"}}, "top": {"ma": 63}},
       "periods": {"Puercan": {"start": "base", "end": "top"}}}
      `
    for scale in [ics, nalma] { expect cy.post("/scales", scale).status() == 201 }
    add_specimens(cy, ["a"])
    _ = record(cy, "a", named("ICS", "Cretaceous"))
    scene(cy)
  })
}

test "a tie and the history show an error bar, until a revision leaves it out or makes it 0" {
  with_chart(cy => {
    with_bar = `{"ma":66.000000,"plus_minus":0.500000}`
    expect cy.get("/scales/ICS").json_at("boundaries.1.tie") == with_bar
    expect cy.get("/scales/NALMA").json_at("boundaries.0.ma") == "66.000000"

    revised = try_to_tie(cy, "ICS", "K/Pg", each(`{"ma":66}`, `{"ma":66,"plus_minus":0}`))
    expect revised.json_at("boundaries.1.tie") == `{"ma":66.000000}`
    history = cy.get("/scales/ICS/revisions")
    expect history.json_at("revisions.0.changes.boundaries.K/Pg") == with_bar
    expect history.json_at("revisions.1.changes.boundaries.K/Pg") == `{"ma":66.000000}`
  })
}

test "an error bar is refused if it's negative, too fine, outside time, or not on a date" {
  with_chart(cy => {
    for tie in [
      `{"ma":145,"plus_minus":-1}`,
      `{"ma":145,"plus_minus":0.0000001}`,
      `{"ma":13800,"plus_minus":0.000001}`,
      `{"same_as":{"scale":"NALMA","boundary":"top"},"plus_minus":1}`,
      `{"same_as":{"scale":"NALMA","boundary":"top"},"plus_minus":0}`,
      `{"same_as":{"scale":"NALMA","boundary":"top"},"ma":145}`,
      `{"plus_minus":1}`,
      `{"ma":145,"plus_minus":null}`,
      `{"ma":145,"error":1}`,
      `{"about":{"ma":145,"plus_minus":1}}`,
      `{}`,
    ] {
      expect try_to_tie(cy, "ICS", "J/K", tie).status() == 400
    }

    expect try_to_tie(cy, "ICS", "Pg/Ng", `{"ma":23,"plus_minus":23.000001}`).status() == 400
    expect cy.get("/scales/ICS/revisions").int_at("revisions.size") == 1
    expect try_to_tie(cy, "ICS", "Pg/Ng", `{"ma":23,"plus_minus":23}`).status() == 201
    expect try_to_tie(cy, "ICS", "J/K", `{"ma":13799,"plus_minus":1}`).status() == 201
  })
}

test "a scale's own checks go by ma alone" {
  with_chart(cy => {
    expect chain_of(try_to_tie(cy, "ICS", "J/K", `{"ma":66,"plus_minus":1}`)) == [
      "boundary J/K (ICS) is at 66 ± 1 Ma",
      "Cretaceous (ICS) runs from J/K to K/Pg",
      "boundary K/Pg (ICS) is at 66 ± 0.5 Ma",
    ]
    expect try_to_tie(cy, "ICS", "J/K", `{"ma":66.1,"plus_minus":1}`).status() == 201
  })
}
