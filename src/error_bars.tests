// Boundaries with error bars, from entering them to searching across them.
import server/scenarios { kill, start }
import ./department {
  add_specimens, age_of, chain_of, enroll, found, history_size, measured, named, range_of, record,
  try_to_record, try_to_tie, try_to_withdraw, with_chart, with_server,
}
import ./terms { Range, Span }

with scenarios

test "a tie and the history show an error bar, until a revision leaves it out or makes it 0" {
  with_chart(cy => {
    with_bar = `{"ma":66.000000,"plus_minus":0.500000}`
    expect cy.get("/scales/ICS").json_at("boundaries.1.tie") == with_bar
    expect cy.get("/scales/NALMA").json_at("boundaries.0.ma") == "66.000000"

    revised = try_to_tie(cy, "ICS", "K/Pg", each(`{"ma":66}`, `{"ma":66,"plus_minus":0}`))
    expect revised.json_at("boundaries.1.tie") == `{"ma":66.000000}`
    history = cy.get("/scales/ICS/revisions")
    expect history.json_at("revisions.0.changes.boundaries.K/Pg") == with_bar
    expect history.json_at("revisions.1.changes.boundaries.K/Pg") == `{"ma":66.000000}`
  })
}

test "an error bar is refused if it's negative, too fine, outside time, or not on a date" {
  with_chart(cy => {
    for tie in [
      `{"ma":145,"plus_minus":-1}`,
      `{"ma":145,"plus_minus":0.0000001}`,
      `{"ma":13800,"plus_minus":0.000001}`,
      `{"same_as":{"scale":"NALMA","boundary":"top"},"plus_minus":1}`,
      `{"same_as":{"scale":"NALMA","boundary":"top"},"plus_minus":0}`,
      `{"same_as":{"scale":"NALMA","boundary":"top"},"ma":145}`,
      `{"plus_minus":1}`,
      `{"ma":145,"plus_minus":null}`,
      `{"ma":145,"error":1}`,
      `{"about":{"ma":145,"plus_minus":1}}`,
      `{}`,
    ] {
      expect try_to_tie(cy, "ICS", "J/K", tie).status() == 400
    }

    expect try_to_tie(cy, "ICS", "Pg/Ng", `{"ma":23,"plus_minus":23.000001}`).status() == 400
    expect history_size(cy, "ICS") == 1
    expect try_to_tie(cy, "ICS", "Pg/Ng", `{"ma":23,"plus_minus":23}`).status() == 201
    expect try_to_tie(cy, "ICS", "J/K", `{"ma":13799,"plus_minus":1}`).status() == 201
  })
}

test "a scale's own checks go by ma alone" {
  with_chart(cy => {
    expect chain_of(try_to_tie(cy, "ICS", "J/K", `{"ma":66,"plus_minus":1}`)) == [
      "boundary J/K (ICS) is at 66 ± 1 Ma",
      "Cretaceous (ICS) runs from J/K to K/Pg",
      "boundary K/Pg (ICS) is at 66 ± 0.5 Ma",
    ]
    expect try_to_tie(cy, "ICS", "J/K", `{"ma":66.1,"plus_minus":1}`).status() == 201
  })
}

test "a boundary's range is shared by its ties, and a period's age is its widest extent" {
  with_chart(cy => {
    expect range_of(cy, "ICS", "K/Pg") == Range { min_ma: 65.5, max_ma: 66.5 }
    expect range_of(cy, "NALMA", "base") == Range { min_ma: 65.5, max_ma: 66.5 }
    expect range_of(cy, "ICS", "Pg/Ng") == Range { min_ma: 23, max_ma: 23 }
    expect cy.get("/scales/ICS").json_at("periods.0.age")
      == `{"min_ma":65.500000,"max_ma":146.000000}`
  })
}

test "a match is certain just when it's in the period wherever the boundaries lie" {
  with_chart(cy => {
    add_specimens(cy, ["b", "c", "d"])
    _ = record(cy, "b", measured(66.1, 66.3))
    _ = record(cy, "c", measured(66.5, 67))
    _ = record(cy, "d", measured(65, 65.5))
    expect found(cy, "scale=ICS&period=Cretaceous") == "a c | b"
    expect found(cy, "scale=ICS&period=Paleogene") == "d | b"
    expect found(cy, "scale=NALMA&period=Puercan") == "d | b"
    expect cy.get("/search?scale=ICS&period=Cretaceous").json_at("searched")
      == `{"min_ma":65.500000,"max_ma":146.000000}`
  })
}

test "a specimen narrows a boundary, and through it other specimens, until it's withdrawn" {
  with_chart(cy => {
    expect age_of(cy, "a") == Span { min_ma: 65.5, max_ma: 146 }
    add_specimens(cy, ["b", "e"])
    _ = record(cy, "b", measured(66.1, 66.3))
    label = record(cy, "b", named("ICS", "Paleogene"))
    expect history_size(cy, "ICS") == 1
    expect age_of(cy, "a") == Span { min_ma: 66.1, max_ma: 146 }
    expect range_of(cy, "ICS", "K/Pg") == Range { min_ma: 66.1, max_ma: 66.5 }
    expect cy.get("/scales/ICS").json_at("boundaries.1.ma") == "66.000000"

    _ = record(cy, "e", measured(65.8, 66.1))
    expect found(cy, "scale=NALMA&period=Puercan") == "b e | "
    expect found(cy, "scale=ICS&period=Paleogene") == "b e | "
    refusal = try_to_record(cy, "e", named("ICS", "Cretaceous"))
    expect refusal.text_at("message") == "e would be at least 66.1 Ma old, and younger than 66.1 Ma"
    expect chain_of(refusal) == [
      "b measures 66.1 to 66.3 Ma, says cy",
      "b is Paleogene (ICS), says cy",
      "Paleogene (ICS) runs from K/Pg to Pg/Ng",
      "boundary K/Pg (ICS) is at 66 ± 0.5 Ma",
      "Cretaceous (ICS) runs from J/K to K/Pg",
      "e is Cretaceous (ICS), says cy",
      "e measures 65.8 to 66.1 Ma, says cy",
    ]

    expect try_to_withdraw(cy, "b", label).status() == 201
    expect age_of(cy, "a") == Span { min_ma: 65.5, max_ma: 146 }
    expect found(cy, "scale=ICS&period=Paleogene") == " | b e"
    _ = record(cy, "e", named("ICS", "Cretaceous"))
    expect range_of(cy, "ICS", "K/Pg") == Range { min_ma: 65.5, max_ma: 66.1 }
  })
}

test "specimens on either side of a boundary are in order, though their ranges overlap" {
  with_chart(cy => {
    add_specimens(cy, ["f", "g"])
    _ = record(cy, "f", named("NALMA", "Puercan"))
    expect age_of(cy, "f") == Span { min_ma: 63, max_ma: 66.5 }

    refusal = try_to_record(cy, "f", :older_than("a"))
    expect refusal.text_at("message")
      == "f would be at least as old as boundary K/Pg (ICS), and younger than it"
    expect chain_of(refusal) == [
      "boundary K/Pg (ICS) is at 66 ± 0.5 Ma",
      "Cretaceous (ICS) runs from J/K to K/Pg",
      "a is Cretaceous (ICS), says cy",
      "f is older than a, says cy",
      "f is Puercan (NALMA), says cy",
      "Puercan (NALMA) runs from base to top",
      "boundary base (NALMA) is tied to boundary K/Pg (ICS)",
    ]

    _ = record(cy, "g", :older_than("a"))
    expect age_of(cy, "g") == Span { min_ma: 65.5, max_ma: 13_800 }
    expect found(cy, "scale=ICS&period=Cretaceous") == "a | g"
    expect found(cy, "scale=ICS&period=Paleogene") == "f | "
  })
}

test "an error bar can only be narrowed as far as the statements allow" {
  with_chart(cy => {
    add_specimens(cy, ["b"])
    _ = record(cy, "b", measured(66.1, 66.3))
    _ = record(cy, "b", named("ICS", "Paleogene"))
    recorded = cy.get("/specimens/b/statements").body

    for _ in 0..2 {
      for (tie, words) in [(`{"ma":66}`, "66"), (`{"ma":66,"plus_minus":0.1}`, "66 ± 0.1")] {
        expect chain_of(try_to_tie(cy, "ICS", "K/Pg", tie)) == [
          "b measures 66.1 to 66.3 Ma, says cy",
          "b is Paleogene (ICS), says cy",
          "Paleogene (ICS) runs from K/Pg to Pg/Ng",
          "boundary K/Pg (ICS) is at {words} Ma",
        ]
      }

      expect try_to_tie(cy, "ICS", "K/Pg", `{"ma":66,"plus_minus":0.2}`).status() == 201
      kill()
      start([])
      expect age_of(cy, "b") == Span { min_ma: 66.1, max_ma: 66.2 }
      expect range_of(cy, "ICS", "K/Pg") == Range { min_ma: 66.1, max_ma: 66.2 }
      expect cy.get("/specimens/b/statements").body == recorded
    }
  })
}

test "siblings keep their order across a gap, though their error bars overlap" {
  with_server(() => {
    cy = enroll("cy", :curator)
    scale = `
      {"name": "S",
       "boundaries": {"A": {"ma": 425.6, "plus_minus": 0.9}, "B": {"ma": 423, "plus_minus": 2.3},
                      "C": {"ma": 419.2, "plus_minus": 3.2}, "D": {"ma": 410.8, "plus_minus": 2.8}},
       "periods": {"Ludfordian": {"start": "A", "end": "B"}, "Lochkovian": {"start": "C", "end": "D"}}}
      `
    expect cy.post("/scales", scale).status() == 201
    add_specimens(cy, ["y", "z"])
    _ = record(cy, "y", named("S", "Lochkovian"))
    _ = record(cy, "z", named("S", "Ludfordian"))
    expect age_of(cy, "y") == Span { min_ma: 408, max_ma: 422.4 }
    expect age_of(cy, "z") == Span { min_ma: 420.7, max_ma: 426.5 }

    expect chain_of(try_to_record(cy, "y", :older_than("z"))) == [
      "boundary C (S) is at 419.2 ± 3.2 Ma",
      "Lochkovian (S) runs from C to D",
      "Ludfordian (S) runs from A to B",
      "boundary B (S) is at 423 ± 2.3 Ma",
      "z is Ludfordian (S), says cy",
      "y is older than z, says cy",
      "y is Lochkovian (S), says cy",
    ]

    _ = record(cy, "z", measured(421, 421.5))
    expect range_of(cy, "S", "B") == Range { min_ma: 420.7, max_ma: 421.5 }
    expect range_of(cy, "S", "C") == Range { min_ma: 416, max_ma: 421.5 }
    expect age_of(cy, "y") == Span { min_ma: 408, max_ma: 421.5 }
  })
}
