import server/scenarios
import ./department { chain_of, curator_with_scales, enroll, ics, with_server }

with scenarios

test "a student sees each scale with its dates, oldest first" {
  with_server(() => {
    _ = curator_with_scales()
    student = enroll("sam", :student)
    first = student.get("/scales?limit=1")
    expect first.json_at("scales") == `[{"name":"ICS","curator":"cy"}]`
    expect student.get("/scales?from={first.text_at("next")}").text_at("scales.0.name") == "NALMA"

    periods = student.get("/scales/ICS")
    expect List.filled_by(4, i => periods.text_at("periods.{i}.name"))
      == ["Jurassic", "Cretaceous", "Maastrichtian", "Paleogene"]

    tied = student.get("/scales/NALMA")
    expect tied.json_at("boundaries.1")
      == `{"name":"base Puercan","ma":66.000000,"tie":{"same_as":{"scale":"ICS","boundary":"K/Pg"}}}`
    expect tied.json_at("periods.0.age") == `{"min_ma":66.000000,"max_ma":69.000000}`
    expect student.get("/scales/ics").status() == 404
  })
}

test "only a curator defines a scale, and under a new name" {
  with_server(() => {
    expect enroll("rae", :researcher).post("/scales", ics).status() == 403
    expect curator_with_scales().post("/scales", ics).text_at("error") == "taken"
  })
}

test "a scale that contradicts the one it's tied to is refused, and isn't saved" {
  with_server(() => {
    curator = curator_with_scales()
    refusal = curator.post(
      "/scales",
      `
        {
          "name": "Local",
          "boundaries": {
            "base": {"same_as": {"scale": "NALMA", "boundary": "base Puercan"}},
            "top": {"ma": 67}
          },
          "periods": {"Red beds": {"start": "base", "end": "top"}}
        }
        `,
    )
    expect chain_of(refusal) == [
      "boundary K/Pg (ICS) is at 66 Ma",
      "boundary base Puercan (NALMA) is tied to boundary K/Pg (ICS)",
      "boundary base (Local) is tied to boundary base Puercan (NALMA)",
      "Red beds (Local) runs from base to top",
      "boundary top (Local) is at 67 Ma",
    ]
    expect refusal.json_at("chain.0")
      == `{"kind":"boundary","text":"boundary K/Pg (ICS) is at 66 Ma","scale":"ICS","boundary":"K/Pg"}`
    expect curator.get("/scales/Local").status() == 404
  })
}

test "a date is refused if it's out of range or finer than a year, or a name is given twice" {
  with_server(() => {
    curator = enroll("cy", :curator)
    for boundaries in [
      `{"x":{"ma":-1}}`,
      `{"x":{"ma":13800.000001}}`,
      `{"x":{"ma":1.0000001}}`,
      `{"x":{"ma":1},"x":{"ma":2}}`,
      `{"":{"ma":1}}`,
    ] {
      expect curator.post("/scales", "\{\"name\":\"S\",\"boundaries\":{boundaries}}").status()
        == 400
    }
  })
}
