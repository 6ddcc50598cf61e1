import json
import server/scenarios { kill, start }
import ./department {
  admin, age_of, enroll, measured, named, record, try_to_move, try_to_record, try_to_withdraw,
  with_researcher,
}

with scenarios

test "names, measurements and other specimens all narrow an age" {
  with_researcher(rae => {
    expect age_of(rae, "A") == Span { min_ma: 0, max_ma: 13_800 }
    _ = record(rae, "A", named("ICS", "Cretaceous"))
    expect age_of(rae, "A") == Span { min_ma: 66, max_ma: 145 }
    _ = record(rae, "A", measured(60, 80.5))
    expect age_of(rae, "A") == Span { min_ma: 66, max_ma: 80.5 }

    _ = record(rae, "A", :older_than("B"))
    _ = record(rae, "B", :older_than("C"))
    _ = record(rae, "C", measured(70, 90))
    for number in ["A", "B", "C"] {
      expect age_of(rae, number) == Span { min_ma: 70, max_ma: 80.5 }
    }
  })
}

test "a statement needs a researcher, a real range and names that exist" {
  with_researcher(rae => {
    expect try_to_record(enroll("sam", :student), "A", measured(1, 2)).status() == 403
    expect try_to_record(rae, "Z", measured(1, 2)).status() == 404
    expect try_to_record(rae, "A", :older_than("Z")).text_at("error") == "undefined_name"
    expect try_to_record(rae, "A", named("ICS", "Lancian")).text_at("error") == "undefined_name"
    for body in [
      `{"age":{"measured":{"min_ma":2,"max_ma":1}}}`,
      `{"age":{"measured":{"min_ma":2,"max_ma":2}}}`,
      `{"age":{}}`,
    ] {
      expect rae.post("/specimens/A/statements", body).status() == 400
    }
  })
}

test "what a researcher wrote is read back word for word, after a revision and a crash" {
  with_researcher(rae => {
    (description, source) = ("Grey \"paper\" shale\nwith 菊石", "notebook 4, p. 12 \\ plate II")
    age = named("ICS", "Maastrichtian")
    specimen = json.object().put("number", "E").put("description", description)
    expect rae.post("/specimens", specimen.finish()).status() == 201
    statement = json.object().put("age", age).put("source", source)
    expect rae.post("/specimens/E/statements", statement.finish()).status() == 201
    expect try_to_move(admin(), "ICS", "K/Pg", 66.043).status() == 201

    kill()
    start([])
    for (path, at) in [
      ("/specimens/E", ""),
      ("/specimens", "specimens.4."),
      ("/search?scale=ICS&period=Cretaceous", "certain.0."),
    ] {
      shown = rae.get(path)
      expect shown.text_at("{at}description") == description
      expect shown.text_at("{at}added_by") == "rae"
    }

    listed = rae.get("/specimens/E/statements")
    expect listed.json_at("statements.0.age") == json.encode(age)
    expect listed.text_at("statements.0.source") == source
    expect listed.text_at("statements.0.recorded_by") == "rae"
  })
}

test "a withdrawn statement stops counting, and stays on record" {
  with_researcher(rae => {
    _ = record(rae, "B", named("ICS", "Jurassic"))
    link = record(rae, "A", :older_than("B"))
    expect try_to_record(rae, "A", measured(70, 80)).status() == 409

    expect try_to_withdraw(rae, "A", link).status() == 201
    expect try_to_withdraw(rae, "A", link).text_at("error") == "withdrawn"
    _ = record(rae, "A", measured(70, 80))
    expect age_of(rae, "B") == Span { min_ma: 145, max_ma: 201.4 }

    listed = enroll("sam", :student).get("/specimens/A/statements")
    expect listed.int_at("statements.size") == 2  // The refused one isn't kept.
    expect listed.json_at("statements.0.age") == `{"older_than":"B"}`
    expect listed.text_at("statements.0.withdrawn.reason") == "mislabeled"
  })
}

test "only its author or an admin withdraws a statement" {
  with_researcher(rae => {
    id = record(rae, "A", measured(1, 2))
    expect try_to_withdraw(enroll("cal", :curator), "A", id).status() == 403
    expect try_to_withdraw(rae, "B", id).status() == 404
    expect try_to_withdraw(admin(), "A", id).text_at("statement.withdrawn.by") == "head"
  })
}
