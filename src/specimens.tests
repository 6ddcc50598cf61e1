import server/scenarios { anonymous, kill, start }
import ./department { enroll, with_server, with_student }

with scenarios

test "a specimen's number stays taken after a crash" {
  with_server(() => {
    ann = enroll("ann", :researcher)
    expect anonymous().post("/specimens", `{"number":"A"}`).status() == 401
    expect ann.post("/specimens", `{"number":" A"}`).status() == 400
    expect ann.post("/specimens", `{"number":"A","description":"shale"}`).status() == 201

    kill()
    start([])
    expect ann.post("/specimens", `{"number":"A"}`).text_at("error") == "taken"
  })
}

test "the whole catalog can be listed with its ages" {
  with_student(sam => {
    first = sam.get("/specimens?limit=2")
    expect first.int_at("specimens.size") == 2
    rest = sam.get("/specimens?from={first.text_at("next")}")
    expect rest.int_at("specimens.size") == 4 and rest.text_at("specimens.0.number") == "basalt"
    expect rest.json_at("specimens.0.age") == `{"min_ma":66.000000,"max_ma":13800.000000}`
  })
}
