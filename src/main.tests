// Tests of the server as a whole. Each module of routes has its own tests too.
import server/scenarios { anonymous, kill, start }
import ./department { enroll, with_server }

with scenarios

test "a specimen's number stays taken after a crash" {
  with_server(() => {
    ann = enroll("ann", :researcher)
    expect anonymous().post("/specimens", `{"number":"A"}`).status() == 401
    expect ann.post("/specimens", `{"number":" A"}`).status() == 400
    expect ann.post("/specimens", `{"number":"A","description":"shale"}`).status() == 201

    kill()
    start([])
    expect ann.post("/specimens", `{"number":"A"}`).text_at("error") == "taken"
  })
}
