// These tests run the real server on a simulated network, disk and clock.
import server/scenarios { TestClient, anonymous, as_user, kill, start }

fn with_server(scenario: fn()) { scenarios.run(main, scenario) }

fn sign_up(name: Str) -> TestClient {
  as_user(name).with_login(anonymous().post("/join", "name={name}&password={name}+password", :form))
}

test "a specimen's number stays taken after a crash" with scenarios {
  with_server(() => {
    ann = sign_up("ann")
    expect anonymous().post("/specimens", `{"number":"A"}`).status() == 401
    expect ann.post("/specimens", `{"number":" A"}`).status() == 400
    expect ann.post("/specimens", `{"number":"A","description":"shale"}`).status() == 201

    kill()
    start([])
    expect ann.post("/specimens", `{"number":"A"}`).text_at("error") == "taken"
  })
}
