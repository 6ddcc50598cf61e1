import server/scenarios { anonymous, as_user }
import ./department { admin, enroll, with_server }

with scenarios

test "a new member is a student until an admin gives them a role" {
  with_server(() => {
    ann = as_user("ann")
      .with_login(anonymous().post("/join", "name=ann&password=ann+password", :form))
    expect ann.get("/me").body == `{"name":"ann","role":"student"}`
    expect ann.post("/specimens", `{"number":"A"}`).status() == 403

    expect admin().put("/members/ann/role", `{"role":"researcher"}`).status() == 200
    expect ann.get("/me").text_at("role") == "researcher"
    expect ann.post("/specimens", `{"number":"A"}`).status() == 201

    expect admin().put("/members/ann/role", `{"role":"student"}`).status() == 200
    expect ann.post("/specimens", `{"number":"B"}`).status() == 403
  })
}

test "only an admin gives out roles, and only to a member" {
  with_server(() => {
    cy = enroll("cy", :curator)
    expect cy.put("/members/cy/role", `{"role":"admin"}`).status() == 403
    expect admin().put("/members/nobody/role", `{"role":"curator"}`).status() == 404
    expect admin().put("/members/cy/role", `{"role":"dean"}`).status() == 400
  })
}
