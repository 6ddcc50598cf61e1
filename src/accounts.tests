import json
import server/scenarios { anonymous, as_user }
import ./department { admin, enroll, with_server }

with scenarios

test "a new member is a student until an admin gives them a role" {
  with_server(() => {
    ann = as_user("ann")
      .with_login(anonymous().post("/join", "name=ann&password=ann+password", :form))
    expect ann.get("/me").body == `{"name":"ann","role":"student"}`
    expect ann.post("/specimens", `{"number":"A"}`).status() == 403

    expect admin().put("/members/ann/role", `{"role":"researcher"}`).status() == 200
    expect ann.get("/me").text_at("role") == "researcher"
    expect ann.post("/specimens", `{"number":"A"}`).status() == 201

    expect admin().put("/members/ann/role", `{"role":"student"}`).status() == 200
    expect ann.post("/specimens", `{"number":"B"}`).status() == 403
  })
}

test "only an admin gives out roles, and only to a member" {
  with_server(() => {
    cy = enroll("cy", :curator)
    expect cy.put("/members/cy/role", `{"role":"admin"}`).status() == 403
    expect admin().put("/members/nobody/role", `{"role":"curator"}`).status() == 404
    expect admin().put("/members/cy/role", `{"role":"dean"}`).status() == 400
  })
}

test "anyone who can join can be given a role, whatever their name" {
  with_server(() => {
    for name in ["ann@uni.edu", "bo@lab", "@cy", "Di Lee", "zoë", "o'neil", "a;b", "a%2Fb"] {
      login = json.object().put("name", name).put("password", "a long password")
      member = as_user(name).with_login(anonymous().post("/join", login.finish()))
      promotion = admin().put("/members/{name.percent_encode()}/role", `{"role":"researcher"}`)
      expect promotion.status() == 200
      expect member.get("/me").text_at("role") == "researcher"
    }
  })
}
