import json
import server/scenarios
import ./department { add_specimens, admin, enroll, measured, record, with_server }

with scenarios

test "a scale or a specimen that's named by the replacement character is reached by its path" {
  with_server(() => {
    cy = enroll("cy", :curator)
    expect cy.post("/scales", `{"name": "\ufffd"}`).status() == 201
    expect admin().get("/scales/%EF%BF%BD").status() == 200
    expect admin().post("/scales/%EF%BF%BD/revisions", `{"note": "misread"}`).status() == 201

    for number in ["\u{fffd}", "\u{fffd}\u{fffd}"] {
      add_specimens(cy, [number])
      expect cy.get("/specimens/{number.percent_encode()}").text_at("number") == number
      _ = record(cy, number.percent_encode(), measured(1, 2))
    }
  })
}
