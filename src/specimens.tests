import server/scenarios
import ./department { add_specimens, admin, with_server }

with scenarios

// The server refuses some paths as ambiguous, so a number mustn't need one of those.
test "every number that's accepted can be looked up" {
  set_time_limit(120s)
  with_server(() => {
    head = admin()
    pieces = ["", "a", ".", "..", "/", "\\", ";", " ", "%2e", "%2F"]
    var numbers = Set<Text>()
    for a in pieces {
      for b in pieces {
        for c in pieces { numbers.add("{a}{b}{c}") }
      }
    }

    for number in numbers {
      if not terms.is_name(number) { continue }
      add_specimens(head, [number])
      expect head.get("/specimens/{number.percent_encode()}").text_at("number") == number
    }
  })
}
