fn calendar_of(scales: Str) -> Calendar { Calendar(json.decode<Map<Name, Definition>>(scales)) }

// Returns the refusal's code, and then its chain.
fn refusal_of(scales: Str) -> List<Text> {
  definitions = json.decode<Map<Name, Definition>>(scales)
  _ = Calendar(definitions) catch refusal {
    return ["{refusal.error.name}"] + refusal.chain.map(step => step.text)
  }

  []
}

test "a boundary takes its date through any number of ties" {
  calendar = calendar_of(`
    {
      "A": {"boundaries": {"x": {"same_as": {"scale": "B", "boundary": "x"}}}},
      "B": {"boundaries": {"x": {"same_as": {"scale": "C", "boundary": "x"}}, "y": {"ma": 0.0117}}},
      "C": {"boundaries": {"x": {"ma": 66}}}
    }
    `)
  expect calendar.date(BoundaryRef { scale: each("A", "B", "C"), boundary: "x" }) == 66
  expect calendar.date(BoundaryRef { scale: "B", boundary: "y" }) == 0.0117
  expect calendar.date(BoundaryRef { scale: "A", boundary: "y" }) is none
}

test "a tie to a boundary that doesn't exist is refused" {
  expect refusal_of(`{"A": {"boundaries": {"x": {"same_as": {"scale": "B", "boundary": "y"}}}}}`)
    == ["undefined_name", "boundary x (A) is tied to boundary y (B)"]
}

test "a loop of ties is refused, without the ties that only lead to it" {
  expect refusal_of(`
    {
      "A": {"boundaries": {"x": {"same_as": {"scale": "B", "boundary": "x"}}}},
      "B": {"boundaries": {"x": {"same_as": {"scale": "C", "boundary": "x"}}}},
      "C": {"boundaries": {"x": {"same_as": {"scale": "B", "boundary": "x"}}}}
    }
    `)
    == [
      "circular_definition",
      "boundary x (B) is tied to boundary x (C)",
      "boundary x (C) is tied to boundary x (B)",
    ]
}
