import json
import ./terms { ErrorBar, Ma, Span }

fn calendar_of(scales: Str) -> Calendar { Calendar(json.decode<Map<Name, Definition>>(scales)) }

// Returns the refusal's code, and then its chain.
fn refusal_of(scales: Str) -> List<Text> {
  definitions = json.decode<Map<Name, Definition>>(scales)
  _ = Calendar(definitions) catch refusal {
    return ["{refusal.error.name}"] + refusal.chain.map(step => step.text)
  }

  []
}

test "a boundary takes its date through any number of ties" {
  calendar = calendar_of(`
    {
      "A": {"boundaries": {"x": {"same_as": {"scale": "B", "boundary": "x"}}}},
      "B": {"boundaries": {"x": {"same_as": {"scale": "C", "boundary": "x"}}, "y": {"ma": 0.0117}}},
      "C": {"boundaries": {"x": {"ma": 66}}}
    }
    `)
  expect calendar.date(BoundaryRef { scale: each("A", "B", "C"), boundary: "x" }) == :exact(66)
  expect calendar.date(BoundaryRef { scale: "B", boundary: "y" }) == :exact(0.0117)
  expect calendar.date(BoundaryRef { scale: "A", boundary: "y" }) is none
}

test "tied boundaries share one estimate, and others with the same error bar don't" {
  calendar = calendar_of(`
    {"A": {"boundaries": {"x": {"same_as": {"scale": "A", "boundary": "y"}},
                          "y": {"ma": 66, "plus_minus": 1}, "z": {"ma": 66, "plus_minus": 1}}}}
    `)
  [x, y, z] = ["x", "y", "z"].map(boundary => BoundaryRef { scale: "A", boundary }) else panic("3")
  shared = Estimate { boundary: y, bar: ErrorBar { ma: 66, plus_minus: 1 } }
  expect calendar.date(each(x, y)) == :estimate(shared)
  expect calendar.date(z) != :estimate(shared)
}

test "a tie to a boundary that doesn't exist is refused" {
  expect refusal_of(`{"A": {"boundaries": {"x": {"same_as": {"scale": "B", "boundary": "y"}}}}}`)
    == ["undefined_name", "boundary x (A) is tied to boundary y (B)"]
}

test "a loop of ties is refused, without the ties that only lead to it" {
  expect refusal_of(`
    {
      "A": {"boundaries": {"x": {"same_as": {"scale": "B", "boundary": "x"}}}},
      "B": {"boundaries": {"x": {"same_as": {"scale": "C", "boundary": "x"}}}},
      "C": {"boundaries": {"x": {"same_as": {"scale": "B", "boundary": "x"}}}}
    }
    `)
    == [
      "circular_definition",
      "boundary x (B) is tied to boundary x (C)",
      "boundary x (C) is tied to boundary x (B)",
    ]
}

// A scale with these periods, and a boundary at each of 0, 10, 20 and 30 Ma.
fn scale_with(periods: [(Str, Int, Int, Str?)]) -> Text {
  var definition = Definition {}
  for age in 0..=30 by 10 {
    definition.boundaries["b{age}"] = :ma(Ma.units(age * 1_000_000))
  }

  for (name, start, end, parent) in periods {
    definition.periods[name] = Period { start: "b{start}", end: "b{end}", parent }
  }

  json.object().put("S", definition).finish()
}

test "periods may nest, touch, leave gaps and fill their parent" {
  calendar = calendar_of(scale_with([
    ("age", 10, 0, "late"),
    ("late", 10, 0, "era"),
    ("early", 30, 20, "era"),
    ("era", 30, 0, none),
  ]))
  expect calendar.dated(PeriodRef { scale: "S", period: "early" }).span()
    == Span { min_ma: 20, max_ma: 30 }
  expect refusal_of(scale_with([("a", 10, 0, none), ("b", 20, 10, none)])) == []
}

test "a period has to start before it ends" {
  expect refusal_of(scale_with([("a", 10, 10, none)]))[0] == "contradiction"
  expect refusal_of(scale_with([("a", 10, 20, none)])) == [
    "contradiction",
    "boundary b10 (S) is at 10 Ma",
    "a (S) runs from b10 to b20",
    "boundary b20 (S) is at 20 Ma",
  ]
}

test "a period's boundaries and parent have to exist" {
  expect refusal_of(scale_with([("a", 15, 0, none)]))
    == ["undefined_name", "a (S) runs from b15 to b0"]
  expect refusal_of(scale_with([("a", 10, 0, "era")]))
    == ["undefined_name", "a (S) runs from b10 to b0, within era"]
}

test "a period has to lie inside its parent" {
  expect refusal_of(scale_with([("era", 20, 10, none), ("a", 30, 10, "era")]))[1]
    == "boundary b30 (S) is at 30 Ma"
  expect refusal_of(scale_with([("era", 20, 10, none), ("a", 20, 0, "era")])) == [
    "contradiction",
    "boundary b0 (S) is at 0 Ma",
    "a (S) runs from b20 to b0, within era",
    "era (S) runs from b20 to b10",
    "boundary b10 (S) is at 10 Ma",
  ]
}

test "a period can't be nested in itself" {
  expect refusal_of(scale_with([("a", 10, 0, "a")]))[0] == "circular_definition"
  expect refusal_of(scale_with([("a", 10, 0, "b"), ("b", 10, 0, "a")])).size == 3
}

test "siblings can't overlap" {
  expect refusal_of(scale_with([("a", 10, 0, none), ("b", 10, 0, none)]))[0] == "contradiction"
  expect refusal_of(scale_with([("early", 30, 10, none), ("late", 20, 0, none)])) == [
    "contradiction",
    "boundary b30 (S) is at 30 Ma",
    "early (S) runs from b30 to b10",
    "boundary b10 (S) is at 10 Ma",
    "boundary b20 (S) is at 20 Ma",
    "late (S) runs from b20 to b0",
    "boundary b0 (S) is at 0 Ma",
  ]
}

// One of three periods, which are named by their positions. The boundaries count in tens of Ma.
type Place = Int where 0 <= it < 3
data Sketch { start: Int, end: Int, parent: Place? }

// Judges the periods pair by pair, as NOTES.md words the rule.
fn is_well_nested(periods: [Sketch; 3]) -> Bool {
  for i, period in periods {
    var ancestor = period.parent
    for _ in 0..3 {
      above = periods[ancestor else break]
      if ancestor == i or period.start > above.start or period.end < above.end { return false }
      ancestor = above.parent
    }

    for other in periods[..i] {
      shares_time = min(period.start, other.start) > max(period.end, other.end)
      if other.parent == period.parent and shares_time { return false }
    }
  }

  true
}

test "every arrangement of three periods is accepted just when it's well nested" {
  set_time_limit(120s)
  parents: [Place?; 4] = [none, 0, 1, 2]
  var sketches = List<Sketch>()
  for start in 1..=3 {
    for end in 0..start {
      for parent in parents { sketches.push(Sketch { start, end, parent }) }
    }
  }

  names: [Str; 3] = ["a", "b", "c"]
  for a in sketches {
    for b in sketches {
      for c in sketches {
        var periods = List<(Str, Int, Int, Str?)>()
        for i, it in [a, b, c] {
          periods.push((names[i], it.start * 10, it.end * 10, it.parent.map(at => names[at])))
        }

        expect refusal_of(scale_with(periods)).is_empty() == is_well_nested([a, b, c])
      }
    }
  }
}

test "periods put their edges in order, even across a gap between siblings" {
  calendar = calendar_of(scale_with([
    ("early", 30, 20, "era"),
    ("late", 10, 0, "era"),
    ("era", 30, 0, none),
  ]))
  said = calendar.precedences().map(it => {
    sign = if it.gap == 1 { "<" } else { "<=" }
    "{it.younger.period.period} {it.younger.edge.name} {sign} {it.older.period.period} {it.older.edge.name}"
  })

  expect said.sorted() == [
    "early end < early start",
    "early start <= era start",
    "era end < era start",
    "era end <= early end",
    "era end <= late end",
    "late end < late start",
    "late start <= early end",
    "late start <= era start",
  ]
}
