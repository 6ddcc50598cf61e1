// Which chain explains a refusal. model_chains.tests also checks every chain that the model meets.
import random { Rng }
import server/scenarios { TestClient }
import ./department {
  add_specimens, admin, age_of, chain_of, curator_with_small_scale, enroll, measured, named,
  range_of, record, try_to_move, try_to_record, try_to_tie, with_chart, with_researcher,
  with_server,
}
import ./facts { Kind, Reason, tick_of }
import ./narrowing
import ./terms { ErrorBar, Ma, Range, Span }

with scenarios

test "a contradiction is refused with the chain from one date to the other" {
  with_researcher(rae => {
    _ = record(rae, "A", named("NALMA", "Puercan"))
    _ = record(rae, "C", named("ICS", "Maastrichtian"))
    _ = record(rae, "D", :older_than("C"))  // This has no part in it.
    link = record(rae, "B", :older_than("C"))

    refusal = try_to_record(rae, "A", :older_than("B"))
    expect refusal.text_at("message") == "A would be at least 66 Ma old, and younger than 66 Ma"
    expect chain_of(refusal) == [
      "boundary K/Pg (ICS) is at 66 Ma",
      "Maastrichtian (ICS) runs from base Maastrichtian to K/Pg, within Cretaceous",
      "C is Maastrichtian (ICS), says rae",
      "B is older than C, says rae",
      "A is older than B, says rae",
      "A is Puercan (NALMA), says rae",
      "Puercan (NALMA) runs from base Puercan to top Puercan",
      "boundary base Puercan (NALMA) is tied to boundary K/Pg (ICS)",
      "boundary K/Pg (ICS) is at 66 Ma",
    ]
    expect refusal.text_at("chain.3.specimen") == "B" and refusal.text_at("chain.3.id") == link
    expect age_of(rae, "B") == Span { min_ma: 66, max_ma: 13_800 }
  })
}

test "a specimen can't be older than itself" {
  with_researcher(rae => {
    expect chain_of(try_to_record(rae, "A", :older_than("A"))) == ["A is older than A, says rae"]
    _ = record(rae, "A", :older_than("B"))
    _ = record(rae, "B", :older_than("C"))
    expect chain_of(try_to_record(rae, "C", :older_than("A"))).sorted() == [
      "A is older than B, says rae",
      "B is older than C, says rae",
      "C is older than A, says rae",
    ]
  })
}

// Runs a scene with a curator whose scale has just the Cretaceous.
fn with_cretaceous(scene: fn(TestClient)) {
  with_server(() => {
    cy = enroll("cy", :curator)
    scale = `
      {"name": "ICS", "boundaries": {"J/K": {"ma": 145}, "K/Pg": {"ma": 66}},
       "periods": {"Cretaceous": {"start": "J/K", "end": "K/Pg"}}}
      `
    expect cy.post("/scales", scale).status() == 201
    scene(cy)
  })
}

// Records s1 to s40, each older than the one before, and names some of them Cretaceous.
fn add_section(cy: TestClient, is_named: fn(Int) -> Bool) {
  for bed in 1..=40 {
    add_specimens(cy, ["s{bed}"])
    if is_named(bed) { _ = record(cy, "s{bed}", named("ICS", "Cretaceous")) }
    if bed > 1 { _ = record(cy, "s{bed}", :older_than("s{bed - 1}")) }
  }
}

test "a refused measurement is explained by the specimen's own name" {
  with_cretaceous(cy => {
    add_section(cy, _ => true)
    refusal = try_to_record(cy, "s40", measured(1, 2))
    expect refusal.text_at("error") == "contradiction"
    expect chain_of(refusal) == [
      "boundary K/Pg (ICS) is at 66 Ma",
      "Cretaceous (ICS) runs from J/K to K/Pg",
      "s40 is Cretaceous (ICS), says cy",
      "s40 measures 1 to 2 Ma, says cy",
    ]
  })
}

test "a refused revision is explained by the specimen's own name" {
  with_cretaceous(cy => {
    add_section(cy, _ => true)
    _ = record(cy, "s40", measured(66.1, 66.3))
    expect chain_of(try_to_move(cy, "ICS", "K/Pg", 66.5)) == [
      "boundary K/Pg (ICS) is at 66.5 Ma",
      "Cretaceous (ICS) runs from J/K to K/Pg",
      "s40 is Cretaceous (ICS), says cy",
      "s40 measures 66.1 to 66.3 Ma, says cy",
    ]
  })
}

test "a chain starts at the nearest name that conflicts" {
  with_cretaceous(cy => {
    add_section(cy, bed => bed == 1 or bed == 38)
    expect chain_of(try_to_record(cy, "s40", measured(1, 2))) == [
      "boundary K/Pg (ICS) is at 66 Ma",
      "Cretaceous (ICS) runs from J/K to K/Pg",
      "s38 is Cretaceous (ICS), says cy",
      "s39 is older than s38, says cy",
      "s40 is older than s39, says cy",
      "s40 measures 1 to 2 Ma, says cy",
    ]
  })
}

test "a chain passes a name only if that doesn't conflict, and the message has the chain's ages" {
  with_cretaceous(cy => {
    add_specimens(cy, ["a", "b", "c"])
    _ = record(cy, "a", measured(100, 101))
    _ = record(cy, "b", named("ICS", "Cretaceous"))
    _ = record(cy, "b", :older_than("a"))
    _ = record(cy, "c", :older_than("b"))

    far = try_to_record(cy, "c", measured(70, 71))
    expect far.text_at("message") == "c would be at least 100 Ma old, and younger than 71 Ma"
    expect chain_of(far) == [
      "a measures 100 to 101 Ma, says cy",
      "b is older than a, says cy",
      "c is older than b, says cy",
      "c measures 70 to 71 Ma, says cy",
    ]

    near = try_to_record(cy, "c", measured(1, 2))
    expect near.text_at("message") == "c would be at least 66 Ma old, and younger than 2 Ma"
    expect chain_of(near) == [
      "boundary K/Pg (ICS) is at 66 Ma",
      "Cretaceous (ICS) runs from J/K to K/Pg",
      "b is Cretaceous (ICS), says cy",
      "c is older than b, says cy",
      "c measures 1 to 2 Ma, says cy",
    ]
  })
}

test "a chain ends at the nearest name that conflicts" {
  with_cretaceous(cy => {
    add_section(cy, bed => bed >= 3)
    expect chain_of(try_to_record(cy, "s1", measured(200, 201))) == [
      "s1 measures 200 to 201 Ma, says cy",
      "s2 is older than s1, says cy",
      "s3 is older than s2, says cy",
      "s3 is Cretaceous (ICS), says cy",
      "Cretaceous (ICS) runs from J/K to K/Pg",
      "boundary J/K (ICS) is at 145 Ma",
    ]
  })
}

test "an error bar on a period's other edge doesn't change the chain" {
  with_server(() => {
    _ = curator_with_small_scale()
    head = admin()
    add_specimens(head, ["x", "y"])
    _ = record(head, "x", named("S", "P"))
    _ = record(head, "y", :older_than("x"))
    for tie in [`{"ma":30}`, `{"ma":30,"plus_minus":1}`] {
      expect try_to_tie(head, "S", "a", tie).status() == 201
      refusal = try_to_record(head, "y", measured(1, 2))
      expect refusal.text_at("message") == "y would be at least 20 Ma old, and younger than 2 Ma"
      expect chain_of(refusal) == [
        "boundary b (S) is at 20 Ma",
        "P (S) runs from a to b",
        "x is P (S), says head",
        "y is older than x, says head",
        "y measures 1 to 2 Ma, says head",
      ]
    }
  })
}

test "a chain that ends at an error bar doesn't go the long way round" {
  with_chart(cy => {
    add_section(cy, _ => true)
    refusal = try_to_record(cy, "s40", measured(1, 2))
    expect refusal.text_at("message") == "s40 would be at least 65.5 Ma old, and younger than 2 Ma"
    expect chain_of(refusal) == [
      "boundary K/Pg (ICS) is at 66 ± 0.5 Ma",
      "Cretaceous (ICS) runs from J/K to K/Pg",
      "s40 is Cretaceous (ICS), says cy",
      "s40 measures 1 to 2 Ma, says cy",
    ]

    _ = record(cy, "s40", measured(65.6, 65.7))
    expect age_of(cy, "s1") == Span { min_ma: 65.5, max_ma: 65.7 }
    expect range_of(cy, "ICS", "K/Pg") == Range { min_ma: 65.5, max_ma: 65.7 }
    expect chain_of(try_to_tie(cy, "ICS", "K/Pg", `{"ma":66,"plus_minus":0.3}`)) == [
      "boundary K/Pg (ICS) is at 66 ± 0.3 Ma",
      "Cretaceous (ICS) runs from J/K to K/Pg",
      "s40 is Cretaceous (ICS), says cy",
      "s40 measures 65.6 to 65.7 Ma, says cy",
    ]
  })
}

// The rest of this file draws facts with error bars at random, since there it isn't proved that a
// chain is short.

const specimen_count = 7
const boundary_count = 5

// Boundaries come after the specimens, youngest first, and most of their error bars overlap.
fn draw_scale(edit rng: Rng) -> Facts {
  var kinds = List.filled(specimen_count, Kind.specimen), links = List<Link>()
  for i in 0..boundary_count {
    kinds.push(:boundary(ErrorBar { ma: Ma.units(4 + i), plus_minus: Ma.units(1 + rng.below(4)) }))
    for j in 0..i {
      (younger, older) = (specimen_count + j, specimen_count + i)
      if rng.below(5) == 0 {
        links.push(Link { reason: :precedence(0), younger, older, gap: 1 })
      }
    }
  }

  Facts { kinds, floors: [], ceilings: [], links }
}

// Each statement gives just one fact. The specimens are mostly in one succession.
fn draw_statements(edit rng: Rng) -> List<Fact> {
  List.filled_by(16, i => {
    reason = Reason.statement(i)
    (point, ma) = (rng.below(specimen_count), Ma.units(1 + rng.below(10)))
    boundary = specimen_count + rng.below(boundary_count)
    if i < specimen_count - 1 and rng.below(6) > 0 {
      return :link(Link { reason, younger: i, older: i + 1, gap: 1 })
    }

    match rng.below(12) {
      0 => :floor(Bound { reason, point, ma, gap: 0 })
      1 => :ceiling(Bound { reason, point, ma, gap: 1 })
      2 => :link(Link { reason, younger: point, older: rng.below(specimen_count), gap: 1 })
      3..=7 => :link(Link { reason, younger: point, older: boundary, gap: 1 })
      else => :link(Link { reason, younger: boundary, older: point, gap: 0 })
    }
  })
}

fn with_statements(scale: Facts, statements: [Fact]) -> Facts {
  var floors = List<Bound>(), ceilings = List<Bound>(), links = copy scale.links
  for fact in statements {
    match fact {
      :floor(it) => floors.push(it)
      :link(it) => links.push(it)
      :ceiling(it) => ceilings.push(it)
      :next_date => panic("no statement says that")
    }
  }

  Facts { kinds: scale.kinds, floors, ceilings, links }
}

// Pushes every age up for more rounds than there are points, and sees whether the facts then hold.
fn conflicts(facts: Facts) -> Bool {
  var ages: List<Int> = facts.kinds.map(kind => kind.limits().first)
  for it in facts.floors {
    ages[it.point] = max(ages[it.point], tick_of(it.ma) + it.gap)
  }

  for _ in 0..facts.count() {
    for it in facts.links {
      ages[it.older] = max(ages[it.older], ages[it.younger] + it.gap)
    }
  }

  facts.links.any(it => ages[it.older] < ages[it.younger] + it.gap)
    or facts.ceilings.any(it => ages[it.point] > tick_of(it.ma) - it.gap)
    or any i, kind in facts.kinds { ages[i] > kind.limits().last }
}

fn specimens_in(fact: Fact) -> List<Size> {
  points: List<Size> = match fact {
    :floor(it) | :ceiling(it) => [it.point]
    :link(it) => [it.younger, it.older]
    :next_date => []
  }

  points.filter(point => point < specimen_count)
}

fn conflicts_with_some_of(scale: Facts, chosen: [Fact], left: [Fact], count: Int) -> Bool {
  if count == 0 or left.is_empty() { return conflicts(with_statements(scale, chosen)) }
  conflicts_with_some_of(scale, chosen + [left[0]], left[1..], count - 1)
    or conflicts_with_some_of(scale, chosen, left[1..], count)
}

test "a chain conflicts and has no shortcut, even where there are many conflicts at once" {
  set_time_limit(120s)
  var rng = random.new(1), longest = 0
  for _ in 0..3_000 {
    (scale, statements) = (draw_scale(edit rng), draw_statements(edit rng))
    facts = with_statements(scale, statements)
    expect (narrowing.narrow(facts) fails _) == conflicts(facts)
    if not conflicts(facts) { continue }

    reasons = match find_cheapest(facts) {
      :ring(it) => it.links.map(link => link.reason)
      :squeeze(it) => [it.floor.reason, it.ceiling.reason] + it.links.map(link => link.reason)
    }

    chain = reasons.filter_map(it => if it is :statement(i) { some(statements[i]) } else { none })
    expect conflicts(with_statements(scale, chain))

    on_chain = chain.flat_map(it => specimens_in(it))
    usable = statements.filter(it => {
      chain.has(it) or (specimens_in(it) is [only] and on_chain.has(only))
    })

    expect not conflicts_with_some_of(scale, [], usable, chain.size - 1)
    longest = max(longest, chain.size)
  }

  expect longest >= 7
}
