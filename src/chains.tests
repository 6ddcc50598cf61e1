import random { Rng }
import ./facts { Kind, Reason, tick_of }
import ./narrowing
import ./terms { ErrorBar, Ma }

const specimen_count = 7
const boundary_count = 5

// Boundaries come after the specimens, youngest first, and most of their error bars overlap.
fn draw_scale(edit rng: Rng) -> Facts {
  var kinds = List.filled(specimen_count, Kind.specimen), links = List<Link>()
  for i in 0..boundary_count {
    kinds.push(:boundary(ErrorBar { ma: Ma.units(4 + i), plus_minus: Ma.units(1 + rng.below(4)) }))
    for j in 0..i {
      (younger, older) = (specimen_count + j, specimen_count + i)
      if rng.below(5) == 0 {
        links.push(Link { reason: :precedence(0), younger, older, gap: 1 })
      }
    }
  }

  Facts { kinds, floors: [], ceilings: [], links }
}

// Each statement gives just one fact. The specimens are mostly in one succession.
fn draw_statements(edit rng: Rng) -> List<Fact> {
  List.filled_by(16, i => {
    reason = Reason.statement(i)
    (point, ma) = (rng.below(specimen_count), Ma.units(1 + rng.below(10)))
    boundary = specimen_count + rng.below(boundary_count)
    if i < specimen_count - 1 and rng.below(6) > 0 {
      return :link(Link { reason, younger: i, older: i + 1, gap: 1 })
    }

    match rng.below(12) {
      0 => :floor(Bound { reason, point, ma, gap: 0 })
      1 => :ceiling(Bound { reason, point, ma, gap: 1 })
      2 => :link(Link { reason, younger: point, older: rng.below(specimen_count), gap: 1 })
      3..=7 => :link(Link { reason, younger: point, older: boundary, gap: 1 })
      else => :link(Link { reason, younger: boundary, older: point, gap: 0 })
    }
  })
}

fn with_statements(scale: Facts, statements: [Fact]) -> Facts {
  var floors = List<Bound>(), ceilings = List<Bound>(), links = copy scale.links
  for fact in statements {
    match fact {
      :floor(it) => floors.push(it)
      :link(it) => links.push(it)
      :ceiling(it) => ceilings.push(it)
      :next_date => panic("no statement says that")
    }
  }

  Facts { kinds: scale.kinds, floors, ceilings, links }
}

// Pushes every age up for more rounds than there are points, and sees whether the facts then hold.
fn conflicts(facts: Facts) -> Bool {
  var ages: List<Int> = facts.kinds.map(kind => kind.limits().first)
  for it in facts.floors {
    ages[it.point] = max(ages[it.point], tick_of(it.ma) + it.gap)
  }

  for _ in 0..facts.count() {
    for it in facts.links {
      ages[it.older] = max(ages[it.older], ages[it.younger] + it.gap)
    }
  }

  facts.links.any(it => ages[it.older] < ages[it.younger] + it.gap)
    or facts.ceilings.any(it => ages[it.point] > tick_of(it.ma) - it.gap)
    or any i, kind in facts.kinds { ages[i] > kind.limits().last }
}

fn specimens_in(fact: Fact) -> List<Size> {
  points: List<Size> = match fact {
    :floor(it) | :ceiling(it) => [it.point]
    :link(it) => [it.younger, it.older]
    :next_date => []
  }

  points.filter(point => point < specimen_count)
}

fn conflicts_with_some_of(scale: Facts, chosen: [Fact], left: [Fact], count: Int) -> Bool {
  if count == 0 or left.is_empty() { return conflicts(with_statements(scale, chosen)) }
  conflicts_with_some_of(scale, chosen + [left[0]], left[1..], count - 1)
    or conflicts_with_some_of(scale, chosen, left[1..], count)
}

test "a chain conflicts and has no shortcut, even where there are many conflicts at once" {
  set_time_limit(120s)
  var rng = random.new(1), longest = 0
  for _ in 0..3_000 {
    (scale, statements) = (draw_scale(edit rng), draw_statements(edit rng))
    facts = with_statements(scale, statements)
    expect (narrowing.narrow(facts) fails _) == conflicts(facts)
    if not conflicts(facts) { continue }

    reasons = match find_cheapest(facts) {
      :ring(it) => it.links.map(link => link.reason)
      :squeeze(it) => [it.floor.reason, it.ceiling.reason] + it.links.map(link => link.reason)
    }

    chain = reasons.filter_map(it => if it is :statement(i) { some(statements[i]) } else { none })
    expect conflicts(with_statements(scale, chain))

    on_chain = chain.flat_map(it => specimens_in(it))
    usable = statements.filter(it => {
      chain.has(it) or (specimens_in(it) is [only] and on_chain.has(only))
    })

    expect not conflicts_with_some_of(scale, [], usable, chain.size - 1)
    longest = max(longest, chain.size)
  }

  expect longest >= 7
}
