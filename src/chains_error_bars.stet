// Picks a chain when boundaries with error bars may be part of it.
//
// Each fact is an arrow from something younger to something older. The floors' and ceilings' dates
// are joined by arrows too, in order. Nothing is level with a specimen and older than it, so the
// facts conflict just when some cycle of arrows passes a specimen.
part of chains

type Fact = floor(Bound) | link(Link) | ceiling(Bound) | next_date

// The facts' points keep their numbers, and the dates come after them.
data Arrow { from: Size, to: Size, fact: Fact }

Arrow is Directed {
  fn ends(self) -> (Int, Int) { (@from, @to) }
}

// The chain never goes the long way round, though it needn't be the shortest of all.
fn find_cheapest(facts: Facts) -> Contradiction {
  claim result.is_drawn_from(facts)

  (count, arrows) = arrows_for(facts)
  is_specimen = List.filled_by(count, node => facts.kinds.get(node) == :specimen)
  first = cheapest_cycle(count, arrows, specimen_on_cycle(is_specimen, arrows))

  // Any shortcut would use the chain's own "older than"s, and other facts about its specimens.
  specimens = first.map(it => it.from).filter(node => is_specimen[node])
  usable = arrows.filter(it => not joins_specimens(it, is_specimen))
    + first.filter(it => joins_specimens(it, is_specimen))

  // In the shortest stretch of them that still conflicts, every cycle passes the first specimen. So
  // no cycle there is cheaper than the cheapest through that one.
  stretch = specimens[start_of_last_conflict(specimens, is_specimen, usable)..]
  var is_left_out = copy is_specimen
  for specimen in stretch { is_left_out[specimen] = false }
  left = usable.filter(it => not is_left_out[it.from])
  contradiction_in(cheapest_cycle(count, left, stretch[0]), proof_only(facts))
}

fn joins_specimens(arrow: Arrow, is_specimen: [Bool]) -> Bool {
  is_specimen[arrow.from] and is_specimen[arrow.to]
}

spec fn are_drawn_from(arrows: [Arrow], facts: Facts) -> Bool {
  every arrow in arrows {
    match arrow.fact {
      :floor(it) => facts.has_floor(it)
      :link(it) => facts.links.has(it)
      :ceiling(it) => facts.has_ceiling(it)
      :next_date => true
    }
  }
}

// Also returns the number of nodes.
fn arrows_for(facts: Facts) -> (Size, List<Arrow>) {
  claim are_drawn_from(result.1, facts)

  var floors = copy facts.floors, ceilings = copy facts.ceilings
  for point, kind in facts.kinds {
    invariant every it in floors { facts.has_floor(it) }
    invariant every it in ceilings { facts.has_ceiling(it) }

    :boundary(bar) = kind else continue
    floors.push(Bound { reason: :error_bar, point, ma: bar.youngest(), gap: 0 })
    ceilings.push(Bound { reason: :error_bar, point, ma: bar.oldest(), gap: 0 })
  }

  var nodes = Map<Int, Size>()
  for date in (floors + ceilings).map(it => it.ma.units).sorted() {
    if not nodes.has(date) { nodes[date] = facts.count() + nodes.size }
  }

  count = facts.count() + nodes.size
  var arrows = facts.links.map(it => Arrow { from: it.younger, to: it.older, fact: :link(it) })
  arrows += floors.map(it => Arrow { from: nodes[it.ma.units], to: it.point, fact: :floor(it) })
  arrows += ceilings.map(it => Arrow { from: it.point, to: nodes[it.ma.units], fact: :ceiling(it) })
  for to in facts.count() + 1..count { arrows.push(Arrow { from: to - 1, to, fact: :next_date }) }

  (count, arrows)
}

fn specimen_on_cycle(is_specimen: [Bool], arrows: [Arrow]) -> Size {
  whole = graph_of(is_specimen.size, arrows)
  components = whole.strongly_connected_components()
  for node in 0..is_specimen.size {
    if is_specimen[node] and whole.is_on_cycle(components, node) { return node }
  }

  panic("boundaries alone don't conflict")
}

// Each of the specimens leads to the next. Returns the position of the last one that it or a later
// one leads back to, without passing another specimen.
fn start_of_last_conflict(specimens: [Size], is_specimen: [Bool], arrows: [Arrow]) -> Size {
  whole = graph_of(is_specimen.size, arrows)
  var is_reached = List.filled(is_specimen.size, false)
  for at, specimen in reverse specimens {
    next = whole.successors(specimen).map(node => Int(node))

    // allow(slow-guard): the search reads each of those anyway
    _ = whole.mark_reached(edit is_reached, next, (from, _) => not is_specimen[from])
    if is_reached[specimen] { return at }
  }

  panic("the specimens are on a cycle")
}

// A statement outweighs all the precedences together, and two error bars say it more simply than a
// precedence.
fn Fact.cost(self) -> u32 {
  reason = match self {
    :floor(it) | :ceiling(it) => it.reason
    :link(it) => it.reason
    :next_date => return 0
  }

  match reason {
    :statement(_) => 1 << 30
    :precedence(_) => 3
    :error_bar => 1
  }
}

// Returns the arrows from `start` round to itself.
fn cheapest_cycle(count: Size, arrows: [Arrow], start: Size) -> List<Arrow> {
  claim every it in result { arrows.has(it) }

  // An extra node stands for being back at the start.
  edges: List<(Int, Int)> = arrows.map(it => (it.from, if it.to == start { count } else { it.to }))
  network = Network.from_edges(count + 1, edges) else panic("the group fits a graph")
  path = network.shortest_path(start, count, arrows.map(it => it.fact.cost()))
    else panic("it's on a cycle")
  path.edges.map(edge => arrows[edge])
}

// The cycle passes the dates at most once, or part of it would be a cheaper one.
fn contradiction_in(cycle: [Arrow], facts: ProofOnly<Facts>) -> Contradiction {
  proved require are_drawn_from(cycle, facts)
  claim result.is_drawn_from(facts)

  start = cycle.find_where(it => it.fact is :floor(_)) else 0
  var floor: Bound? = none, links = List<Link>()
  for arrow in cycle[start..] + cycle[..start] {
    invariant every it in links { facts.links.has(it) }
    invariant if floor is some(it) { facts.has_floor(it) }

    match arrow.fact {
      :floor(it) => floor = it
      :link(it) => links.push(it)
      :ceiling(ceiling) => {
        return :squeeze(Squeeze { floor: floor else panic("a floor comes first"), links, ceiling })
      }
      :next_date => panic("a ceiling leads to the dates")
    }
  }

  :ring(Ring { links })
}
