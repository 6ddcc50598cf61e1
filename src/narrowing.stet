// Narrows the ages of a group of points from everything that's known about them.
part narrowing_proofs

import graph { Components, Graph }
import ./chains { is_direct }
import ./facts { allows, Contradiction, Facts, graph_of, Link, Side, tick_of, Ticks }

// Returns the ages that each point could have, or fails with a Contradiction.
pub fn narrow(facts: Facts) -> List<Ticks> {
  // No age that the facts allow is left out, and they can all be true with every point at its
  // youngest, or at its oldest.
  claim if succeeds { are_extremes(facts, result) }

  // Nor do they rule out any age in between.
  claim if succeeds {
    every i in 0..facts.count() {
      every tick: Int { allows_tick(facts, i, tick) == result[i].has(tick) }
    }
  }

  // Facts are refused only if they can't all be true, and then the chain is made of some of them.
  claim if fails {
    every ages: List<Int> { not allows(facts, ages) }
  }

  claim if fails Contradiction(found) { found.is_drawn_from(facts) }

  // A chain never goes the long way round. With error bars, that's only tested.
  claim if fails Contradiction(found) {
    if found is :squeeze(chain) and not facts.has_boundaries() { is_direct(chain, facts) }
  }

  prove every found: Contradiction {
    every ages: List<Int> {
      if found.is_drawn_from(facts) { not allows(facts, ages) }
    }
  } by {
    chain_conflicts(found, facts, ages)
  }

  rings = graph_of(facts.count(), facts.links).strongly_connected_components()
  if facts.links.any(link => link.gap == 1 and is_in_ring(link, rings)) {
    fail chains.pick(facts, :ring_of_links)
  }

  links = youngest_first(facts, rings)
  var youngest: List<Int> = facts.kinds.map(kind => kind.limits().first)
  var oldest: List<Int> = facts.kinds.map(kind => kind.limits().last)
  apply_floors(facts, edit youngest)
  apply_ceilings(facts, edit oldest)
  raise(facts, links, edit youngest)
  for point in 0..facts.count() {
    if youngest[point] > oldest[point] { fail chains.pick(facts, :no_age_left(youngest)) }
  }

  // The youngest ages now satisfy every fact, so lowering the oldest can't leave a range empty.
  prove allows(facts, youngest)

  lower(facts, links, edit oldest)
  prove allows(facts, oldest)
  ticks = List.filled_by(facts.count(), i => Ticks { first: youngest[i], last: oldest[i] })
  prove every i in 0..facts.count() {
    every tick: Int { allows_tick(facts, i, tick) == ticks[i].has(tick) }
  } by {
    allows_ticks_between(facts, youngest, oldest, i, tick)
  }

  ticks
}

// Says which side of `pivot` each point is on. Ranges can't tell, since they may overlap even if
// the points are in order. But a point that stays at least as old as the pivot when that's at its
// oldest always is, and likewise for younger.
pub fn sides_of(pivot: Size, facts: Facts, ticks: [Ticks]) -> List<Side> {
  proved require pivot < facts.count(), are_extremes(facts, ticks)
  claim result.size == facts.count()
  claim every i, side in result {
    (side == :older) == is_never_younger(facts, i, pivot)
      and (side == :younger) == is_always_younger(facts, i, pivot)
  }

  links =
    youngest_first(facts, graph_of(facts.count(), facts.links).strongly_connected_components())
  (youngest, oldest) =
    (youngest_with(pivot, facts, ticks, links), oldest_with(pivot, facts, ticks, links))
  List.filled_by(facts.count(), i => {
    if youngest[i] >= youngest[pivot] {
      :older
    } else if oldest[i] < oldest[pivot] {
      :younger
    } else {
      :either
    }
  })
}

// Each point's youngest age, if the pivot is at its oldest.
fn youngest_with(pivot: Size, facts: Facts, ticks: [Ticks], links: [Link]) -> List<Int> {
  proved require pivot < facts.count(), are_extremes(facts, ticks)
  proved require every link in links { facts.links.has(link) }
  claim allows(facts, result)
  claim every i in 0..facts.count() {
    if result[i] >= result[pivot] { is_never_younger(facts, i, pivot) }
  }

  var youngest: List<Int> = ticks.map(it => it.first)
  youngest[pivot] = ticks[pivot].last
  raise(facts, links, edit youngest)
  prove every ages: List<Int> {
    if allows(facts, ages) {
      every i in 0..facts.count() { youngest[i] - youngest[pivot] <= ages[i] - ages[pivot] }
    }
  } by {
    move_to_oldest(facts, ticks, pivot, ages)
  }

  youngest
}

// Each point's oldest age, if the pivot is at its youngest.
fn oldest_with(pivot: Size, facts: Facts, ticks: [Ticks], links: [Link]) -> List<Int> {
  proved require pivot < facts.count(), are_extremes(facts, ticks)
  proved require every link in links { facts.links.has(link) }
  claim allows(facts, result)
  claim every i in 0..facts.count() {
    if result[i] < result[pivot] { is_always_younger(facts, i, pivot) }
  }

  var oldest: List<Int> = ticks.map(it => it.last)
  oldest[pivot] = ticks[pivot].first
  lower(facts, links, edit oldest)
  prove every ages: List<Int> {
    if allows(facts, ages) {
      every i in 0..facts.count() { oldest[i] - oldest[pivot] >= ages[i] - ages[pivot] }
    }
  } by {
    move_to_youngest(facts, ticks, pivot, ages)
  }

  oldest
}

pub spec fn is_never_younger(facts: Facts, point: Size, other: Size) -> Bool {
  point < facts.count() and other < facts.count() and every ages: List<Int> {
    if allows(facts, ages) { ages[point] >= ages[other] }
  }
}

pub spec fn is_always_younger(facts: Facts, point: Size, other: Size) -> Bool {
  point < facts.count() and other < facts.count() and every ages: List<Int> {
    if allows(facts, ages) { ages[point] < ages[other] }
  }
}

pub spec fn allows_tick(facts: Facts, point: Size, tick: Int) -> Bool {
  point < facts.count() and any ages: List<Int> { allows(facts, ages) and ages[point] == tick }
}

pub spec fn are_extremes(facts: Facts, ticks: [Ticks]) -> Bool {
  ticks.size == facts.count()
    and (every ages: List<Int> {
      if allows(facts, ages) {
        every i in 0..facts.count() { ticks[i].has(ages[i]) }
      }
    })
    and (any ages: List<Int> {
      allows(facts, ages) and every i in 0..facts.count() { ages[i] == ticks[i].first }
    })
    and any ages: List<Int> {
      allows(facts, ages) and every i in 0..facts.count() { ages[i] == ticks[i].last }
    }
}

fn apply_floors(facts: Facts, edit youngest: [Int]) {
  proved require is_floor(facts, youngest)
  claim is_floor(facts, youngest) and is_at_most(old youngest, youngest)
  claim every it in facts.floors { it.is_below(youngest[it.point]) }

  for it in facts.floors {
    youngest[it.point] = max(youngest[it.point], tick_of(it.ma) + it.gap)
  }
}

fn apply_ceilings(facts: Facts, edit oldest: [Int]) {
  proved require is_ceiling(facts, oldest)
  claim is_ceiling(facts, oldest) and is_at_most(oldest, old oldest)
  claim every it in facts.ceilings { it.is_above(oldest[it.point]) }

  for it in facts.ceilings {
    oldest[it.point] = min(oldest[it.point], tick_of(it.ma) - it.gap)
  }
}

// Carries each point's youngest age to the points that are older than it, and no further than it
// has to. One pass is enough if `links` are from `youngest_first`.
fn raise(facts: Facts, links: [Link], edit youngest: [Int]) {
  proved require youngest.size == facts.count(), every link in links { facts.links.has(link) }
  claim is_at_most(old youngest, youngest) and are_in_order(facts, youngest)
  claim every ages: List<Int> {
    if allows(facts, ages) and is_at_most(old youngest, ages) { is_at_most(youngest, ages) }
  }

  while not links_hold(facts, youngest) {
    for link in links {
      youngest[link.older] = max(youngest[link.older], youngest[link.younger] + link.gap)
    }
  }
}

// Carries each point's oldest age to the points that are younger than it.
fn lower(facts: Facts, links: [Link], edit oldest: [Int]) {
  proved require oldest.size == facts.count(), every link in links { facts.links.has(link) }
  claim is_at_most(oldest, old oldest) and are_in_order(facts, oldest)
  claim every ages: List<Int> {
    if allows(facts, ages) and is_at_most(ages, old oldest) { is_at_most(ages, oldest) }
  }

  while not links_hold(facts, oldest) {
    for link in reverse links {
      oldest[link.younger] = min(oldest[link.younger], oldest[link.older] - link.gap)
    }
  }
}

fn links_hold(facts: Facts, ages: [Int]) -> Bool {
  facts.links.all(link => ages[link.younger] + link.gap <= ages[link.older])
}

fn is_in_ring(link: Link, rings: Components) -> Bool {
  rings.labels[link.younger] == rings.labels[link.older]
}

// Orders the links so that one pass along them, and one back, carries each bound as far as it goes.
// Boundaries that have to coincide form a ring. Its links are listed twice: once to gather its
// bounds at one of them, and once to spread them from there.
fn youngest_first(facts: Facts, rings: Components) -> List<Link> {
  claim every link in result { facts.links.has(link) }

  inner = facts.links.filter(link => is_in_ring(link, rings))
  outer = facts.links.filter(link => not is_in_ring(link, rings))
  roots = inner.map(link => Int(rings.root_of(link.younger)))
  within_rings = graph_of(facts.count(), inner)
  (inward, outward) =
    (places_from(roots, within_rings.reversed()), places_from(roots, within_rings))
  gather = inner.sorted_by(link => -inward[link.younger])
  spread = inner.sorted_by(link => outward[link.younger])
  (gather + spread + outer).sorted_by(link => -Int(rings.labels[link.younger]))
}

// Numbers the nodes that the roots lead to, nearest first.
fn places_from(roots: [Int], edges: Graph) -> List<Int> {
  var places = List.filled(edges.node_count, 0)

  // allow(slow-guard): the search reads each root anyway
  for place, node in edges.reachable(roots) { places[node] = place }
  places
}
