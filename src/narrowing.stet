// Narrows the ages of a group of specimens from everything that's known about them. It knows
// nothing of names or storage: specimens and statements are numbered from 0.
part narrowing_proofs

import graph
import ./terms { Ma, Span }

// Ages here are in ticks, and "older" means by at least one. A tick is far shorter than the year
// that dates are given to, so any real number of specimens can be in order within one year.
const ticks_per_year = 100_000_000

pub fn first_tick(span: Span) -> Int { span.min_ma.units * ticks_per_year }
pub fn last_tick(span: Span) -> Int { span.max_ma.units * ticks_per_year - 1 }

pub const all_time = Span { min_ma: 0, max_ma: 13_800 }

// A specimen's age is within this span.
pub data Bound { statement: Size, specimen: Size, span: Span }

// One specimen is older than another.
pub data Link { statement: Size, older: Size, younger: Size }

pub data Facts { count: Size, bounds: List<Bound>, links: List<Link> }
  where bounds.all(bound => bound.specimen < count),
    links.all(link => link.older < count and link.younger < count)

// Links are listed from the youngest specimen to the oldest.
pub type Contradiction = ring(Ring) | squeeze(Squeeze)

// A specimen would be older than itself.
pub data Ring { links: List<Link> }
  where links.size > 0 and leads(links[0].younger, links, links[0].younger)

// The ceiling's specimen is the floor's, or is older. Yet its whole span is younger.
pub data Squeeze { floor: Bound, links: List<Link>, ceiling: Bound }
  where leads(floor.specimen, links, ceiling.specimen), ceiling.span.max_ma <= floor.span.min_ma

// Whether the links lead from one specimen to the other, each starting where the last one ended.
fn leads(from: Size, links: [Link], to: Size) -> Bool {
  if links.is_empty() { return from == to }
  links[0].younger == from
    and links[links.size - 1].older == to
    and every i in 1..links.size { links[i].younger == links[i - 1].older }
}

// Returns the ages that each specimen could have, or fails with a Contradiction.
pub fn narrow(facts: Facts) -> List<Span> {
  // No age that the facts allow is left out.
  claim if succeeds {
    result.size == facts.count and every ages: List<Int> {
      if allows(facts, ages) {
        every i in 0..facts.count { has_tick(result[i], ages[i]) }
      }
    }
  }

  // The facts can all be true, with every specimen in its span's youngest year, or in its oldest.
  claim if succeeds {
    any ages: List<Int> {
      allows(facts, ages)
        and every i in 0..facts.count { ages[i] / ticks_per_year == result[i].min_ma.units }
    }
  }

  claim if succeeds {
    any ages: List<Int> {
      allows(facts, ages)
        and every i in 0..facts.count { ages[i] / ticks_per_year == result[i].max_ma.units - 1 }
    }
  }

  // Nor do they rule out any year in between.
  claim if succeeds {
    every i in 0..facts.count {
      every year in result[i].min_ma.units..result[i].max_ma.units { allows_year(facts, i, year) }
    }
  }

  // Facts are refused only if they can't all be true, and then the chain is made of some of them.
  claim if fails {
    every ages: List<Int> { not allows(facts, ages) }
  }

  claim if fails Contradiction(found) { found.is_drawn_from(facts) }

  // A chain never goes the long way round.
  claim if fails Contradiction(found) {
    if found is :squeeze(chain) { chain.is_direct(facts) }
  }

  prove every found: Contradiction {
    every ages: List<Int> {
      if found.is_drawn_from(facts) { not allows(facts, ages) }
    }
  } by {
    chain_conflicts(found, facts, ages)
  }

  links = youngest_first(facts)
  var youngest = List.filled(facts.count, first_tick(all_time))
  var oldest = List.filled(facts.count, last_tick(all_time))
  apply_bounds(facts, edit youngest, edit oldest)
  raise(facts, links, edit youngest)
  for specimen in 0..facts.count {
    if youngest[specimen] > oldest[specimen] {
      fail Contradiction.squeeze(find_squeeze(facts, youngest))
    }
  }

  // The youngest ages now satisfy every fact, so lowering the oldest can't leave a range empty.
  prove allows(facts, youngest)

  lower(facts, links, edit oldest)
  prove allows(facts, oldest)
  prove every i in 0..facts.count {
    every year in year_of(youngest[i])..year_of(oldest[i]) + 1 { allows_year(facts, i, year) }
  } by {
    allows_years_between(facts, youngest, oldest, i, year)
  }

  List.filled_by(facts.count, i => whole_years(youngest[i], oldest[i]))
}

// Whether all the facts are true if the specimens have these ages.
pub spec fn allows(facts: Facts, ages: [Int]) -> Bool {
  ages.size == facts.count
    and (every i in 0..ages.size { has_tick(all_time, ages[i]) })
    and (every bound in facts.bounds { has_tick(bound.span, ages[bound.specimen]) })
    and (every link in facts.links { ages[link.older] > ages[link.younger] })
}

pub spec fn has_tick(span: Span, age: Int) -> Bool {
  span.min_ma.units * ticks_per_year <= age < span.max_ma.units * ticks_per_year
}

pub spec fn year_of(age: Int) -> Int { age / ticks_per_year }

pub spec fn allows_year(facts: Facts, specimen: Size, year: Int) -> Bool {
  specimen < facts.count
    and any ages: List<Int> { allows(facts, ages) and year_of(ages[specimen]) == year }
}

pub spec fn Contradiction.is_drawn_from(self, facts: Facts) -> Bool {
  match self {
    :ring(it) => every link in it.links { facts.links.has(link) }
    :squeeze(it) => facts.bounds.has(it.floor)
      and facts.bounds.has(it.ceiling)
      and every link in it.links { facts.links.has(link) }
  }
}

// No conflict that's made of this chain's links, and of any bounds on its specimens, is shorter.
pub spec fn Squeeze.is_direct(self, facts: Facts) -> Bool {
  every other: Squeeze {
    if other.stays_on(self, facts) { other.links.size >= @links.size }
  }
}

spec fn Squeeze.stays_on(self, chain: Squeeze, facts: Facts) -> Bool {
  facts.bounds.has(@floor)
    and facts.bounds.has(@ceiling)
    and chain.has_specimen(@floor.specimen)
    and chain.has_specimen(@ceiling.specimen)
    and every link in @links { chain.links.has(link) }
}

spec fn Squeeze.has_specimen(self, specimen: Size) -> Bool {
  specimen == @floor.specimen or any link in @links { link.older == specimen }
}

// Narrows each specimen by its own bounds alone.
fn apply_bounds(facts: Facts, edit youngest: [Int], edit oldest: [Int]) {
  proved require is_floor(facts, youngest), is_ceiling(facts, oldest)
  claim is_floor(facts, youngest) and is_ceiling(facts, oldest)
  claim every i in 0..facts.count {
    youngest[i] >= (old youngest)[i] and oldest[i] <= (old oldest)[i]
  }

  claim every it in facts.bounds {
    first_tick(it.span) <= youngest[it.specimen] and oldest[it.specimen] <= last_tick(it.span)
  }

  for bound in facts.bounds {
    youngest[bound.specimen] = max(youngest[bound.specimen], first_tick(bound.span))
    oldest[bound.specimen] = min(oldest[bound.specimen], last_tick(bound.span))
  }
}

// Carries each specimen's youngest age to the specimens that are older than it.
fn raise(facts: Facts, links: [Link], edit youngest: [Int]) {
  proved require is_ordering(facts, links), is_floor(facts, youngest)
  claim is_floor(facts, youngest)
  claim every i in 0..facts.count { youngest[i] >= (old youngest)[i] }
  claim every link in links { youngest[link.older] > youngest[link.younger] }

  for link in links {
    youngest[link.older] = max(youngest[link.older], youngest[link.younger] + 1)
  }
}

// Carries each specimen's oldest age to the specimens that are younger than it.
fn lower(facts: Facts, links: [Link], edit oldest: [Int]) {
  proved require is_ordering(facts, links), is_ceiling(facts, oldest)
  claim is_ceiling(facts, oldest)
  claim every i in 0..facts.count { oldest[i] <= (old oldest)[i] }
  claim every link in links { oldest[link.older] > oldest[link.younger] }

  for link in reverse links {
    oldest[link.younger] = min(oldest[link.younger], oldest[link.older] - 1)
  }
}

fn whole_years(youngest: Int, oldest: Int) -> Span {
  Span {
    min_ma: Ma.units(youngest / ticks_per_year),
    max_ma: Ma.units(oldest / ticks_per_year + 1),
  }
}

// Orders the links so that one pass along them, and one back, carries each bound as far as it goes.
fn youngest_first(facts: Facts) -> List<Link> {
  claim if succeeds { is_ordering(facts, result) }
  claim if fails Contradiction(found) { found.is_drawn_from(facts) }

  rank = ranks(facts)
  facts.links.sorted_by(link => rank[link.younger])
}

// Numbers the specimens so that each link leads to a higher number.
fn ranks(facts: Facts) -> List<Int> {
  claim if succeeds {
    result.size == facts.count
      and every link in facts.links { result[link.younger] < result[link.older] }
  }

  claim if fails Contradiction(found) { found.is_drawn_from(facts) }

  edges: List<(Int, Int)> = facts.links.map(link => (link.younger, link.older))
  leads_to_older = graph.Graph.from_edges(facts.count, edges) else panic("the group fits a graph")
  oldest_first = leads_to_older.reverse_toposort() catch cycle {
    fail Contradiction.ring(ring_through(cycle.nodes, facts.links))
  }

  prove every n in 0..facts.count {
    any k in 0..oldest_first.size { oldest_first[k] == u32(n) }
  }

  var rank = List.filled(facts.count, 0)
  for i, specimen in reverse oldest_first {
    invariant every k in i..oldest_first.size {
      i <= -rank[oldest_first[k]] <= k and oldest_first[-rank[oldest_first[k]]] == oldest_first[k]
    }

    rank[specimen] = -i
  }

  prove every link in facts.links { rank[link.younger] < rank[link.older] } by {
    spec at = -rank[link.younger]
    prove any k in 0..oldest_first.size { oldest_first[k] == u32(link.younger) }
    prove 0 <= at < oldest_first.size and oldest_first[at] == link.younger
    prove edges.has((link.younger, link.older))
    prove any k in 0..at { oldest_first[k] == link.older }
  }

  rank
}

fn ring_through(specimens: [u32], links: [Link]) -> Ring {
  claim every link in result.links { links.has(link) }

  between = Map.of(links, link => ((Int(link.younger), Int(link.older)), link))
  Ring {
    links: List.filled_by(specimens.size, i => {
      between.get((Int(specimens[i]), Int(specimens[(i + 1) % specimens.size])))
        else panic("each edge came from a link")
    }),
  }
}

// Finds why some specimen has no age left. It goes back from a ceiling along the links that raised
// its specimen, as far as the first bound that conflicts with it.
fn find_squeeze(facts: Facts, youngest: [Int]) -> Squeeze {
  proved require youngest.size == facts.count,
    every it in facts.bounds { first_tick(it.span) <= youngest[it.specimen] }
  claim facts.bounds.has(result.floor) and facts.bounds.has(result.ceiling)
  claim every link in result.links { facts.links.has(link) }
  claim result.is_direct(facts)

  ceiling = first_broken_ceiling(facts, youngest)
  floors = floors_above(ceiling, facts)
  var raised_by = Map<Size, Link>()
  for link in facts.links {
    invariant every specimen, it in raised_by {
      facts.links.has(it) and it.older == specimen and adds_one_tick(it, youngest)
    }

    if youngest[link.older] == youngest[link.younger] + 1 { raised_by[link.older] = link }
  }

  var links = List<Link>(), at = ceiling.specimen
  while not floors.has(at) {
    invariant at < facts.count and youngest[at] + links.size == youngest[ceiling.specimen]
    invariant at == ceiling.specimen or links.size > 0
    invariant every link in links {
      facts.links.has(link)
        and adds_one_tick(link, youngest)
        and not floors.has(link.older)
        and (link.older == ceiling.specimen or youngest[link.older] < youngest[ceiling.specimen])
    }

    link = raised_by.get(at) else panic("links alone can't add up to a year")
    links.push(link)
    at = link.younger
  }

  chain = Squeeze { floor: floors[at], links: links.reversed(), ceiling }
  prove every other: Squeeze {
    if other.stays_on(chain, facts) { other.links.size >= chain.links.size }
  } by {
    if other.stays_on(chain, facts) { counts_its_links(other, youngest) }
  }

  chain
}

// Of the bounds that their specimens have been raised past, returns the tightest on the youngest
// such specimen. So no chain that leads to it has a conflict earlier on.
fn first_broken_ceiling(facts: Facts, youngest: [Int]) -> Bound {
  proved require youngest.size == facts.count
  claim facts.bounds.has(result)
  claim every it in facts.bounds {
    if last_tick(it.span) < youngest[it.specimen] {
      youngest[result.specimen] <= youngest[it.specimen]
        and (it.specimen != result.specimen or result.span.max_ma <= it.span.max_ma)
    }
  }

  broken = facts.bounds.filter(it => last_tick(it.span) < youngest[it.specimen])
  broken.min_by(it => (youngest[it.specimen], it.span.max_ma.units))
    else panic("a bound holds a specimen down")
}

// For each specimen that has any, one of its bounds that's wholly older than the ceiling.
fn floors_above(ceiling: Bound, facts: Facts) -> Map<Size, Bound> {
  claim every specimen, it in result { facts.bounds.has(it) and it.specimen == specimen }
  claim every it in facts.bounds {
    if ceiling.span.max_ma <= it.span.min_ma { result.has(it.specimen) }
  }

  var floors = Map<Size, Bound>()
  for it in facts.bounds {
    if ceiling.span.max_ma <= it.span.min_ma { floors[it.specimen] = it }
  }

  floors
}
