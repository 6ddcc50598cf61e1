// Narrows the ages of a group of specimens from everything that's known about them. It knows
// nothing of names or storage: specimens and statements are numbered from 0.
import graph
import ./terms { Ma, Span }

// Ages here are in ticks, and "older" means by at least one. A tick is far shorter than the year
// that dates are given to, so any real number of specimens can be in order within one year.
const ticks_per_year = 100_000_000

fn first_tick(span: Span) -> Int { span.min_ma.units * ticks_per_year }
fn last_tick(span: Span) -> Int { span.max_ma.units * ticks_per_year - 1 }

const all_time = Span { min_ma: 0, max_ma: 13_800 }

// A specimen's age is within this span.
pub data Bound { statement: Size, specimen: Size, span: Span }

// One specimen is older than another.
pub data Link { statement: Size, older: Size, younger: Size }

pub data Facts { count: Size, bounds: List<Bound>, links: List<Link> }
  where bounds.all(bound => bound.specimen < count),
    links.all(link => link.older < count and link.younger < count)

// Links are listed from the youngest specimen to the oldest.
pub type Contradiction = ring(Ring) | squeeze(Squeeze)

// A specimen would be older than itself.
pub data Ring { links: List<Link> }
  where links.size > 0 and leads(links[0].younger, links, links[0].younger)

// The ceiling's specimen is the floor's, or is older. Yet its whole span is younger.
pub data Squeeze { floor: Bound, links: List<Link>, ceiling: Bound }
  where leads(floor.specimen, links, ceiling.specimen), ceiling.span.max_ma <= floor.span.min_ma

// Whether the links lead from one specimen to the other, each starting where the last one ended.
fn leads(from: Size, links: [Link], to: Size) -> Bool {
  if links.is_empty() { return from == to }
  links[0].younger == from
    and links[links.size - 1].older == to
    and every i in 1..links.size { links[i].younger == links[i - 1].older }
}

// Returns the ages that each specimen could have, or fails with a Contradiction.
pub fn narrow(facts: Facts) -> List<Span> {
  links = youngest_first(facts)
  var youngest = List.filled(facts.count, first_tick(all_time))
  var oldest = List.filled(facts.count, last_tick(all_time))
  for bound in facts.bounds {
    youngest[bound.specimen] = max(youngest[bound.specimen], first_tick(bound.span))
    oldest[bound.specimen] = min(oldest[bound.specimen], last_tick(bound.span))
  }

  for link in links {
    youngest[link.older] = max(youngest[link.older], youngest[link.younger] + 1)
  }

  for specimen in 0..facts.count {
    if youngest[specimen] > oldest[specimen] {
      fail Contradiction.squeeze(squeeze_on(specimen, facts, youngest))
    }
  }

  for link in reverse links {
    oldest[link.younger] = min(oldest[link.younger], oldest[link.older] - 1)
  }

  List.filled_by(facts.count, i => whole_years(youngest[i], oldest[i]))
}

fn whole_years(youngest: Int, oldest: Int) -> Span {
  Span {
    min_ma: Ma.units(youngest / ticks_per_year),
    max_ma: Ma.units(oldest / ticks_per_year + 1),
  }
}

// Orders the links so that one pass along them, and one back, carries each bound as far as it goes.
fn youngest_first(facts: Facts) -> List<Link> {
  edges: List<(Int, Int)> = facts.links.map(link => (link.younger, link.older))
  leads_to_older = graph.Graph.from_edges(facts.count, edges) else panic("the group fits a graph")
  oldest_first = leads_to_older.reverse_toposort() catch cycle {
    fail Contradiction.ring(ring_through(cycle.nodes, facts.links))
  }

  var rank = List.filled(facts.count, 0)
  for i, specimen in oldest_first { rank[specimen] = -i }
  facts.links.sorted_by(link => rank[link.younger])
}

fn ring_through(specimens: [u32], links: [Link]) -> Ring {
  between = Map.of(links, link => ((Int(link.younger), Int(link.older)), link))
  Ring {
    links: List.filled_by(specimens.size, i => {
      between.get((Int(specimens[i]), Int(specimens[(i + 1) % specimens.size])))
        else panic("each edge came from a link")
    }),
  }
}

// Finds why a specimen has no age left, by going back along the links that raised its youngest.
fn squeeze_on(specimen: Size, facts: Facts, youngest: [Int]) -> Squeeze {
  var raised_by = Map<Size, Link>()
  for link in facts.links {
    if youngest[link.older] == youngest[link.younger] + 1 { raised_by[link.older] = link }
  }

  var links = List<Link>(), at = specimen
  while raised_by.get(at) is some(link) {
    links.push(link)
    at = link.younger
  }

  // Links alone can't add up to a year, so there's a bound at each end.
  floor = facts.bounds.first_where(it => it.specimen == at and first_tick(it.span) == youngest[at])
    else panic("a bound raised the youngest specimen")
  ceiling = facts.bounds.first_where(
    it => it.specimen == specimen and last_tick(it.span) < youngest[specimen]
  ) else panic("a bound holds the oldest specimen down")
  Squeeze { floor, links: links.reversed(), ceiling }
}
