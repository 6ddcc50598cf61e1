// Picks a chain when every date is exact, so that the points are all specimens.
part of chains

fn find_ring(facts: Facts) -> Ring {
  claim every link in result.links { facts.links.has(link) }

  _ = graph_of(facts.count(), facts.links).reverse_toposort() catch cycle {
    return ring_through(cycle.nodes, facts.links)
  }

  panic("the links form a ring")
}

fn ring_through(specimens: [u32], links: [Link]) -> Ring {
  claim every link in result.links { links.has(link) }

  between = Map.of(links, link => ((Int(link.younger), Int(link.older)), link))
  Ring {
    links: List.filled_by(specimens.size, i => {
      between.get((Int(specimens[i]), Int(specimens[(i + 1) % specimens.size])))
        else panic("each edge came from a link")
    }),
  }
}

// Finds why some specimen has no age left. It goes back from a ceiling along the links that raised
// its specimen, as far as the first floor that conflicts with it.
fn find_squeeze(facts: Facts, youngest: [Int]) -> Squeeze {
  proved require not facts.has_boundaries(),
    youngest.size == facts.count(),
    every it in facts.floors { it.is_below(youngest[it.point]) }
  claim facts.floors.has(result.floor) and facts.ceilings.has(result.ceiling)
  claim every link in result.links { facts.links.has(link) }
  claim is_direct(result, facts)

  ceiling = first_broken_ceiling(facts, youngest)
  floors = floors_above(ceiling, facts)
  var raised_by = Map<Size, Link>()
  for link in facts.links {
    invariant every specimen, it in raised_by {
      facts.links.has(it) and it.older == specimen and adds_one_tick(it, youngest)
    }

    if youngest[link.older] == youngest[link.younger] + 1 { raised_by[link.older] = link }
  }

  var links = List<Link>(), at = ceiling.point
  while not floors.has(at) {
    invariant at < facts.count() and youngest[at] + links.size == youngest[ceiling.point]
    invariant at == ceiling.point or links.size > 0
    invariant every link in links {
      facts.links.has(link)
        and adds_one_tick(link, youngest)
        and not floors.has(link.older)
        and (link.older == ceiling.point or youngest[link.older] < youngest[ceiling.point])
    }

    link = raised_by.get(at) else panic("links alone can't add up to a year")
    links.push(link)
    at = link.younger
  }

  chain = Squeeze { floor: floors[at], links: links.reversed(), ceiling }
  prove every other: Squeeze {
    if stays_on(other, chain, facts) { other.links.size >= chain.links.size }
  } by {
    if stays_on(other, chain, facts) { counts_its_links(other, youngest) }
  }

  chain
}

// Of the ceilings that their specimens have been raised past, returns the tightest on the youngest
// such specimen. So no chain that leads to it has a conflict earlier on.
fn first_broken_ceiling(facts: Facts, youngest: [Int]) -> Bound {
  proved require youngest.size == facts.count()
  claim facts.ceilings.has(result)
  claim every it in facts.ceilings {
    if not it.is_above(youngest[it.point]) {
      youngest[result.point] <= youngest[it.point]
        and (it.point != result.point or result.ma <= it.ma)
    }
  }

  broken = facts.ceilings.filter(it => not it.is_above(youngest[it.point]))
  broken.min_by(it => (youngest[it.point], it.ma.units))
    else panic("a ceiling holds a specimen down")
}

// For each specimen that has any, one of its floors that's no younger than the ceiling.
fn floors_above(ceiling: Bound, facts: Facts) -> Map<Size, Bound> {
  claim every specimen, it in result { facts.floors.has(it) and it.point == specimen }
  claim every it in facts.floors {
    if ceiling.ma <= it.ma { result.has(it.point) }
  }

  var floors = Map<Size, Bound>()
  for it in facts.floors {
    if ceiling.ma <= it.ma { floors[it.point] = it }
  }

  floors
}

// If each of a chain's links adds one tick, its ends are as many ticks apart as it has links.
proof fn counts_its_links(chain: Squeeze, ages: [Int]) {
  require chain.floor.point < ages.size, chain.ceiling.point < ages.size
  require every link in chain.links { adds_one_tick(link, ages) }
  claim ages[chain.ceiling.point] == ages[chain.floor.point] + chain.links.size

  if chain.links.size > 0 { ticks_add_up(chain.links, ages, chain.links.size - 1) }
}

proof fn ticks_add_up(links: [Link], ages: [Int], last: Int) {
  require 0 <= last < links.size, every link in links { adds_one_tick(link, ages) }
  require every i in 1..links.size { links[i].younger == links[i - 1].older }
  claim ages[links[last].older] == ages[links[0].younger] + last + 1

  if last > 0 { ticks_add_up(links, ages, last - 1) }
}

spec fn adds_one_tick(link: Link, ages: [Int]) -> Bool {
  link.older < ages.size and link.younger < ages.size and ages[link.older] == ages[link.younger] + 1
}
