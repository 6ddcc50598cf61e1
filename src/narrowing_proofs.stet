// The lemmas and working terms behind narrowing's claims.
part of narrowing

// No facts that include a chain's statements can all be true, even if there are no others.
pub proof fn chain_conflicts(found: Contradiction, facts: Facts, ages: [Int]) {
  require found.is_drawn_from(facts)
  claim not allows(facts, ages)

  if allows(facts, ages) {
    match found {
      :ring(it) => ages_rise(facts, ages, it.links, it.links.size - 1)
      :squeeze(it) => if it.links.size > 0 { ages_rise(facts, ages, it.links, it.links.size - 1) }
    }
  }
}

proof fn ages_rise(facts: Facts, ages: [Int], links: [Link], last: Int) {
  require allows(facts, ages), 0 <= last < links.size
  require every link in links { facts.links.has(link) }
  require every i in 1..links.size { links[i].younger == links[i - 1].older }
  claim ages[links[last].older] > ages[links[0].younger]

  if last > 0 { ages_rise(facts, ages, links, last - 1) }
}

// If each of a chain's links adds one tick, its ends are as many ticks apart as it has links.
proof fn counts_its_links(chain: Squeeze, ages: [Int]) {
  require chain.floor.specimen < ages.size, chain.ceiling.specimen < ages.size
  require every link in chain.links { adds_one_tick(link, ages) }
  claim ages[chain.ceiling.specimen] == ages[chain.floor.specimen] + chain.links.size

  if chain.links.size > 0 { ticks_add_up(chain.links, ages, chain.links.size - 1) }
}

proof fn ticks_add_up(links: [Link], ages: [Int], last: Int) {
  require 0 <= last < links.size, every link in links { adds_one_tick(link, ages) }
  require every i in 1..links.size { links[i].younger == links[i - 1].older }
  claim ages[links[last].older] == ages[links[0].younger] + last + 1

  if last > 0 { ticks_add_up(links, ages, last - 1) }
}

spec fn adds_one_tick(link: Link, ages: [Int]) -> Bool {
  link.older < ages.size and link.younger < ages.size and ages[link.older] == ages[link.younger] + 1
}

// Makes every specimen older by the same amount, but stops each at its age in `late`.
proof fn allows_years_between(facts: Facts, early: [Int], late: [Int], specimen: Size, year: Int) {
  require allows(facts, early), allows(facts, late), specimen < facts.count, facts.count <= 1 << 48
  require year_of(early[specimen]) <= year <= year_of(late[specimen])
  claim allows_year(facts, specimen, year)

  shift = max(year * ticks_per_year - early[specimen], 0)
  ages = range_list(0, facts.count).map(i => min(early[i] + shift, late[i]))
  prove every i in 0..facts.count { ages[i] == min(early[i] + shift, late[i]) }
  prove allows(facts, ages)
  prove year_of(ages[specimen]) == year
}

// No specimen can be younger than this.
spec fn is_floor(facts: Facts, youngest: [Int]) -> Bool {
  youngest.size == facts.count and every ages: List<Int> {
    if allows(facts, ages) {
      every i in 0..facts.count { youngest[i] <= ages[i] }
    }
  }
}

// No specimen can be older than this.
spec fn is_ceiling(facts: Facts, oldest: [Int]) -> Bool {
  oldest.size == facts.count and every ages: List<Int> {
    if allows(facts, ages) {
      every i in 0..facts.count { ages[i] <= oldest[i] }
    }
  }
}

// The facts' links, with no link raising a specimen that an earlier one, or itself, has read.
spec fn is_ordering(facts: Facts, links: [Link]) -> Bool {
  (every link in links { facts.links.has(link) })
    and (every link in facts.links { links.has(link) })
    and every j in 0..links.size {
      every i in 0..=j { links[i].younger != links[j].older }
    }
}
