// The lemmas and working terms behind narrowing's claims.
part of narrowing

// No facts that include a chain's can all be true, even if there are no others.
pub proof fn chain_conflicts(found: Contradiction, facts: Facts, ages: [Int]) {
  require found.is_drawn_from(facts)
  claim not allows(facts, ages)

  if allows(facts, ages) {
    match found {
      :ring(it) => ages_rise(facts, ages, it.links, it.links.size - 1)
      :squeeze(it) => if it.links.size > 0 { ages_rise(facts, ages, it.links, it.links.size - 1) }
    }
  }
}

proof fn ages_rise(facts: Facts, ages: [Int], links: [Link], last: Int) {
  require allows(facts, ages), 0 <= last < links.size
  require every link in links { facts.links.has(link) }
  require every i in 1..links.size { links[i].younger == links[i - 1].older }
  claim every i in 0..last + 1 {
    ages[links[last].older] >= ages[links[0].younger] + links[i].gap
  }

  if last > 0 { ages_rise(facts, ages, links, last - 1) }
}

// Makes every point older by the same amount, but stops each at its age in `late`.
proof fn shift_older(facts: Facts, early: [Int], late: [Int], shift: Int) {
  require allows(facts, early), allows(facts, late), shift >= 0, facts.count() <= 1 << 48
  claim any ages: List<Int> {
    allows(facts, ages)
      and every i in 0..facts.count() { ages[i] == min(early[i] + shift, late[i]) }
  }

  ages = range_list(0, facts.count()).map(i => min(early[i] + shift, late[i]))
  prove every i in 0..facts.count() { ages[i] == min(early[i] + shift, late[i]) }
  prove allows(facts, ages)
}

proof fn allows_ticks_between(facts: Facts, early: [Int], late: [Int], point: Size, tick: Int) {
  require allows(facts, early), allows(facts, late), point < facts.count(), facts.count() <= 1 << 48
  claim if early[point] <= tick <= late[point] { allows_tick(facts, point, tick) }

  if early[point] <= tick { shift_older(facts, early, late, tick - early[point]) }
}

// The pivot can be moved to its oldest age without moving any other point further.
proof fn move_to_oldest(facts: Facts, ticks: [Ticks], pivot: Size, ages: [Int]) {
  require are_extremes(facts, ticks), allows(facts, ages), pivot < facts.count()
  require facts.count() <= 1 << 48
  claim any moved: List<Int> {
    allows(facts, moved)
      and moved[pivot] == ticks[pivot].last
      and every i in 0..facts.count() { moved[i] - moved[pivot] <= ages[i] - ages[pivot] }
  }

  shift = ticks[pivot].last - ages[pivot]
  moved = range_list(0, facts.count()).map(i => min(ages[i] + shift, ticks[i].last))
  prove every i in 0..facts.count() { moved[i] == min(ages[i] + shift, ticks[i].last) }
}

proof fn move_to_youngest(facts: Facts, ticks: [Ticks], pivot: Size, ages: [Int]) {
  require are_extremes(facts, ticks), allows(facts, ages), pivot < facts.count()
  require facts.count() <= 1 << 48
  claim any moved: List<Int> {
    allows(facts, moved)
      and moved[pivot] == ticks[pivot].first
      and every i in 0..facts.count() { moved[i] - moved[pivot] >= ages[i] - ages[pivot] }
  }

  shift = ages[pivot] - ticks[pivot].first
  moved = range_list(0, facts.count()).map(i => max(ages[i] - shift, ticks[i].first))
  prove every i in 0..facts.count() { moved[i] == max(ages[i] - shift, ticks[i].first) }
}

spec fn are_in_order(facts: Facts, ages: [Int]) -> Bool {
  ages.size == facts.count()
    and every link in facts.links { ages[link.younger] + link.gap <= ages[link.older] }
}

spec fn is_at_most(ages: [Int], others: [Int]) -> Bool {
  ages.size == others.size and every i in 0..ages.size { ages[i] <= others[i] }
}

// No point can be younger than this.
spec fn is_floor(facts: Facts, youngest: [Int]) -> Bool {
  youngest.size == facts.count() and every ages: List<Int> {
    if allows(facts, ages) { is_at_most(youngest, ages) }
  }
}

// No point can be older than this.
spec fn is_ceiling(facts: Facts, oldest: [Int]) -> Bool {
  oldest.size == facts.count() and every ages: List<Int> {
    if allows(facts, ages) { is_at_most(ages, oldest) }
  }
}
