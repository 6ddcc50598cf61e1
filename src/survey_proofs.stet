// The lemmas and working terms behind survey's claims.
part of survey

spec fn Group.is_numbered(self) -> Bool {
  (every i, number in @numbers { @positions.get(number) == i })
    and every number, i in @positions { i < @numbers.size and @numbers[i] == number }
}

// Each fact is what a standing statement says, and each listed statement has its fact.
spec fn Group.is_drawn_from(self, evidence: Evidence) -> Bool {
  @is_numbered()
    and (every bound in @floors + @ceilings { @is_stated_bound(evidence, bound) })
    and (every link in @links { @is_stated_link(evidence, link) })
    and every i in 0..@statements.size {
      (any it in @floors { it.reason == :statement(i) })
        or (any it in @links { it.reason == :statement(i) })
    }
}

spec fn Group.is_stated_bound(self, evidence: Evidence, bound: Bound) -> Bool {
  bound.reason is :statement(i)
    and i < @statements.size
    and bound.point < @numbers.size
    and @statements[i].0 == @numbers[bound.point]
    and any span: Span { gives_span(evidence, @statements[i], span) }
}

spec fn gives_span(evidence: Evidence, key: StatementKey, span: Span) -> Bool {
  opaque
  said = evidence.standing(key) else return false
  match said {
    :named(period) => every it: Extent {
      if runs_over(evidence.scales, period, it) { it.span() == span }
    }
    :measured(own) => own == span
    :older_than(_) => false
  }
}

spec fn Group.is_stated_link(self, evidence: Evidence, link: Link) -> Bool {
  link.reason is :statement(i)
    and i < @statements.size
    and link.older < @numbers.size
    and link.younger < @numbers.size
    and @statements[i].0 == @numbers[link.older]
    and younger_in(evidence, @statements[i]) == @numbers[link.younger]
}

spec fn younger_in(evidence: Evidence, key: StatementKey) -> Name? {
  if evidence.standing(key) is some(:older_than(other)) { other } else { none }
}

// The group has every standing statement about this specimen.
spec fn Group.has_all_on(self, evidence: Evidence, number: Name) -> Bool {
  every key: StatementKey {
    if key.0 == number and evidence.standing(key) is not none { @statements.has(key) }
  }
}

// The group has every specimen that's said to be older than this one.
spec fn Group.has_all_older(self, evidence: Evidence, number: Name) -> Bool {
  every key: StatementKey {
    if younger_in(evidence, key) == number { @positions.has(key.0) }
  }
}

spec fn Group.extends(self, earlier: Group) -> Bool {
  earlier.numbers.size <= @numbers.size
    and (every i, number in earlier.numbers { @numbers[i] == number })
    and (every number: Name {
      if earlier.positions.has(number) { @positions.has(number) }
    })
    and every key: StatementKey {
      if earlier.statements.has(key) { @statements.has(key) }
    }
}

// The group lists every standing statement that mentions one of its specimens.
spec fn Group.is_complete(self, evidence: Evidence) -> Bool {
  every key: StatementKey {
    if evidence.standing(key) is not none and @is_mentioned(evidence, key) { @statements.has(key) }
  }
}

spec fn Group.is_mentioned(self, evidence: Evidence, key: StatementKey) -> Bool {
  @positions.has(key.0) or (younger_in(evidence, key) is some(other) and @positions.has(other))
}

spec fn Group.stands_for(self, evidence: Evidence, facts: Facts) -> Bool {
  opaque
  @is_drawn_from(evidence)
    and @is_complete(evidence)
    and facts.count() == @numbers.size
    and facts.floors == @floors
    and facts.ceilings == @ceilings
    and facts.links == @links
}

spec fn Group.ages_in(self, timeline: Timeline) -> [Int] {
  opaque

  claim result.size == @numbers.size
    and every i, number in @numbers { result[i] == timeline.age(number) }

  @numbers.map(number => timeline.age(number))
}

// What's true of the whole catalog is true of the group.
proof fn restrict(group: Group, evidence: Evidence, facts: Facts, timeline: Timeline) {
  require group.stands_for(evidence, facts)
  claim if evidence.allows(timeline) { allows(facts, group.ages_in(timeline)) }
}

// The timeline, but with these ages for the group's first `count` specimens.
spec fn Group.overlay(self, timeline: Timeline, ages: [Int], count: Int) -> Timeline {
  opaque

  require @is_numbered(),
    0 <= count <= @numbers.size,
    ages.size == @numbers.size,
    every age in ages { has_tick(all_time, age) }
  decreases count
  claim every number: Name {
    result.age(number)
      == if @positions.get(number) is some(i) and i < count {
        ages[i]
      } else {
        timeline.age(number)
      }
  }

  if count == 0 { return timeline }
  Timeline {
    ticks: @overlay(timeline, ages, count - 1).ticks
      .with_entry(@numbers[count - 1], ages[count - 1]),
  }
}

// Ages that suit the group make its statements true, and make no other statement false.
proof fn overlay_mends(group: Group, evidence: Evidence, facts: Facts, ages: [Int], was: Timeline) {
  require group.stands_for(evidence, facts), allows(facts, ages), was.is_within_time()

  spec now = group.overlay(was, ages, ages.size)
  claim now.is_within_time()
  claim every key: StatementKey {
    if group.positions.has(key.0) or evidence.holds(key, was) { evidence.holds(key, now) }
  }

  prove group.is_drawn_from(evidence) and group.is_complete(evidence)
  prove every i in 0..group.statements.size { evidence.holds(group.statements[i], now) }

  // Any other statement is only about specimens whose ages haven't changed.
  prove every key: StatementKey {
    if not group.is_mentioned(evidence, key) {
      evidence.holds(key, now) == evidence.holds(key, was)
    }
  }
}

proof fn is_mendable(group: Group, evidence: Evidence, facts: Facts, ages: [Int], i: Size) {
  require group.stands_for(evidence, facts), i < group.numbers.size
  claim if allows(facts, ages) { evidence.can_mend(group.numbers[i]) }

  if allows(facts, ages) {
    prove every was: Timeline {
      if was.is_within_time() { evidence.has_mend(was, group.numbers[i]) }
    } by {
      overlay_mends(group, evidence, facts, ages, was)
    }
  }
}

// If the rest of the catalog can be true, it can be true along with any ages that suit the group.
proof fn extend(group: Group, evidence: Evidence, facts: Facts, ages: [Int], i: Size) {
  require group.stands_for(evidence, facts), i < group.numbers.size, evidence.is_consistent()
  claim if allows(facts, ages) { evidence.allows_year(group.numbers[i], year_of(ages[i])) }

  if allows(facts, ages) {
    prove every was: Timeline {
      if evidence.allows(was) { evidence.allows_year(group.numbers[i], year_of(ages[i])) }
    } by {
      overlay_mends(group, evidence, facts, ages, was)
    }
  }
}

// So the group and the whole catalog allow a specimen the same years.
proof fn same_years(group: Group, evidence: Evidence, facts: Facts, i: Size, year: Int) {
  require group.stands_for(evidence, facts), i < group.numbers.size, evidence.is_consistent()
  claim evidence.allows_year(group.numbers[i], year) == allows_year(facts, i, year)

  prove every ages: List<Int> {
    if allows(facts, ages) { evidence.allows_year(group.numbers[i], year_of(ages[i])) }
  } by {
    extend(group, evidence, facts, ages, i)
  }

  prove every timeline: Timeline {
    if evidence.allows(timeline) {
      allows_year(facts, i, year_of(timeline.age(group.numbers[i])))
    }
  } by {
    restrict(group, evidence, facts, timeline)
  }
}

proof fn range_is_settled(group: Group, evidence: Evidence, facts: Facts, i: Size, span: Span) {
  require group.stands_for(evidence, facts), i < group.numbers.size
  require every year: Int {
    allows_year(facts, i, year) == (span.min_ma.units <= year < span.max_ma.units)
  }

  claim is_settled(evidence, group.numbers[i], span)

  prove allows_year(facts, i, span.min_ma.units)
  prove every ages: List<Int> {
    if allows(facts, ages) { evidence.can_mend(group.numbers[i]) }
  } by {
    is_mendable(group, evidence, facts, ages, i)
  }

  if evidence.is_consistent() {
    prove every year: Int {
      evidence.allows_year(group.numbers[i], year) == allows_year(facts, i, year)
    } by {
      same_years(group, evidence, facts, i, year)
    }
  }
}

// All that `Survey.age` claims of a range that it returns.
spec fn is_settled(evidence: Evidence, number: Name, span: Span) -> Bool {
  evidence.can_mend(number) and (not evidence.is_consistent() or evidence.gives_range(number, span))
}

spec fn allows_year(facts: Facts, specimen: Size, year: Int) -> Bool {
  any tick: Int { allows_tick(facts, specimen, tick) and year_of(tick) == year }
}
