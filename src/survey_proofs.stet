// The lemmas and working terms behind survey's claims.
part of survey

spec fn Group.is_numbered(self) -> Bool {
  (every i, point in @points { @positions.get(point) == i })
    and every point, i in @positions { i < @points.size and @points[i] == point }
}

spec fn Group.has_place(self, place: Place) -> Bool {
  if place is :point(i) { i < @points.size }
}

spec fn Group.tick_at(self, place: Place, timeline: Timeline) -> Int {
  match place {
    :point(i) => if i < @points.size { timeline.at(@points[i]) } else { 0 }
    :exact(ma) => tick_of(ma)
  }
}

spec fn Group.order_holds(self, order: Order, timeline: Timeline) -> Bool {
  @tick_at(order.younger, timeline) + order.gap <= @tick_at(order.older, timeline)
}

spec fn Group.all_orders_hold(self, timeline: Timeline) -> Bool {
  every order in @orders { @order_holds(order, timeline) }
}

// Each order follows from its reason, and together they say all that the listed statements do, and
// the scales if the group has them.
spec fn Group.is_drawn_from(self, evidence: Evidence) -> Bool {
  @is_numbered()
    and (every order in @orders { @is_justified(evidence, order) })
    and every timeline: Timeline {
      if @all_orders_hold(timeline) {
        (every key in @statements { evidence.holds(key, timeline) })
          and if @has_scales { are_in_shape(evidence.scales, timeline) }
      }
    }
}

spec fn Group.is_justified(self, evidence: Evidence, order: Order) -> Bool {
  @has_place(order.younger) and @has_place(order.older) and match order.reason {
    :statement(i) => i < @statements.size
      and evidence.standing(@statements[i]) is not none
      and every it: Timeline {
        if evidence.holds(@statements[i], it) { @order_holds(order, it) }
      }
    :precedence(_) => every it: Timeline {
      if are_in_shape(evidence.scales, it) { @order_holds(order, it) }
    }
    :error_bar => false
  }
}

spec fn younger_in(evidence: Evidence, key: StatementKey) -> Name? {
  if evidence.standing(key) is some(:older_than(other)) { other } else { none }
}

pub spec fn period_named(evidence: Evidence, key: StatementKey) -> PeriodRef? {
  if evidence.standing(key) is some(:named(period)) { period } else { none }
}

spec fn names_inexact(evidence: Evidence, key: StatementKey) -> Bool {
  opaque
  period_named(evidence, key) is some(period)
    and any it: Extent { runs_over(evidence.scales, period, it) and not it.is_exact() }
}

spec fn Group.has_all_around(self, evidence: Evidence, point: Point) -> Bool {
  match point {
    :specimen(number) => @has_all_on(evidence, number) and @has_all_older(evidence, number)
    :boundary(_) => @has_scales
  }
}

// The group has every standing statement about this specimen.
spec fn Group.has_all_on(self, evidence: Evidence, number: Name) -> Bool {
  every key: StatementKey {
    if key.0 == number and evidence.standing(key) is not none { @statements.has(key) }
  }
}

// The group has every specimen that's said to be older than this one.
spec fn Group.has_all_older(self, evidence: Evidence, number: Name) -> Bool {
  every key: StatementKey {
    if younger_in(evidence, key) == number { @positions.has(:specimen(key.0)) }
  }
}

// The group has every specimen that's named by a period with an error bar.
spec fn Group.has_all_inexact(self, evidence: Evidence) -> Bool {
  every key: StatementKey {
    if names_inexact(evidence, key) { @positions.has(:specimen(key.0)) }
  }
}

spec fn Group.extends(self, earlier: Group) -> Bool {
  earlier.points.size <= @points.size
    and (every i, point in earlier.points { @points[i] == point })
    and (every point: Point {
      if earlier.positions.has(point) { @positions.has(point) }
    })
    and (if earlier.has_scales { @has_scales })
    and every key: StatementKey {
      if earlier.statements.has(key) { @statements.has(key) }
    }
}

// The group has every standing statement that may mention one of its points, and it has the scales
// if any of those is a boundary.
spec fn Group.is_complete(self, evidence: Evidence) -> Bool {
  (every point, _ in @positions { @has_scales or point is :specimen(_) })
    and every key: StatementKey {
      if evidence.standing(key) is not none and @is_mentioned(evidence, key) {
        @statements.has(key)
      }
    }
}

spec fn Group.is_mentioned(self, evidence: Evidence, key: StatementKey) -> Bool {
  @positions.has(:specimen(key.0))
    or (younger_in(evidence, key) is some(other) and @positions.has(:specimen(other)))
    or (@has_scales and names_inexact(evidence, key))
}

// The facts are the group's orders.
spec fn Group.is_told_by(self, facts: Facts) -> Bool {
  facts.kinds.size == @points.size
    and (every i, point in @points { facts.kinds[i] == point.kind() })
    and are_orders(facts.floors, facts.ceilings, facts.links, @orders)
}

spec fn are_orders(floors: [Bound], ceilings: [Bound], links: [Link], orders: [Order]) -> Bool {
  (every it in floors {
    orders.has(Order {
      reason: it.reason,
      younger: :exact(it.ma),
      older: :point(it.point),
      gap: it.gap,
    })
  })
    and (every it in ceilings {
      orders.has(Order {
        reason: it.reason,
        younger: :point(it.point),
        older: :exact(it.ma),
        gap: it.gap,
      })
    })
    and (every it in links {
      orders.has(Order {
        reason: it.reason,
        younger: :point(it.younger),
        older: :point(it.older),
        gap: it.gap,
      })
    })
    and every order in orders { is_among(order, floors, ceilings, links) }
}

spec fn is_among(order: Order, floors: [Bound], ceilings: [Bound], links: [Link]) -> Bool {
  (reason, gap) = (order.reason, order.gap)
  match (order.younger, order.older) {
    (:exact(ma), :point(point)) => floors.has(Bound { reason, point, ma, gap })
    (:point(point), :exact(ma)) => ceilings.has(Bound { reason, point, ma, gap })
    (:point(younger), :point(older)) => links.has(Link { reason, older, younger, gap })
    (:exact(younger), :exact(older)) => younger.units + gap <= older.units
  }
}

spec fn Group.stands_for(self, evidence: Evidence, facts: Facts) -> Bool {
  opaque
  @is_drawn_from(evidence) and @is_complete(evidence) and @is_told_by(facts)
}

spec fn Group.ages_in(self, timeline: Timeline) -> [Int] {
  opaque

  claim result.size == @points.size
    and every i, point in @points { result[i] == timeline.at(point) }

  @points.map(point => timeline.at(point))
}

// What's true of the whole catalog is true of the group.
proof fn restrict(group: Group, evidence: Evidence, facts: Facts, timeline: Timeline) {
  require group.stands_for(evidence, facts)
  claim if evidence.allows(timeline) { allows(facts, group.ages_in(timeline)) }

  if evidence.allows(timeline) { prove group.all_orders_hold(timeline) }
}

// The timeline, but with these ages for the group's first `count` points.
spec fn Group.overlay(self, timeline: Timeline, ages: [Int], count: Int) -> Timeline {
  opaque

  require @is_numbered(),
    0 <= count <= @points.size,
    ages.size == @points.size,
    every i, point in @points { point.kind().limits().has(ages[i]) }
  decreases count
  claim every point: Point {
    result.at(point)
      == if @positions.get(point) is some(i) and i < count { ages[i] } else { timeline.at(point) }
  }

  if count == 0 { return timeline }
  Timeline {
    ticks: @overlay(timeline, ages, count - 1).ticks
      .with_entry(@points[count - 1], ages[count - 1]),
  }
}

// Ages that suit the group make its facts true, and make no other fact false.
proof fn overlay_mends(group: Group, evidence: Evidence, facts: Facts, ages: [Int], was: Timeline) {
  require group.stands_for(evidence, facts), allows(facts, ages), was.is_within_limits()

  spec now = group.overlay(was, ages, ages.size)
  claim now.is_within_limits()
  claim if group.has_scales or are_in_shape(evidence.scales, was) {
    are_in_shape(evidence.scales, now)
  }

  claim every key: StatementKey {
    if group.positions.has(:specimen(key.0)) or evidence.holds(key, was) {
      evidence.holds(key, now)
    }
  }

  prove group.is_drawn_from(evidence) and group.is_complete(evidence)
  prove group.all_orders_hold(now)
  prove if not group.has_scales {
    every date: Date { now.date(date) == was.date(date) }
  }

  // Any other statement is only about points whose ages haven't changed.
  prove every key: StatementKey {
    if not group.is_mentioned(evidence, key) {
      evidence.holds(key, now) == evidence.holds(key, was)
    }
  }
}

proof fn is_mendable(group: Group, evidence: Evidence, facts: Facts, ages: [Int], i: Size) {
  require group.stands_for(evidence, facts), i < group.points.size
  claim if allows(facts, ages) { evidence.can_mend(group.points[i]) }

  if allows(facts, ages) {
    prove every was: Timeline {
      if was.is_within_limits() { evidence.has_mend(was, group.points[i]) }
    } by {
      overlay_mends(group, evidence, facts, ages, was)
    }
  }
}

// If the rest of the catalog can be true, it can be true along with any ages that suit the group.
proof fn extend(group: Group, evidence: Evidence, facts: Facts, ages: [Int], i: Size) {
  require group.stands_for(evidence, facts), i < group.points.size, evidence.is_consistent()
  claim if allows(facts, ages) { evidence.allows_tick(group.points[i], ages[i]) }

  if allows(facts, ages) {
    prove every was: Timeline {
      if evidence.allows(was) { evidence.allows_tick(group.points[i], ages[i]) }
    } by {
      overlay_mends(group, evidence, facts, ages, was)
    }
  }
}

// So the group and the whole catalog allow a point the same ticks.
proof fn same_ticks(group: Group, evidence: Evidence, facts: Facts, i: Size, tick: Int) {
  require group.stands_for(evidence, facts), i < group.points.size, evidence.is_consistent()
  claim evidence.allows_tick(group.points[i], tick) == allows_tick(facts, i, tick)

  prove every ages: List<Int> {
    if allows(facts, ages) { evidence.allows_tick(group.points[i], ages[i]) }
  } by {
    extend(group, evidence, facts, ages, i)
  }

  prove every timeline: Timeline {
    if evidence.allows(timeline) { allows_tick(facts, i, timeline.at(group.points[i])) }
  } by {
    restrict(group, evidence, facts, timeline)
  }
}

proof fn ticks_are_settled(group: Group, evidence: Evidence, facts: Facts, i: Size, ticks: Ticks) {
  require group.stands_for(evidence, facts), i < group.points.size
  require every tick: Int { allows_tick(facts, i, tick) == ticks.has(tick) }
  claim is_settled(evidence, group.points[i], ticks)

  prove allows_tick(facts, i, ticks.first)
  prove every ages: List<Int> {
    if allows(facts, ages) { evidence.can_mend(group.points[i]) }
  } by {
    is_mendable(group, evidence, facts, ages, i)
  }

  if evidence.is_consistent() {
    prove every tick: Int {
      evidence.allows_tick(group.points[i], tick) == allows_tick(facts, i, tick)
    } by {
      same_ticks(group, evidence, facts, i, tick)
    }
  }
}

// All that `Survey.ticks` claims of what it returns.
spec fn is_settled(evidence: Evidence, point: Point, ticks: Ticks) -> Bool {
  evidence.can_mend(point) and (not evidence.is_consistent() or evidence.gives_ticks(point, ticks))
}

proof fn ticks_decide_exact(evidence: Evidence, number: Name, age: Ticks, ma: Ma) {
  require evidence.gives_ticks(:specimen(number), age)
  claim evidence.side(number, :exact(ma))
    == side_by_ticks(age, Ticks { first: tick_of(ma), last: tick_of(ma) })

  reaches_its_ends(evidence, :specimen(number), age)
}

// The group's own facts tell which side of a boundary its specimens are on, and ticks tell for the
// rest.
proof fn group_decides(
  group: Group,
  evidence: Evidence,
  facts: Facts,
  ticks: [Ticks],
  estimate: Estimate,
  pivot: Size,
) {
  require group.stands_for(evidence, facts), are_extremes(facts, ticks), evidence.is_consistent()
  require group.positions.get(:boundary(estimate)) == pivot, pivot < ticks.size
  claim every number: Name {
    if group.positions.get(:specimen(number)) is some(i) {
      (evidence.side(number, :estimate(estimate)) == :older) == is_never_younger(facts, i, pivot)
        and (evidence.side(number, :estimate(estimate)) == :younger)
          == is_always_younger(facts, i, pivot)
    }
  } by {
    if group.positions.get(:specimen(number)) is some(i) {
      facts_decide(group, evidence, facts, number, i, estimate, pivot)
    }
  }

  claim every number: Name {
    every age: Ticks {
      if not group.positions.has(:specimen(number))
          and evidence.gives_ticks(:specimen(number), age) {
        evidence.side(number, :estimate(estimate)) == side_by_ticks(age, ticks[pivot])
      }
    }
  } by {
    if not group.positions.has(:specimen(number)) and evidence.gives_ticks(:specimen(number), age) {
      ticks_decide(group, evidence, facts, ticks, number, age, estimate, pivot)
    }
  }
}

// Any reading can be given ages that suit the group, and the specimen's stays if it's not in that.
proof fn combine(
  group: Group,
  evidence: Evidence,
  facts: Facts,
  ages: [Int],
  was: Timeline,
  number: Name,
  pivot: Size,
) {
  require group.stands_for(evidence, facts), pivot < group.points.size
  claim if allows(facts, ages) and evidence.allows(was) {
    any now: Timeline {
      evidence.allows(now)
        and now.at(group.points[pivot]) == ages[pivot]
        and now.age(number)
          == if group.positions.get(:specimen(number)) is some(i) {
            ages[i]
          } else {
            was.age(number)
          }
    }
  }

  if allows(facts, ages) and evidence.allows(was) {
    overlay_mends(group, evidence, facts, ages, was)
  }
}

proof fn facts_decide(
  group: Group,
  evidence: Evidence,
  facts: Facts,
  number: Name,
  i: Size,
  estimate: Estimate,
  pivot: Size,
) {
  require group.stands_for(evidence, facts), evidence.is_consistent()
  require group.positions.get(:boundary(estimate)) == pivot,
    group.positions.get(:specimen(number)) == i

  spec side = evidence.side(number, :estimate(estimate))
  claim (side == :older) == is_never_younger(facts, i, pivot)
  claim (side == :younger) == is_always_younger(facts, i, pivot)

  prove group.is_numbered() and facts.count() == group.points.size
  prove every it: Timeline {
    if evidence.allows(it) {
      if it.age(number) < it.at(:boundary(estimate)) {
        not is_never_younger(facts, i, pivot)
      } else {
        not is_always_younger(facts, i, pivot)
      }
    }
  } by {
    restrict(group, evidence, facts, it)
  }

  prove every ages: List<Int> {
    every was: Timeline {
      if allows(facts, ages) and evidence.allows(was) {
        if ages[i] < ages[pivot] { side != :older } else { side != :younger }
      }
    }
  } by {
    combine(group, evidence, facts, ages, was, number, pivot)
  }
}

proof fn ticks_decide(
  group: Group,
  evidence: Evidence,
  facts: Facts,
  ticks: [Ticks],
  number: Name,
  age: Ticks,
  estimate: Estimate,
  pivot: Size,
) {
  require group.stands_for(evidence, facts), are_extremes(facts, ticks)
  require group.positions.get(:boundary(estimate)) == pivot, pivot < ticks.size
  require not group.positions.has(:specimen(number)), evidence.gives_ticks(:specimen(number), age)

  spec side = evidence.side(number, :estimate(estimate))
  claim side == side_by_ticks(age, ticks[pivot])

  prove group.is_numbered() and facts.count() == group.points.size
  reaches_its_ends(evidence, :specimen(number), age)
  prove every it: Timeline {
    if evidence.allows(it) { ticks[pivot].has(it.at(:boundary(estimate))) }
  } by {
    restrict(group, evidence, facts, it)
  }

  prove every ages: List<Int> {
    every was: Timeline {
      if allows(facts, ages) and evidence.allows(was) {
        if was.age(number) < ages[pivot] { side != :older } else { side != :younger }
      }
    }
  } by {
    combine(group, evidence, facts, ages, was, number, pivot)
  }
}
