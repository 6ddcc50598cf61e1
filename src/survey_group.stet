// Gathers all that bears on one point, and narrows it.
part of survey

// Specimens that "older than" statements connect, in either direction. If one is named by a period
// with an error bar, the group also has every estimate, the scales' precedences, and all the other
// specimens that are named by such periods. Nothing outside a group can affect its ranges. Orders
// refer to `points`, `statements` and `precedences` by position.
type Group {
  points: List<Point> = [],
  positions: Map<Point, Size> = Map(),
  statements: List<StatementKey> = [],
  has_scales: Bool = false,
  precedences: List<Precedence> = [],
  orders: List<Order> = [],
}

type Place = point(Size) | exact(Ma)

// Every fact says that one place is older than another.
data Order { reason: Reason, younger: Place, older: Place, gap: Gap }

fn group_around(state: State, calendar: Calendar, first: Point) -> Group {
  spec evidence = state.evidence()
  proved require calendar.follows(evidence.scales)

  // It has all the standing statements that bear on `first`, and no withdrawn ones.
  claim if succeeds {
    result.points.get(0) == first
      and result.is_drawn_from(evidence)
      and result.is_complete(evidence)
  }

  claim if fails { not evidence.is_consistent() }

  var group = Group {}, next = 0
  _ = group.include(first)
  while next < group.points.size {
    invariant 0 <= next <= group.points.size
      and group.points.get(0) == first
      and group.is_drawn_from(evidence)
    invariant every i in 0..next { group.has_all_around(evidence, group.points[i]) }
    invariant if group.has_scales { group.has_all_inexact(evidence) }

    point = group.points[next]
    match point {
      :specimen(number) => {
        group.add_all_on(state, calendar, next, number)
        group.include_all_older(state, number)
      }
      :boundary(_) => if not group.has_scales {
        group.add_scales(proof_only(state), calendar)
        group.include_all_inexact(state, calendar)
      }
    }

    next += 1
  }

  group
}

fn Group.add_all_on(edit self, state: State, calendar: Calendar, specimen: Size, number: Name) {
  spec evidence = state.evidence()
  proved require calendar.follows(evidence.scales),
    @is_drawn_from(evidence),
    @points.get(specimen) == :specimen(number)
  claim if succeeds {
    @is_drawn_from(evidence) and @extends(old self) and @has_all_on(evidence, number)
  }

  claim @has_scales == old @has_scales
  claim if fails { not evidence.is_consistent() }

  for row in state.statements.all().under(number) {
    invariant @is_drawn_from(evidence) and @extends(old self)
    invariant every key: StatementKey {
      if key.0 == number and evidence.standing(key) is not none {
        _rest.rows_left().has(key) or @statements.has(key)
      }
    }

    if not state.withdrawals.has(row.key()) {
      @add(state, calendar, specimen, row.key(), row.value())
    }
  }
}

fn Group.include_all_older(edit self, state: State, number: Name) {
  spec evidence = state.evidence()
  proved require @is_drawn_from(evidence)
  claim @is_drawn_from(evidence) and @extends(old self) and @has_all_older(evidence, number)

  keys = state.statements.all_with_key(it => it.older_than, number).keys()
  prove every key: StatementKey {
    if younger_in(evidence, key) == number { keys.has(key) }
  }

  @include_subjects(state, keys)
}

fn Group.include_all_inexact(edit self, state: State, calendar: Calendar) {
  spec evidence = state.evidence()
  proved require calendar.follows(evidence.scales), @is_drawn_from(evidence)
  claim @is_drawn_from(evidence) and @extends(old self) and @has_all_inexact(evidence)

  periods = calendar.inexact_periods()
  for done, period in periods {
    invariant @is_drawn_from(evidence) and @extends(old self)
    invariant every i in 0..done {
      every key: StatementKey {
        if period_named(evidence, key) == periods[i] { @positions.has(:specimen(key.0)) }
      }
    }

    @include_subjects(state, statements_naming(state, period))
  }
}

// Includes the specimens that these statements are about, unless they were withdrawn.
fn Group.include_subjects(edit self, state: State, keys: [StatementKey]) {
  spec evidence = state.evidence()
  proved require @is_drawn_from(evidence)
  claim @is_drawn_from(evidence) and @extends(old self)
  claim every key in keys {
    evidence.standing(key) is none or @positions.has(:specimen(key.0))
  }

  for key in keys {
    invariant @is_drawn_from(evidence) and @extends(old self)

    if not state.withdrawals.has(key) { _ = @include(:specimen(key.0)) }
  }
}

// Returns the point's position, and adds it if it's new.
fn Group.include(edit self, take point: Point) -> Size {
  proved require @is_numbered()
  claim @is_numbered() and @extends(old self) and @points.get(result) == point
  claim result <= old @points.size

  if @positions.get(point) is some(position) { return position }
  position = @points.size
  @positions[point] = position
  @points.push(point)
  position
}

fn Group.place(edit self, date: Date) -> Place {
  proved require @is_numbered()
  claim @is_numbered() and @extends(old self) and @has_place(result)
  claim every it: Timeline { @tick_at(result, it) == it.date(date) }

  match date {
    :exact(ma) => :exact(ma)
    :estimate(it) => :point(@include(:boundary(it)))
  }
}

fn Group.add(
  edit self,
  state: State,
  calendar: Calendar,
  specimen: Size,
  key: StatementKey,
  said: Statement,
) {
  spec evidence = state.evidence()
  proved require calendar.follows(evidence.scales), @is_drawn_from(evidence)
  proved require @points.get(specimen) == :specimen(key.0),
    evidence.standing(key) == meaning_of(said, evidence.moved_labels)
  claim if succeeds {
    @is_drawn_from(evidence) and @extends(old self) and @statements.has(key)
  }

  claim if fails {
    every timeline: Timeline { not evidence.holds(key, timeline) }
  }

  (reason, own) = (Reason.statement(@statements.size), Place.point(specimen))
  @statements.push(key)
  match labels.meaning(state, said) {
    :named(period) => {
      extent = calendar.extent(period) else fail undefined("{period}", [step_for(state, key, said)])
      (end, start) = (@place(extent.end), @place(extent.start))
      @add_between(reason, end, own, start)
    }
    :measured(span) => @add_between(reason, :exact(span.min_ma), own, :exact(span.max_ma))
    :older_than(other) => {
      younger = Place.point(@include(:specimen(other)))
      @orders.push(Order { reason, younger, older: own, gap: 1 })
    }
  }
}

// A specimen may be at the younger edge, and not at the older one.
fn Group.add_between(edit self, reason: Reason, end: Place, own: Place, start: Place) {
  @orders.push(Order { reason, younger: end, older: own, gap: 0 })
  @orders.push(Order { reason, younger: own, older: start, gap: 1 })
}

fn Group.add_scales(edit self, state: ProofOnly<State>, calendar: Calendar) {
  spec evidence = state.evidence()
  proved require calendar.follows(evidence.scales), @is_drawn_from(evidence), not @has_scales
  claim @is_drawn_from(evidence) and @extends(old self) and @has_scales

  // Even those that no period uses are included, so that each doesn't gather all this again.
  for estimate in calendar.estimates() { _ = @include(:boundary(estimate)) }

  precedences = calendar.precedences()
  for i, precedence in precedences {
    invariant @is_drawn_from(evidence) and @extends(old self)
    invariant every it: Timeline {
      if @all_orders_hold(it) {
        every done in 0..i { precedences[done].holds(it) }
      }
    }

    (younger, older) = (@place(precedence.younger.date), @place(precedence.older.date))
    @orders.push(Order { reason: :precedence(i), younger, older, gap: precedence.gap })
  }

  @precedences = precedences
  @has_scales = true
}

fn Group.facts(self) -> Facts {
  claim @is_told_by(result)

  var floors = List<Bound>(), ceilings = List<Bound>(), links = List<Link>()
  for order in @orders {
    (reason, gap) = (order.reason, order.gap)
    match (order.younger, order.older) {
      (:exact(ma), :point(point)) => floors.push(Bound { reason, point, ma, gap })
      (:point(point), :exact(ma)) => ceilings.push(Bound { reason, point, ma, gap })
      (:point(younger), :point(older)) => links.push(Link { reason, older, younger, gap })
      (:exact(younger), :exact(older)) => if younger.units + gap > older.units {
        panic("the calendar has put exact dates in order")
      }
    }
  }

  Facts { kinds: @points.map(point => point.kind()), floors, ceilings, links }
}

fn Group.narrow(self, facts: Facts, state: State, calendar: Calendar) -> List<Ticks> {
  spec evidence = state.evidence()
  proved require @stands_for(evidence, facts)
  claim if succeeds {
    result.size == @points.size
      and every i, point in @points { is_settled(evidence, point, result[i]) }
  }

  claim if succeeds { are_extremes(facts, result) }
  claim if fails { not evidence.is_consistent() }

  prove every timeline: Timeline {
    if evidence.allows(timeline) {
      any ages: List<Int> { allows(facts, ages) }
    }
  } by {
    restrict(self, evidence, facts, timeline)
  }

  ticks = narrowing.narrow(facts) catch found { fail @explain(facts, state, calendar, found) }
  prove every i in 0..@points.size { is_settled(evidence, @points[i], ticks[i]) } by {
    ticks_are_settled(self, evidence, facts, i, ticks[i])
  }

  ticks
}
