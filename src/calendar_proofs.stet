// The lemmas and working terms behind calendar's claims.
part of calendar

pub spec fn Calendar.scales(self) -> Scales { SpecMap.of(@definitions.value) }

// Each date so far is the only one that its boundary leads to.
spec fn dates_are_right(scales: Scales, dates: Map<BoundaryRef, Date>) -> Bool {
  every boundary, known in dates {
    every date: Date { leads_to(scales, boundary, date) == (date == known) }
  }
}

spec fn extents_are_right(scales: Scales, extents: Map<PeriodRef, Extent>) -> Bool {
  every name, known in extents {
    every extent: Extent { runs_over(scales, name, extent) == (extent == known) }
  }
}

spec fn Calendar.is_right_so_far(self) -> Bool {
  dates_are_right(@scales(), @dates) and extents_are_right(@scales(), @extents)
}

spec fn Calendar.extends(self, earlier: Calendar) -> Bool {
  identical(@definitions, earlier.definitions)
    and (every it: BoundaryRef {
      if earlier.dates.has(it) { @dates.has(it) }
    })
    and every it: PeriodRef {
      if earlier.extents.has(it) { @extents.has(it) }
    }
}

spec fn Calendar.has_dates_of(self, scale: Name) -> Bool {
  every it: BoundaryRef {
    if it.scale == scale and tie_in(@scales(), it) is not none { @dates.has(it) }
  }
}

spec fn Calendar.has_extents_of(self, scale: Name) -> Bool {
  every it: PeriodRef {
    if it.scale == scale and period_in(@scales(), it) is not none { @extents.has(it) }
  }
}

// The scale's extents are those of just these periods.
spec fn Calendar.has_just(self, scale: Name, periods: Map<Name, Period>) -> Bool {
  every period: Name {
    @extents.has(PeriodRef { scale, period }) == periods.has(period)
  }
}

spec fn lead_alike(scales: Scales, a: BoundaryRef, b: BoundaryRef) -> Bool {
  every date: Date { leads_to(scales, a, date) == leads_to(scales, b, date) }
}

proof fn follow_one_tie(scales: Scales, boundary: BoundaryRef) {
  claim every date: Date {
    leads_to(scales, boundary, date) == match tie_in(scales, boundary) {
      none => false
      some(:ma(own)) => date == :exact(own)
      some(:about(bar)) => date == :estimate(Estimate { boundary, bar })
      some(:same_as(next)) => leads_to(scales, next, date)
    }
  }

  if tie_in(scales, boundary) is some(:ma(_) | :about(_)) {
    prove date_within(scales, boundary, Steps { count: 1 }.count) is not none
  }

  if tie_in(scales, boundary) is some(:same_as(next)) {
    prove every steps: Steps {
      if date_within(scales, next, steps.count) is some(date) { leads_to(scales, boundary, date) }
    } by {
      leads_in(scales, boundary, Steps { count: steps.count + 1 })
    }

    prove every steps: Steps {
      if date_within(scales, boundary, steps.count) is some(date) { leads_to(scales, next, date) }
    } by {
      leads_in(scales, next, Steps { count: steps.count - 1 })
    }
  }

  leads_in(scales, boundary, Steps { count: 1 })
}

proof fn leads_in(scales: Scales, boundary: BoundaryRef, steps: Steps) {
  claim if date_within(scales, boundary, steps.count) is some(date) {
    leads_to(scales, boundary, date)
  }
}

// Each of these boundaries is tied to another of them, or to `last`.
spec fn ties_stay_in(scales: Scales, followed: Map<BoundaryRef, Tie>, last: BoundaryRef) -> Bool {
  every boundary, _ in followed {
    tie_in(scales, boundary) is some(:same_as(next)) and (next == last or followed.has(next))
  }
}

proof fn ring_has_no_date(scales: Scales, ring: Map<BoundaryRef, Tie>, last: BoundaryRef) {
  require ties_stay_in(scales, ring, last), ring.has(last)
  claim every steps: Steps { date_within(scales, last, steps.count) is none } by {
    go_round_ties(scales, ring, last, last, steps.count)
  }
}

proof fn go_round_ties(
  scales: Scales,
  ring: Map<BoundaryRef, Tie>,
  last: BoundaryRef,
  at: BoundaryRef,
  steps: Int,
) {
  require ties_stay_in(scales, ring, last), ring.has(last), ring.has(at)
  decreases steps
  claim date_within(scales, at, steps) is none

  if steps > 0 and tie_in(scales, at) is some(:same_as(next)) {
    go_round_ties(scales, ring, last, next, steps - 1)
  }
}

proof fn follow_one_parent(periods: Map<Name, Period>, name: Name) {
  claim has_top(periods, name)
    == if periods.get(name)?.parent is some(parent) { has_top(periods, parent) } else { true }

  has_top_in(periods, name, Steps { count: 1 })
  if periods.get(name)?.parent is some(parent) {
    prove every steps: Steps {
      if has_top_within(periods, parent, steps.count) { has_top(periods, name) }
    } by {
      has_top_in(periods, name, Steps { count: steps.count + 1 })
    }

    prove every steps: Steps {
      if has_top_within(periods, name, steps.count) { has_top(periods, parent) }
    } by {
      has_top_in(periods, parent, Steps { count: steps.count - 1 })
    }
  }
}

proof fn has_top_in(periods: Map<Name, Period>, name: Name, steps: Steps) {
  claim if has_top_within(periods, name, steps.count) { has_top(periods, name) }
}

// Each of these periods is nested in another of them, or in `last`.
spec fn parents_stay_in(periods: Map<Name, Period>, line: Set<Name>, last: Name) -> Bool {
  every name in line {
    periods.get(name)?.parent is some(parent) and (parent == last or line.has(parent))
  }
}

proof fn ring_has_no_top(periods: Map<Name, Period>, ring: Set<Name>, last: Name) {
  require parents_stay_in(periods, ring, last), ring.has(last)
  claim every steps: Steps { not has_top_within(periods, last, steps.count) } by {
    go_round_parents(periods, ring, last, last, steps.count)
  }
}

proof fn go_round_parents(
  periods: Map<Name, Period>,
  ring: Set<Name>,
  last: Name,
  at: Name,
  steps: Int,
) {
  require parents_stay_in(periods, ring, last), ring.has(last), ring.has(at)
  decreases steps
  claim not has_top_within(periods, at, steps)

  if steps > 0 and periods.get(at)?.parent is some(parent) {
    go_round_parents(periods, ring, last, parent, steps - 1)
  }
}

spec fn are_distinct(names: [PeriodRef]) -> Bool {
  every k in 0..names.size {
    every j in 0..k { names[j] != names[k] }
  }
}

// These are some of the parent's children, each of them once.
spec fn is_family(
  family: [PeriodRef],
  scale: Name,
  periods: Map<Name, Period>,
  parent: Name?,
) -> Bool {
  are_distinct(family) and every it in family {
    it.scale == scale and periods.get(it.period) is some(period) and period.parent == parent
  }
}

pub spec fn Precedence.holds(self, timeline: Timeline) -> Bool {
  timeline.date(@younger.date) + @gap <= timeline.date(@older.date)
}

pub spec fn all_hold(precedences: [Precedence], timeline: Timeline) -> Bool {
  every precedence in precedences { precedence.holds(timeline) }
}

// Without error bars, the calendar's own checks are all that there is to keep.
pub proof fn exact_scales_are_in_shape(calendar: Calendar, scales: Scales, timeline: Timeline) {
  require calendar.follows(scales), fit_together(scales), calendar.is_exact()
  claim are_in_shape(scales, timeline)
}

pub spec fn Calendar.is_exact(self) -> Bool {
  every _, date in @dates { date is :exact(_) }
}

spec fn one_scale_is_in_shape(scales: Scales, scale: Name, timeline: Timeline) -> Bool {
  opaque
  every name: PeriodRef {
    if name.scale == scale { period_is_in_place(scales, name, timeline) }
  }
}

spec fn family_is_in_place(scales: Scales, family: [PeriodRef], timeline: Timeline) -> Bool {
  opaque
  every name in family { period_is_in_place(scales, name, timeline) }
}

// The period starts before it ends, and lies inside its parent.
spec fn Calendar.child_holds(
  self,
  parent: PeriodRef?,
  name: PeriodRef,
  timeline: Timeline,
) -> Bool {
  own = @extents.get(name) else return false
  timeline.date(own.end) < timeline.date(own.start)
    and if parent is some(it) {
      if @extents.get(it) is some(outer) { stays_inside(own, outer, timeline) }
    }
}

spec fn Calendar.pair_holds(self, one: PeriodRef, other: PeriodRef, timeline: Timeline) -> Bool {
  if @extents.get(one) is some(a) and @extents.get(other) is some(b) { stays_older(a, b, timeline) }
}

spec fn Calendar.family_holds(
  self,
  parent: PeriodRef?,
  family: [PeriodRef],
  timeline: Timeline,
) -> Bool {
  opaque
  every one in family {
    @child_holds(parent, one, timeline)
      and every other in family { @pair_holds(one, other, timeline) }
  }
}

spec fn Calendar.member_holds(
  self,
  parent: PeriodRef?,
  family: [PeriodRef],
  i: Int,
  timeline: Timeline,
) -> Bool {
  opaque
  0 <= i < family.size
    and @child_holds(parent, family[i], timeline)
    and if i > 0 { @pair_holds(family[i], family[i - 1], timeline) }
}

// By `ma`, it ends no later than the sibling before it starts.
spec fn Calendar.follows_sibling(self, family: [PeriodRef], i: Int) -> Bool {
  if 0 < i < family.size {
    @extents.get(family[i - 1]) is some(younger)
      and @extents.get(family[i]) is some(older)
      and younger.start.ma() <= older.end.ma()
  }
}

spec fn Calendar.are_in_sequence(self, family: [PeriodRef], count: Int) -> Bool {
  count <= family.size
    and every i in 0..count { @extents.has(family[i]) and @follows_sibling(family, i) }
}

proof fn neighbors_are_enough(
  calendar: Calendar,
  parent: PeriodRef?,
  family: [PeriodRef],
  timeline: Timeline,
) {
  require calendar.are_in_sequence(family, family.size)
  claim calendar.family_holds(parent, family, timeline)
    == every i in 0..family.size { calendar.member_holds(parent, family, i, timeline) }

  if every i in 0..family.size { calendar.member_holds(parent, family, i, timeline) } {
    prove every i in 0..family.size {
      every j in 0..family.size { calendar.pair_holds(family[i], family[j], timeline) }
    } by {
      if j < i { siblings_rise(calendar, parent, family, timeline, j, i) }
    }
  }
}

proof fn siblings_rise(
  calendar: Calendar,
  parent: PeriodRef?,
  family: [PeriodRef],
  timeline: Timeline,
  from: Int,
  to: Int,
) {
  require calendar.are_in_sequence(family, family.size), 0 <= from < to < family.size
  require every i in 0..family.size { calendar.member_holds(parent, family, i, timeline) }
  decreases to
  claim calendar.extents.get(family[from]) is some(younger)
    and calendar.extents.get(family[to]) is some(older)
    and younger.start.ma() <= older.end.ma()
    and timeline.date(younger.start) <= timeline.date(older.end)

  prove calendar.member_holds(parent, family, to, timeline)
  prove calendar.member_holds(parent, family, to - 1, timeline)

  if from < to - 1 {
    siblings_rise(calendar, parent, family, timeline, from, to - 1)
  }
}

proof fn family_holds_just_when_in_place(
  calendar: Calendar,
  scale: Name,
  parent: Name?,
  outer: PeriodRef?,
  family: [PeriodRef],
  timeline: Timeline,
) {
  spec scales = calendar.scales()

  require calendar.follows(scales), every it in family { calendar.extents.has(it) }
  require outer == if parent is some(period) { some(PeriodRef { scale, period }) } else { none }
  require every it: PeriodRef {
    family.has(it)
      == (it.scale == scale and period_in(scales, it) is some(period) and period.parent == parent)
  }

  claim calendar.family_holds(outer, family, timeline)
    == family_is_in_place(scales, family, timeline)

  prove every it, extent in calendar.extents { runs_over(scales, it, extent) }
  prove every one in family {
    if period_is_in_place(scales, one, timeline) { calendar.child_holds(outer, one, timeline) }
  }

  prove every one in family {
    every other in family {
      if period_is_in_place(scales, one, timeline) { calendar.pair_holds(one, other, timeline) }
    }
  }

  prove every one in family {
    if calendar.family_holds(outer, family, timeline) { period_is_in_place(scales, one, timeline) }
  }
}

pub proof fn has_one_extent(scales: Scales, name: PeriodRef) {
  claim every one: Extent {
    every other: Extent {
      if runs_over(scales, name, one) and runs_over(scales, name, other) { one == other }
    }
  }

  prove every it: BoundaryRef {
    every one: Steps {
      every other: Steps {
        if date_within(scales, it, one.count) is some(a)
            and date_within(scales, it, other.count) is some(b) {
          a == b
        }
      }
    }
  } by {
    has_one_date(scales, it, one.count, other.count)
  }
}

proof fn has_one_date(scales: Scales, boundary: BoundaryRef, one: Int, other: Int) {
  decreases one
  claim if date_within(scales, boundary, one) is some(a)
      and date_within(scales, boundary, other) is some(b) {
    a == b
  }

  if one > 0 and tie_in(scales, boundary) is some(:same_as(next)) {
    has_one_date(scales, next, one - 1, other - 1)
  }
}
