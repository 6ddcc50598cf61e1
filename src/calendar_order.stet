// The order that the periods put on their boundaries' true dates, wherever in their error bars
// those lie.
part of calendar

// One edge of a period.
pub data Mark { period: PeriodRef, edge: Edge, date: Date }

// One edge is older than another. That's always so by `ma`, which the calendar has checked.
pub data Precedence { younger: Mark, older: Mark, gap: Gap }
  where younger.date.ma().units + gap <= older.date.ma().units

// The estimates that the boundaries lead to, each as often as it's led to.
pub fn Calendar.estimates(self) -> List<Estimate> {
  claim if result.is_empty() { @is_exact() }

  var estimates = List<Estimate>()
  for _, date in @dates {
    if date is :estimate(it) { estimates.push(it) }
  }

  estimates
}

// The periods that start or end at an estimate.
pub fn Calendar.inexact_periods(self) -> List<PeriodRef> {
  claim every it: PeriodRef {
    if @extent(it) is some(extent) and not extent.is_exact() { result.has(it) }
  }

  @extents.keys().filter(period => @extent(period) is some(it) and not it.is_exact())
}

pub fn Calendar.precedences(self) -> List<Precedence> {
  proved require @follows(@scales())
  claim every timeline: Timeline {
    all_hold(result, timeline) == are_in_shape(@scales(), timeline)
  }

  var precedences = List<Precedence>()
  for scale, definition in @definitions {
    invariant every timeline: Timeline {
      all_hold(precedences, timeline) == every done, _ in @definitions {
        _rest.has(done) or one_scale_is_in_shape(@scales(), done, timeline)
      }
    }

    precedences = joined(precedences, @scale_precedences(scale, definition.periods))
  }

  precedences
}

fn Calendar.scale_precedences(self, scale: Name, periods: Map<Name, Period>) -> List<Precedence> {
  proved require @follows(@scales())
  proved require every period: Name {
    period_in(@scales(), PeriodRef { scale, period }) == periods.get(period)
  }

  claim every timeline: Timeline {
    all_hold(result, timeline) == one_scale_is_in_shape(@scales(), scale, timeline)
  }

  families = families_of(scale, periods)
  var precedences = List<Precedence>()
  for parent, family in families {
    invariant every timeline: Timeline {
      all_hold(precedences, timeline) == every done, members in families {
        _rest.has(done) or family_is_in_place(@scales(), members, timeline)
      }
    }

    outer: PeriodRef? = if parent is some(period) { PeriodRef { scale, period } } else { none }
    own = @family_precedences(outer, family)
    prove every timeline: Timeline {
      all_hold(own, timeline) == family_is_in_place(@scales(), family, timeline)
    } by {
      family_holds_just_when_in_place(self, scale, parent, outer, family, timeline)
    }

    precedences = joined(precedences, own)
  }

  prove every timeline: Timeline {
    every name: PeriodRef {
      if all_hold(precedences, timeline) and name.scale == scale {
        period_is_in_place(@scales(), name, timeline)
      }
    }
  } by {
    if periods.get(name.period) is some(it) {
      prove families.get(it.parent) is some(family)
        and family.has(name)
        and family_is_in_place(@scales(), family, timeline)
    }
  }

  precedences
}

fn joined(take precedences: List<Precedence>, take more: List<Precedence>) -> List<Precedence> {
  claim every timeline: Timeline {
    all_hold(result, timeline) == (all_hold(old precedences, timeline) and all_hold(more, timeline))
  }

  precedences.append(more)
  precedences
}

// Each sibling is only compared with the next, since the rest follows.
fn Calendar.family_precedences(self, parent: PeriodRef?, family: [PeriodRef]) -> List<Precedence> {
  claim every name in family { @extents.has(name) }
  claim every timeline: Timeline {
    all_hold(result, timeline) == @family_holds(parent, family, timeline)
  }

  youngest_first = family.sorted_by(name => @dated(name).end.ma())
  var precedences = List<Precedence>()
  for i in 0..youngest_first.size {
    invariant @are_in_sequence(youngest_first, i)
    invariant every timeline: Timeline {
      all_hold(precedences, timeline)
        == every k in 0..i { @member_holds(parent, youngest_first, k, timeline) }
    }

    precedences = joined(precedences, @member_precedences(parent, youngest_first, i))
  }

  prove every name in family { youngest_first.has(name) }
  prove every name in youngest_first { family.has(name) }
  prove every timeline: Timeline {
    all_hold(precedences, timeline) == @family_holds(parent, youngest_first, timeline)
  } by {
    neighbors_are_enough(self, parent, youngest_first, timeline)
  }

  precedences
}

fn Calendar.member_precedences(
  self,
  parent: PeriodRef?,
  family: [PeriodRef],
  i: Size,
) -> List<Precedence> {
  proved require i < family.size
  claim @extents.has(family[i]) and @follows_sibling(family, i)
  claim every timeline: Timeline {
    all_hold(result, timeline) == @member_holds(parent, family, i, timeline)
  }

  (start, end) = (@mark(family[i], :start), @mark(family[i], :end))
  var precedences: List<Precedence> = [Precedence { younger: end, older: start, gap: 1 }]
  if parent is some(outer) {
    precedences.push(Precedence { younger: @mark(outer, :end), older: end, gap: 0 })
    precedences.push(Precedence { younger: start, older: @mark(outer, :start), gap: 0 })
  }

  if i > 0 {
    precedences.push(Precedence { younger: @mark(family[i - 1], :start), older: end, gap: 0 })
  }

  precedences
}

fn Calendar.mark(self, period: PeriodRef, edge: Edge) -> Mark {
  extent = @dated(period)
  Mark { period, edge, date: if edge == :start { extent.start } else { extent.end } }
}
