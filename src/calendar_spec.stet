// What calendar's claims mean. This is rule 5 of NOTES.md, in terms of what the curators wrote, and
// uses none of the code that it judges.
part of calendar

pub type Scales = SpecMap<Name, Definition>

// Every boundary leads to a date, and every period is in its place.
pub spec fn fit_together(scales: Scales) -> Bool {
  opaque
  every scale: Name { scale_fits(scales, scale) }
}

spec fn scale_fits(scales: Scales, scale: Name) -> Bool {
  opaque
  periods = scales.get(scale)?.periods else return true
  boundaries_have_dates(scales, scale)
    and periods_have_extents(scales, scale)
    and children_are_inside(scales, scale, periods)
    and none_is_its_own_ancestor(periods)
    and siblings_are_apart(scales, scale, periods)
}

spec fn boundaries_have_dates(scales: Scales, scale: Name) -> Bool {
  every it: BoundaryRef {
    if it.scale == scale and tie_in(scales, it) is not none {
      any date: Date { leads_to(scales, it, date) }
    }
  }
}

// An Extent starts before it ends.
spec fn periods_have_extents(scales: Scales, scale: Name) -> Bool {
  every it: PeriodRef {
    if it.scale == scale and period_in(scales, it) is not none {
      any extent: Extent { runs_over(scales, it, extent) }
    }
  }
}

spec fn children_are_inside(scales: Scales, scale: Name, periods: Map<Name, Period>) -> Bool {
  every child, it in periods {
    if it.parent is some(parent) {
      periods.has(parent)
        and lies_inside(
          scales,
          PeriodRef { scale, period: child },
          PeriodRef { scale, period: parent },
        )
    }
  }
}

spec fn lies_inside(scales: Scales, child: PeriodRef, parent: PeriodRef) -> Bool {
  every inner: Extent {
    every outer: Extent {
      if runs_over(scales, child, inner) and runs_over(scales, parent, outer) {
        outer.end.ma() <= inner.end.ma() and inner.start.ma() <= outer.start.ma()
      }
    }
  }
}

spec fn siblings_are_apart(scales: Scales, scale: Name, periods: Map<Name, Period>) -> Bool {
  every a, one in periods {
    every b, other in periods {
      if a != b and one.parent == other.parent {
        are_apart(scales, PeriodRef { scale, period: a }, PeriodRef { scale, period: b })
      }
    }
  }
}

spec fn are_apart(scales: Scales, a: PeriodRef, b: PeriodRef) -> Bool {
  every one: Extent {
    every other: Extent {
      if runs_over(scales, a, one) and runs_over(scales, b, other) {
        one.start.ma() <= other.end.ma() or other.start.ma() <= one.end.ma()
      }
    }
  }
}

spec fn none_is_its_own_ancestor(periods: Map<Name, Period>) -> Bool {
  every name, _ in periods { has_top(periods, name) }
}

// Any number of them, however large.
spec data Steps { count: Int }

// Going from parent to parent comes to an end.
spec fn has_top(periods: Map<Name, Period>, name: Name) -> Bool {
  opaque
  any steps: Steps { has_top_within(periods, name, steps.count) }
}

spec fn has_top_within(periods: Map<Name, Period>, name: Name, steps: Int) -> Bool {
  decreases steps

  if steps <= 0 { return false }
  parent = periods.get(name)?.parent else return true
  has_top_within(periods, parent, steps - 1)
}

// The period is defined, and its boundaries lead to the two ends of this extent.
pub spec fn runs_over(scales: Scales, name: PeriodRef, extent: Extent) -> Bool {
  opaque
  period_in(scales, name) is some(period)
    and leads_to(scales, BoundaryRef { scale: name.scale, boundary: period.start }, extent.start)
    and leads_to(scales, BoundaryRef { scale: name.scale, boundary: period.end }, extent.end)
}

// Going from tie to tie ends at this date.
spec fn leads_to(scales: Scales, boundary: BoundaryRef, date: Date) -> Bool {
  opaque
  any steps: Steps { date_within(scales, boundary, steps.count) == date }
}

spec fn date_within(scales: Scales, boundary: BoundaryRef, steps: Int) -> Date? {
  decreases steps

  if steps <= 0 { return none }
  match try tie_in(scales, boundary) {
    :ma(ma) => :exact(ma)
    :about(bar) => :estimate(Estimate { boundary, bar })
    :same_as(next) => date_within(scales, next, steps - 1)
  }
}

spec fn tie_in(scales: Scales, name: BoundaryRef) -> Tie? {
  (try scales.get(name.scale)).boundaries.get(name.boundary)
}

spec fn period_in(scales: Scales, name: PeriodRef) -> Period? {
  (try scales.get(name.scale)).periods.get(name.period)
}

// The calendar has just the dates and the extents that follow from these scales.
pub spec fn Calendar.follows(self, scales: Scales) -> Bool {
  identical(@scales(), scales)
    and (every it: BoundaryRef {
      every date: Date { (@dates.get(it) == date) == leads_to(scales, it, date) }
    })
    and every it: PeriodRef {
      every extent: Extent {
        (@extents.get(it) == extent) == runs_over(scales, it, extent)
      }
    }
}

pub spec fn are_siblings(scales: Scales, a: PeriodRef, b: PeriodRef) -> Bool {
  a != b
    and a.scale == b.scale
    and period_in(scales, a) is some(one)
    and period_in(scales, b) is some(other)
    and one.parent == other.parent
}

// With the boundaries at this timeline's dates, every period still starts before it ends and lies
// inside its parent, and siblings don't overlap and keep the order that `ma` gives them.
pub spec fn are_in_shape(scales: Scales, timeline: Timeline) -> Bool {
  opaque
  every name: PeriodRef { period_is_in_place(scales, name, timeline) }
}

spec fn period_is_in_place(scales: Scales, name: PeriodRef, timeline: Timeline) -> Bool {
  opaque
  parent = period_in(scales, name)?.parent
  every own: Extent {
    if runs_over(scales, name, own) {
      timeline.date(own.end) < timeline.date(own.start) and every other: PeriodRef {
        every its: Extent {
          if other.scale == name.scale and runs_over(scales, other, its) {
            (if parent == other.period { stays_inside(own, its, timeline) })
              and if period_in(scales, other)?.parent == parent { stays_older(own, its, timeline) }
          }
        }
      }
    }
  }
}

spec fn stays_inside(inner: Extent, outer: Extent, timeline: Timeline) -> Bool {
  timeline.date(outer.end) <= timeline.date(inner.end)
    and timeline.date(inner.start) <= timeline.date(outer.start)
}

// If the one is the older by `ma`, it ends before the other starts, or just then.
spec fn stays_older(one: Extent, other: Extent, timeline: Timeline) -> Bool {
  if other.start.ma() <= one.end.ma() { timeline.date(other.start) <= timeline.date(one.end) }
}
