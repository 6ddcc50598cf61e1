// What it means to rename a period, and lemmas on what that leaves as it was.
part of calendar

// The scales differ only by this rename in one of them.
pub spec fn differ_by(was: Scales, now: Scales, scale: Name, rename: Rename) -> Bool {
  opaque
  (every it: BoundaryRef { tie_in(now, it) == tie_in(was, it) }) and every it: PeriodRef {
    period_in(now, rename.swap_in(scale, it))
      == if it.scale == scale { rename.swap_parent(period_in(was, it)) } else { period_in(was, it) }
  }
}

proof fn rename_keeps_period(was: Scales, now: Scales, scale: Name, rename: Rename, it: PeriodRef) {
  require differ_by(was, now, scale, rename)
  claim period_in(now, rename.swap_in(scale, it))
    == if it.scale == scale { rename.swap_parent(period_in(was, it)) } else { period_in(was, it) }
}

// Every boundary leads to the date that it did.
pub spec fn have_same_dates(was: Scales, now: Scales) -> Bool {
  every it: BoundaryRef {
    every date: Date { leads_to(now, it, date) == leads_to(was, it, date) }
  }
}

pub proof fn rename_keeps_dates(was: Scales, now: Scales, scale: Name, rename: Rename) {
  require differ_by(was, now, scale, rename)
  claim have_same_dates(was, now)

  prove every it: BoundaryRef {
    every steps: Steps {
      date_within(now, it, steps.count) == date_within(was, it, steps.count)
    }
  } by {
    follows_same_ties(was, now, it, steps.count)
  }
}

proof fn follows_same_ties(was: Scales, now: Scales, boundary: BoundaryRef, steps: Int) {
  require every it: BoundaryRef { tie_in(now, it) == tie_in(was, it) }
  decreases steps
  claim date_within(now, boundary, steps) == date_within(was, boundary, steps)

  if steps > 0 and tie_in(was, boundary) is some(:same_as(next)) {
    follows_same_ties(was, now, next, steps - 1)
  }
}

pub proof fn rename_keeps_extent(
  was: Scales,
  now: Scales,
  scale: Name,
  rename: Rename,
  name: PeriodRef,
) {
  require differ_by(was, now, scale, rename)
  claim every it: Extent {
    runs_over(now, name, it) == runs_over(was, rename.swap_in(scale, name), it)
  }

  rename_keeps_dates(was, now, scale, rename)
}

pub proof fn rename_keeps_scales_in_shape(
  was: Scales,
  now: Scales,
  scale: Name,
  rename: Rename,
  timeline: Timeline,
) {
  require differ_by(was, now, scale, rename), are_in_shape(was, timeline)
  claim are_in_shape(now, timeline)

  prove every name: PeriodRef { period_is_in_place(now, name, timeline) } by {
    rename_keeps_period_in_place(was, now, scale, rename, name, timeline)
  }
}

proof fn rename_keeps_period_in_place(
  was: Scales,
  now: Scales,
  scale: Name,
  rename: Rename,
  name: PeriodRef,
  timeline: Timeline,
) {
  require differ_by(was, now, scale, rename), are_in_shape(was, timeline)
  claim period_is_in_place(now, name, timeline)

  earlier = rename.swap_in(scale, name)
  prove period_is_in_place(was, earlier, timeline)
  rename_keeps_extent(was, now, scale, rename, name)
  rename_keeps_period(was, now, scale, rename, earlier)
  prove every other: PeriodRef {
    every own: Extent {
      every its: Extent {
        if runs_over(now, name, own) and other.scale == name.scale and runs_over(now, other, its) {
          (if period_in(now, name)?.parent == other.period { stays_inside(own, its, timeline) })
            and if period_in(now, other)?.parent == period_in(now, name)?.parent {
              stays_older(own, its, timeline)
            }
        }
      }
    }
  } by {
    rename_keeps_extent(was, now, scale, rename, other)
    rename_keeps_period(was, now, scale, rename, rename.swap_in(scale, other))
  }
}

pub proof fn rename_keeps_all_fitting(was: Scales, now: Scales, scale: Name, rename: Rename) {
  require differ_by(was, now, scale, rename), fit_together(was)
  claim fit_together(now)

  prove every it: Name { scale_fits(now, it) } by {
    rename_keeps_one_scale_fitting(was, now, scale, rename, it)
  }
}

proof fn rename_keeps_one_scale_fitting(
  was: Scales,
  now: Scales,
  scale: Name,
  rename: Rename,
  own: Name,
) {
  require differ_by(was, now, scale, rename), scale_fits(was, own)
  claim scale_fits(now, own)

  if now.get(own)?.periods is some(periods) {
    rename_keeps_dates(was, now, scale, rename)
    prove boundaries_have_dates(now, own)
    prove every it: PeriodRef {
      if it.scale == own and period_in(now, it) is not none {
        any extent: Extent { runs_over(now, it, extent) }
      }
    } by {
      rename_keeps_extent(was, now, scale, rename, it)
      rename_keeps_period(was, now, scale, rename, rename.swap_in(scale, it))
    }

    prove every child, it in periods {
      if it.parent is some(parent) {
        periods.has(parent)
          and lies_inside(
            now,
            PeriodRef { scale: own, period: child },
            PeriodRef { scale: own, period: parent },
          )
      }
    } by {
      if it.parent is some(parent) {
        rename_keeps_pair(
          was,
          now,
          scale,
          rename,
          PeriodRef { scale: own, period: child },
          PeriodRef { scale: own, period: parent },
        )
      }
    }

    prove every a, one in periods {
      every b, other in periods {
        if a != b and one.parent == other.parent {
          are_apart(now, PeriodRef { scale: own, period: a }, PeriodRef { scale: own, period: b })
        }
      }
    } by {
      rename_keeps_pair(
        was,
        now,
        scale,
        rename,
        PeriodRef { scale: own, period: a },
        PeriodRef { scale: own, period: b },
      )
    }

    prove every name, _ in periods { has_top(periods, name) } by {
      earlier = rename.swap_in(scale, PeriodRef { scale: own, period: name })
      rename_keeps_period(was, now, scale, rename, earlier)
      if was.get(own)?.periods is some(before) {
        prove has_top(before, earlier.period)
        prove every steps: Steps {
          if has_top_within(before, earlier.period, steps.count) {
            has_top_within(periods, name, steps.count)
          }
        } by {
          rename_keeps_top(was, now, scale, rename, earlier, steps.count)
        }
      }
    }
  }
}

proof fn rename_keeps_pair(
  was: Scales,
  now: Scales,
  scale: Name,
  rename: Rename,
  a: PeriodRef,
  b: PeriodRef,
) {
  require differ_by(was, now, scale, rename), scale_fits(was, a.scale), a.scale == b.scale
  claim if period_in(now, a)?.parent == b.period {
    period_in(now, b) is not none and lies_inside(now, a, b)
  }

  claim if are_siblings(now, a, b) { are_apart(now, a, b) }

  rename_keeps_extent(was, now, scale, rename, a)
  rename_keeps_extent(was, now, scale, rename, b)
  rename_keeps_period(was, now, scale, rename, rename.swap_in(scale, a))
  rename_keeps_period(was, now, scale, rename, rename.swap_in(scale, b))
}

proof fn rename_keeps_top(
  was: Scales,
  now: Scales,
  scale: Name,
  rename: Rename,
  name: PeriodRef,
  steps: Int,
) {
  require differ_by(was, now, scale, rename)
  decreases steps
  claim if was.get(name.scale)?.periods is some(before)
      and now.get(name.scale)?.periods is some(after) {
    has_top_within(after, rename.swap_in(scale, name).period, steps)
      == has_top_within(before, name.period, steps)
  }

  if steps > 0 and period_in(was, name)?.parent is some(parent) {
    rename_keeps_top(was, now, scale, rename, PeriodRef { ..name, period: parent }, steps - 1)
  }
}

// In scales that fit together, every parent is defined.
pub proof fn has_its_parents(scales: Scales, scale: Name) {
  require fit_together(scales)
  claim if scales.get(scale)?.periods is some(periods) {
    every _, it in periods {
      if it.parent is some(parent) { periods.has(parent) }
    }
  }
}

pub spec fn is_defined(scales: Scales, name: PeriodRef) -> Bool {
  period_in(scales, name) is not none
}
