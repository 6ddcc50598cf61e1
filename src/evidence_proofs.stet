// Lemmas on how the catalog stays consistent when a change checks only some of its specimens.
part of evidence

// In any old reading, the scales and each statement are still true, or can be mended.
pub spec fn Evidence.is_checked_since(self, earlier: Evidence) -> Bool {
  (identical(@scales, earlier.scales) or @can_mend_scales())
    and every key: StatementKey { @can_mend(:specimen(key.0)) or @asks_no_more(earlier, key) }
}

pub spec fn Evidence.can_mend_scales(self) -> Bool {
  (any it: Estimate { @can_mend(:boundary(it)) })
    or every timeline: Timeline { keep_shape(@scales, timeline) }
}

// The statement no longer counts, or else it means what it did.
pub spec fn Evidence.asks_no_more(self, earlier: Evidence, key: StatementKey) -> Bool {
  opaque
  said = @standing(key) else return true
  earlier.standing(key) == said and match said {
    :named(period) => every it: Extent {
      if runs_over(earlier.scales, period, it) { runs_over(@scales, period, it) }
    }
    :measured(_) | :older_than(_) => true
  }
}

pub proof fn stays_consistent(earlier: Evidence, later: Evidence) {
  require later.is_checked_since(earlier)
  claim if earlier.is_consistent() { later.is_consistent() }

  prove every timeline: Timeline {
    if earlier.allows(timeline) { later.is_consistent() }
  } by {
    if keep_shape(later.scales, timeline) {
      mend_the_rest(later, timeline, 0)
    } else {
      mend_scales_first(later, timeline)
    }
  }
}

proof fn mend_scales_first(evidence: Evidence, was: Timeline) {
  require was.is_within_limits(), any it: Estimate { evidence.can_mend(:boundary(it)) }
  require every key: StatementKey {
    evidence.holds(key, was) or evidence.can_mend(:specimen(key.0))
  }

  claim evidence.is_consistent()

  prove every it: Estimate {
    every now: Timeline {
      if evidence.mends(was, :boundary(it), now) { evidence.is_consistent() }
    }
  } by {
    if evidence.mends(was, :boundary(it), now) { mend_the_rest(evidence, now, 0) }
  }
}

// Mends one statement after another. The first `done` are already true.
proof fn mend_the_rest(evidence: Evidence, was: Timeline, done: Int) {
  spec keys = evidence.statements.keys()

  require was.is_within_limits(), keep_shape(evidence.scales, was), 0 <= done <= keys.size
  require every key: StatementKey {
    evidence.holds(key, was) or evidence.can_mend(:specimen(key.0))
  }

  require every i in 0..done { evidence.holds(keys[i], was) }
  decreases keys.size - done

  claim evidence.is_consistent()

  if done == keys.size {
    // Every statement is true by now.
    prove evidence.allows(was)
  } else if evidence.holds(keys[done], was) {
    mend_the_rest(evidence, was, done + 1)
  } else {
    key = keys[done]
    prove every now: Timeline {
      if evidence.mends(was, :specimen(key.0), now) { evidence.is_consistent() }
    } by {
      mend_the_rest(evidence, now, done + 1)
    }
  }
}

// Rounding a specimen's ticks outward gives just the years that it could be from.
pub proof fn rounds_to_range(evidence: Evidence, number: Name, ticks: Ticks) {
  require evidence.gives_ticks(:specimen(number), ticks),
    ticks.last < 13_800_000_000 * ticks_per_year
  claim evidence.gives_range(number, ticks.whole_years())

  span = ticks.whole_years()
  prove every it: Timeline {
    if evidence.allows(it) { ticks.has(it.age(number)) }
  } by {
    prove evidence.allows_tick(:specimen(number), it.age(number))
  }

  prove every year: Int {
    if span.min_ma.units <= year < span.max_ma.units { evidence.allows_year(number, year) }
  } by {
    prove evidence.allows_tick(:specimen(number), max(ticks.first, year * ticks_per_year))
  }
}

// Every reading puts the boundary within these ticks, and some put it at each end.
pub spec fn Evidence.gives_date(self, date: Date, ticks: Ticks) -> Bool {
  (every it: Timeline {
    if @allows(it) { ticks.has(it.date(date)) }
  })
    and (any it: Timeline { @allows(it) and it.date(date) == ticks.first })
    and any it: Timeline { @allows(it) and it.date(date) == ticks.last }
}

pub proof fn ticks_give_date(evidence: Evidence, estimate: Estimate, ticks: Ticks) {
  require evidence.gives_ticks(:boundary(estimate), ticks)
  claim evidence.gives_date(:estimate(estimate), ticks)

  prove every it: Timeline {
    if evidence.allows(it) { ticks.has(it.at(:boundary(estimate))) }
  } by {
    prove evidence.allows_tick(:boundary(estimate), it.at(:boundary(estimate)))
  }

  prove evidence.allows_tick(:boundary(estimate), ticks.first)
  prove evidence.allows_tick(:boundary(estimate), ticks.last)
}
