// Lemmas on how the catalog stays consistent when a change checks only some of its specimens.
part of evidence

// In any old reading, the scales and each statement are still true, or can be mended.
pub spec fn Evidence.is_checked_since(self, earlier: Evidence) -> Bool {
  (identical(@scales, earlier.scales) or @can_mend_scales())
    and every key: StatementKey { @can_mend(:specimen(key.0)) or @asks_no_more(earlier, key) }
}

pub spec fn Evidence.can_mend_scales(self) -> Bool {
  (any it: Estimate { @can_mend(:boundary(it)) })
    or every timeline: Timeline { are_in_shape(@scales, timeline) }
}

// The statement no longer counts, or else it means what it did.
pub spec fn Evidence.asks_no_more(self, earlier: Evidence, key: StatementKey) -> Bool {
  opaque
  said = @standing(key) else return true
  earlier.standing(key) == said and match said {
    :named(period) => every it: Extent {
      if runs_over(earlier.scales, period, it) { runs_over(@scales, period, it) }
    }
    :measured(_) | :older_than(_) => true
  }
}

pub proof fn stays_consistent(earlier: Evidence, later: Evidence) {
  require later.is_checked_since(earlier)
  claim if earlier.is_consistent() { later.is_consistent() }

  prove every timeline: Timeline {
    if earlier.allows(timeline) { later.is_consistent() }
  } by {
    if are_in_shape(later.scales, timeline) {
      mend_the_rest(later, timeline, 0)
    } else {
      mend_scales_first(later, timeline)
    }
  }
}

proof fn mend_scales_first(evidence: Evidence, was: Timeline) {
  require was.is_within_limits(), any it: Estimate { evidence.can_mend(:boundary(it)) }
  require every key: StatementKey {
    evidence.holds(key, was) or evidence.can_mend(:specimen(key.0))
  }

  claim evidence.is_consistent()

  prove every it: Estimate {
    every now: Timeline {
      if evidence.mends(was, :boundary(it), now) { evidence.is_consistent() }
    }
  } by {
    if evidence.mends(was, :boundary(it), now) { mend_the_rest(evidence, now, 0) }
  }
}

// Mends one statement after another. The first `done` are already true.
proof fn mend_the_rest(evidence: Evidence, was: Timeline, done: Int) {
  spec keys = evidence.statements.keys()

  require was.is_within_limits(), are_in_shape(evidence.scales, was), 0 <= done <= keys.size
  require every key: StatementKey {
    evidence.holds(key, was) or evidence.can_mend(:specimen(key.0))
  }

  require every i in 0..done { evidence.holds(keys[i], was) }
  decreases keys.size - done

  claim evidence.is_consistent()

  if done == keys.size {
    // Every statement is true by now.
    prove evidence.allows(was)
  } else if evidence.holds(keys[done], was) {
    mend_the_rest(evidence, was, done + 1)
  } else {
    key = keys[done]
    prove every now: Timeline {
      if evidence.mends(was, :specimen(key.0), now) { evidence.is_consistent() }
    } by {
      mend_the_rest(evidence, now, done + 1)
    }
  }
}

// Rounding a specimen's ticks outward gives just the years that it could be from.
pub proof fn rounds_to_range(evidence: Evidence, number: Name, ticks: Ticks) {
  require evidence.gives_ticks(:specimen(number), ticks),
    ticks.last < 13_800_000_000 * ticks_per_year
  claim evidence.gives_range(number, ticks.whole_years())

  span = ticks.whole_years()
  prove every it: Timeline {
    if evidence.allows(it) { ticks.has(it.age(number)) }
  }

  prove every year: Int {
    if span.min_ma.units <= year < span.max_ma.units { evidence.allows_year(number, year) }
  } by {
    prove evidence.allows_tick(:specimen(number), max(ticks.first, year * ticks_per_year))
  }
}

// Every reading puts the point within its ticks, and some put it at each end.
pub proof fn reaches_its_ends(evidence: Evidence, point: Point, ticks: Ticks) {
  require evidence.gives_ticks(point, ticks)
  claim every it: Timeline {
    if evidence.allows(it) { ticks.has(it.at(point)) }
  }

  claim any it: Timeline { evidence.allows(it) and it.at(point) == ticks.first }
  claim any it: Timeline { evidence.allows(it) and it.at(point) == ticks.last }

  prove evidence.allows_tick(point, ticks.first) and evidence.allows_tick(point, ticks.last)
}

// Makes every point older than in `early` by the same amount, but stops each at its age in `late`.
// Only the first `count` points that `late` lists are moved so far.
spec fn shifted(early: Timeline, late: Timeline, shift: Int, count: Int) -> Timeline {
  opaque

  spec points = late.ticks.keys()

  require 0 <= count <= points.size, early.is_within_limits(), shift >= 0
  decreases count

  claim every point: Point {
    result.at(point)
      == if points[..count].has(point) {
        min(early.at(point) + shift, late.at(point))
      } else {
        point.kind().limits().first
      }
  }

  if count == 0 { return Timeline { ticks: SpecMap<Point, Int>() } }
  last = late.ticks.keys()[count - 1]
  Timeline {
    ticks: shifted(early, late, shift, count - 1).ticks
      .with_entry(last, min(early.at(last) + shift, late.at(last))),
  }
}

spec fn blend(early: Timeline, late: Timeline, shift: Int) -> Timeline {
  opaque

  require early.is_within_limits(), shift >= 0
  claim every point: Point {
    result.at(point) == min(early.at(point) + shift, late.at(point))
  }

  shifted(early, late, shift, late.ticks.keys().size)
}

// Every fact says that one thing is older than another, and a blend keeps all that both readings
// do.
proof fn blend_is_allowed(evidence: Evidence, early: Timeline, late: Timeline, shift: Int) {
  require evidence.allows(early), evidence.allows(late), shift >= 0

  spec now = blend(early, late, shift)
  claim evidence.allows(now)
  claim every date: Date {
    now.date(date) == min(early.date(date) + shift, late.date(date))
  }

  claim every number: Name {
    now.age(number) == min(early.age(number) + shift, late.age(number))
  }

  prove every date: Date {
    now.date(date) == min(early.date(date) + shift, late.date(date))
  }

  prove are_in_shape(evidence.scales, now)
  prove every key: StatementKey { evidence.holds(key, now) } by {
    if evidence.standing(key) is some(:named(period)) { has_one_extent(evidence.scales, period) }
  }
}

// If a specimen may be on either side of a boundary, it may be right at it.
pub proof fn may_be_level(
  evidence: Evidence,
  number: Name,
  date: Date,
  younger: Timeline,
  older: Timeline,
) {
  require evidence.allows(younger), younger.age(number) < younger.date(date)
  require evidence.allows(older), older.age(number) >= older.date(date)
  claim any it: Timeline { evidence.allows(it) and it.age(number) == it.date(date) }

  blend_is_allowed(evidence, younger, older, 0)
  both = blend(younger, older, 0)
  if both.age(number) < both.date(date) {
    blend_is_allowed(evidence, both, older, older.date(date) - both.age(number))
  } else {
    blend_is_allowed(evidence, both, younger, younger.age(number) - both.date(date))
  }
}
