// What the stored rows say about ages. The claims on surveys, searches and saved data are written
// in these terms, which use none of the code that they judge.
part evidence_proofs

import ./calendar { are_in_shape, has_one_extent, runs_over, Scales }
import ./facts { Side, tick_of, Ticks, ticks_per_year }
import ./labels { Label }
import ./state { Statement, StatementKey, Withdrawal }
import ./terms { Age, Date, Estimate, Extent, Ma, Name, PeriodRef, Span }
import ./timeline { Point, Timeline }

pub spec fn has_tick(span: Span, age: Int) -> Bool {
  span.min_ma.units * ticks_per_year <= age < span.max_ma.units * ticks_per_year
}

pub spec fn year_of(age: Int) -> Int { age / ticks_per_year }

// A period has its younger edge, and not its older one.
pub spec fn is_in(number: Name, period: Extent, timeline: Timeline) -> Bool {
  timeline.date(period.end) <= timeline.age(number) < timeline.date(period.start)
}

pub spec data Evidence {
  scales: Scales,
  statements: SpecMap<StatementKey, Statement>,
  withdrawals: SpecMap<StatementKey, Withdrawal>,
  moved_labels: SpecMap<Label, Name>,
}

// What a statement says, in the names that the scales have now.
pub spec fn meaning_of(statement: Statement, moved_labels: SpecMap<Label, Name>) -> Age {
  opaque
  :named(recorded) = statement.age else return statement.age
  label = statement.own_label else (recorded.scale, recorded.period, 0)
  :named(period_behind(label, moved_labels))
}

pub spec fn period_behind(label: Label, moved_labels: SpecMap<Label, Name>) -> PeriodRef {
  (scale, first_name, _) = label
  PeriodRef { scale, period: moved_labels.get(label) else first_name }
}

// What a statement says, if it was made and hasn't been withdrawn.
pub spec fn Evidence.standing(self, key: StatementKey) -> Age? {
  if @withdrawals.get(key) is not none { return none }
  meaning_of(try @statements.get(key), @moved_labels)
}

// Whether the statement is true of this timeline, or doesn't count. One that names an undefined
// period is never true.
pub spec fn Evidence.holds(self, key: StatementKey, timeline: Timeline) -> Bool {
  opaque
  age = timeline.age(key.0)
  said = @standing(key) else return true
  match said {
    :named(period) => any it: Extent {
      runs_over(@scales, period, it) and is_in(key.0, it, timeline)
    }
    :measured(span) => has_tick(span, age)
    :older_than(other) => age > timeline.age(other)
  }
}

// The timeline is a reading of the whole catalog, as NOTES.md defines one.
pub spec fn Evidence.allows(self, timeline: Timeline) -> Bool {
  opaque
  timeline.is_within_limits()
    and are_in_shape(@scales, timeline)
    and every key: StatementKey { @holds(key, timeline) }
}

pub spec fn Evidence.is_consistent(self) -> Bool {
  opaque
  any timeline: Timeline { @allows(timeline) }
}

pub spec fn Evidence.allows_tick(self, point: Point, tick: Int) -> Bool {
  opaque
  any timeline: Timeline { @allows(timeline) and timeline.at(point) == tick }
}

// These are all the ticks that the readings give the point, and no others.
pub spec fn Evidence.gives_ticks(self, point: Point, ticks: Ticks) -> Bool {
  opaque
  every tick: Int { @allows_tick(point, tick) == ticks.has(tick) }
}

pub spec fn Evidence.allows_year(self, number: Name, year: Int) -> Bool {
  opaque
  any timeline: Timeline { @allows(timeline) and year_of(timeline.age(number)) == year }
}

// The span has every year that the specimen could be from, and no other.
pub spec fn Evidence.gives_range(self, number: Name, span: Span) -> Bool {
  opaque
  every year: Int {
    @allows_year(number, year) == (span.min_ma.units <= year < span.max_ma.units)
  }
}

// No reading puts the boundary later than `ma`, and some reading puts it within a year of that.
pub spec fn Evidence.gives_youngest(self, date: Date, ma: Ma) -> Bool {
  (every it: Timeline {
    if @allows(it) { tick_of(ma) <= it.date(date) }
  }) and any it: Timeline { @allows(it) and it.date(date) < tick_of(ma) + ticks_per_year }
}

pub spec fn Evidence.gives_oldest(self, date: Date, ma: Ma) -> Bool {
  (every it: Timeline {
    if @allows(it) { it.date(date) <= tick_of(ma) }
  }) and any it: Timeline { @allows(it) and it.date(date) > tick_of(ma) - ticks_per_year }
}

// The span is the period's widest extent.
pub spec fn Evidence.gives_widest(self, period: Extent, span: Span) -> Bool {
  @gives_youngest(period.end, span.min_ma) and @gives_oldest(period.start, span.max_ma)
}

// Which side of the boundary the readings put the specimen on.
pub spec fn Evidence.side(self, number: Name, date: Date) -> Side {
  opaque
  may_be_younger = any it: Timeline { @allows(it) and it.age(number) < it.date(date) }
  may_be_older = any it: Timeline { @allows(it) and it.age(number) >= it.date(date) }
  if not may_be_younger { :older } else if not may_be_older { :younger } else { :either }
}

// What's known of this point isn't part of any contradiction: whatever the timeline, it can be made
// true without making anything else false. For a specimen that's its statements, and for a boundary
// it's the shape of the scales.
pub spec fn Evidence.can_mend(self, point: Point) -> Bool {
  opaque
  every was: Timeline {
    if was.is_within_limits() { @has_mend(was, point) }
  }
}

pub spec fn Evidence.has_mend(self, was: Timeline, point: Point) -> Bool {
  opaque
  any now: Timeline { @mends(was, point, now) }
}

pub spec fn Evidence.mends(self, was: Timeline, point: Point, now: Timeline) -> Bool {
  opaque
  now.is_within_limits()
    and (if point is :boundary(_) or are_in_shape(@scales, was) { are_in_shape(@scales, now) })
    and every key: StatementKey {
      if point == :specimen(key.0) or @holds(key, was) { @holds(key, now) }
    }
}

// The plainest contradictions really are ruled out, so a slip above can't make them all consistent.
pub proof fn rules_out_clashes(evidence: Evidence, a: StatementKey, b: StatementKey) {
  require evidence.is_consistent(), not evidence.withdrawals.has(a), not evidence.withdrawals.has(b)

  spec first = evidence.statements.get(a)?.age
  spec second = evidence.statements.get(b)?.age

  // No two specimens are each older than the other.
  claim if first is some(:older_than(one)) and second is some(:older_than(other)) {
    one != b.0 or other != a.0
  }

  // Two measurements of a specimen overlap.
  claim if a.0 == b.0 and first is some(:measured(one)) and second is some(:measured(other)) {
    one.min_ma < other.max_ma
  }

  // A period that's named has dates, under the name that it has now.
  claim if first is some(:named(_)) {
    evidence.standing(a) is some(:named(period))
      and any it: Extent { runs_over(evidence.scales, period, it) }
  }
}
