// Works out specimens' ages and boundaries' dates from the scales and the stored statements.
part survey_group, survey_borders, survey_wording, survey_proofs

import ./calendar {
  are_in_shape, Calendar, exact_scales_are_in_shape, fit_together, Precedence, runs_over,
}
import ./chains
import ./conflict { Conflict, contradiction, statement_step, StatementRef, Step, undefined }
import ./evidence { Evidence, meaning_of, reaches_its_ends, rounds_to_range }
import ./facts { allows, Bound, Contradiction, Facts, Gap, Link, Reason, Side, tick_of, Ticks }
import ./labels { statements_naming }
import ./narrowing { allows_tick, are_extremes, is_always_younger, is_never_younger }
import ./state { State, Statement, StatementKey }
import ./terms { Date, Estimate, Extent, Ma, Name, PeriodRef, Range, Span }
import ./timeline { Point, Timeline }

// Remembers the ticks that it has found in one State.
pub type Survey {
  pub readonly state: read State,
  pub readonly calendar: Calendar,
  known_ticks: Map<Point, Ticks> = Map(),
}
  claim @calendar.follows(@state.evidence().scales)
  claim every point, ticks in @known_ticks { is_settled(@state.evidence(), point, ticks) }

pub fn Survey.new(state: State, take calendar: Calendar) -> Survey {
  proved require calendar.follows(state.evidence().scales)

  Survey { state, calendar }
}

// Fails with a Conflict if the facts that bear on this point can't all be true.
pub fn Survey.ticks(edit self, point: Point) -> Ticks {
  spec evidence = (old @state).evidence()

  // The range is exact for the whole catalog, though only one group is read.
  claim if evidence.is_consistent() { succeeds and evidence.gives_ticks(point, result) }

  // No contradiction that involves this point gets past.
  claim if succeeds { evidence.can_mend(point) }

  if @known_ticks.get(point) is some(known) { return known }
  group = group_around(@state, @calendar, point)
  ticks = group.narrow(group.facts(), @state, @calendar)
  for i, member in group.points { @known_ticks[member] = ticks[i] }
  ticks[0]
}

// The same for a specimen, in whole years.
pub fn Survey.age(edit self, number: Name) -> Span {
  spec evidence = (old @state).evidence()
  claim if evidence.is_consistent() { succeeds and evidence.gives_range(number, result) }
  claim if succeeds { evidence.can_mend(:specimen(number)) }

  ticks = @ticks(:specimen(number))
  span = ticks.whole_years()
  proof if evidence.is_consistent() { rounds_to_range(evidence, number, ticks) }
  span
}

// The same, for a State whose statements were all accepted.
pub fn Survey.saved_age(edit self, number: Name) -> Span {
  spec evidence = (old @state).evidence()
  claim if evidence.is_consistent() { evidence.gives_range(number, result) }

  @age(number) catch _ { @state.panic_as_unsound() }
}

// Where a boundary may lie, in a State whose statements were all accepted.
pub fn Survey.range(edit self, date: Date) -> Range {
  spec evidence = (old @state).evidence()
  claim if evidence.is_consistent() {
    evidence.gives_youngest(date, result.min_ma) and evidence.gives_oldest(date, result.max_ma)
  }

  // Statements never take a boundary outside the error bar that its curator gave it.
  claim if evidence.is_consistent() and date is :estimate(it) {
    it.bar.ma - it.bar.plus_minus <= result.min_ma
      and result.max_ma <= it.bar.ma + it.bar.plus_minus
  }

  match date {
    :exact(ma) => Range { min_ma: ma, max_ma: ma }
    :estimate(it) => {
      ticks = @ticks(:boundary(it)) catch _ { @state.panic_as_unsound() }
      proof if evidence.is_consistent() { reaches_its_ends(evidence, :boundary(it), ticks) }
      ticks.range()
    }
  }
}

// All the time that a period may cover.
pub fn Survey.widest(edit self, period: Extent) -> Span {
  spec evidence = (old @state).evidence()
  claim if evidence.is_consistent() { evidence.gives_widest(period, result) }

  Span { min_ma: @range(period.end).min_ma, max_ma: @range(period.start).max_ma }
}

// Fails with a Conflict unless the catalog still has a reading now that the calendar has changed.
// Only the group with the error bars, or one that names a changed period, can have lost its own.
pub fn Survey.check_revision(edit self, before: Calendar) {
  spec evidence = (old @state).evidence()
  proved require fit_together(@state.evidence().scales)
  claim if evidence.is_consistent() { succeeds }
  claim if succeeds { evidence.can_mend_scales() }
  claim if succeeds {
    every period: PeriodRef {
      before.extent(period) is none
        or before.extent(period) == (old @calendar).extent(period)
        or can_mend_all_named(evidence, period)
    }
  }

  if @calendar.estimates().first() is some(estimate) {
    _ = @ticks(:boundary(estimate))
  } else {
    prove every it: Timeline { are_in_shape(evidence.scales, it) } by {
      exact_scales_are_in_shape(@calendar, evidence.scales, it)
    }
  }

  changed = before.periods_changed_in(@calendar)
  for done, period in changed {
    invariant every i in 0..done { can_mend_all_named(evidence, changed[i]) }

    @check_all_named(period)
  }
}

pub spec fn can_mend_all_named(evidence: Evidence, period: PeriodRef) -> Bool {
  every key: StatementKey {
    if period_named(evidence, key) == period { evidence.can_mend(:specimen(key.0)) }
  }
}

fn Survey.check_all_named(edit self, period: PeriodRef) {
  spec evidence = (old @state).evidence()
  claim if evidence.is_consistent() { succeeds }
  claim if succeeds { can_mend_all_named(evidence, period) }

  keys = statements_naming(@state, period)
  for done, key in keys {
    invariant every i in 0..done { evidence.can_mend(:specimen(keys[i].0)) }

    _ = @ticks(:specimen(key.0))
  }
}
