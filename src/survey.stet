// Works out specimens' ages from the stored statements, and puts contradictions into words.
part survey_proofs

import ./calendar { Calendar, runs_over }
import ./conflict { Conflict, contradiction, statement_step, StatementRef, Step, undefined }
import ./evidence { all_time, Evidence, has_tick, Timeline, year_of }
import ./facts { allows, Bound, Contradiction, Facts, Kind, Link, Reason }
import ./narrowing { allows_tick }
import ./state { State, Statement, StatementKey }
import ./terms { Edge, Extent, Name, PeriodRef, Span }

// Remembers the ages that it has found in one State.
pub type Survey {
  pub readonly state: read State,
  calendar: Calendar,
  ages: Map<Name, Span> = Map(),
}
  claim @calendar.follows(@state.evidence().scales)
  claim every number, span in @ages { is_settled(@state.evidence(), number, span) }

pub fn Survey.new(state: State, take calendar: Calendar) -> Survey {
  proved require calendar.follows(state.evidence().scales)

  Survey { state, calendar }
}

// Fails with a Conflict if the statements that bear on this specimen can't all be true.
pub fn Survey.age(edit self, number: Name) -> Span {
  spec evidence = (old @state).evidence()

  // The range is exact for the whole catalog, though only one group is read.
  claim if evidence.is_consistent() { succeeds and evidence.gives_range(number, result) }

  // No contradiction that involves this specimen gets past.
  claim if succeeds { evidence.can_mend(number) }

  if @ages.get(number) is some(known) { return known }
  group = group_around(@state, @calendar, number)
  spans = group.narrow(@state, @calendar)
  for i, member in group.numbers { @ages[member] = spans[i] }
  spans[0]
}

// The same, for a State whose statements were all accepted.
pub fn Survey.saved_age(edit self, number: Name) -> Span {
  spec evidence = (old @state).evidence()
  claim if evidence.is_consistent() { evidence.gives_range(number, result) }

  @age(number) catch _ { @state.panic_as_unsound() }
}

// Fails with a Conflict unless the statements still agree under the revised calendar. Only a group
// that names a changed period can have stopped agreeing.
pub fn check_revision(state: State, before: Calendar, revised: Calendar) {
  spec evidence = state.evidence()
  proved require revised.follows(evidence.scales)
  claim if evidence.is_consistent() { succeeds }
  claim if succeeds {
    every period: PeriodRef {
      before.extent(period) is none
        or before.extent(period) == revised.extent(period)
        or can_mend_all_named(evidence, period)
    }
  }

  var survey = Survey(state, revised)
  changed = before.periods_changed_in(revised)
  for done, period in changed {
    invariant every i in 0..done { can_mend_all_named(evidence, changed[i]) }

    survey.check_all_named(period)
  }
}

pub spec fn can_mend_all_named(evidence: Evidence, period: PeriodRef) -> Bool {
  every key: StatementKey {
    if evidence.standing(key) is some(:named(it)) and it == period { evidence.can_mend(key.0) }
  }
}

fn Survey.check_all_named(edit self, period: PeriodRef) {
  spec evidence = (old @state).evidence()
  claim if evidence.is_consistent() { succeeds }
  claim if succeeds { can_mend_all_named(evidence, period) }

  keys = @state.statements.all_with_key(it => it.named, (period.scale, period.period)).keys()
  prove every key: StatementKey {
    if evidence.standing(key) is some(:named(it)) and it == period { keys.has(key) }
  }

  for done, key in keys {
    invariant every i in 0..done { evidence.can_mend(keys[i].0) }

    _ = @age(key.0)
  }
}

// Specimens that "older than" statements connect, in either direction. Nothing outside a group can
// affect its ages. Bounds and links refer to `numbers` and `statements` by position.
type Group {
  numbers: List<Name> = [],
  positions: Map<Name, Size> = Map(),
  statements: List<StatementKey> = [],
  floors: List<Bound> = [],
  ceilings: List<Bound> = [],
  links: List<Link> = [],
}

fn group_around(state: State, calendar: Calendar, first: Name) -> Group {
  spec evidence = state.evidence()
  proved require calendar.follows(evidence.scales)

  // It has all the standing statements that bear on `first`, and no withdrawn ones.
  claim if succeeds {
    result.numbers.get(0) == first
      and result.is_drawn_from(evidence)
      and result.is_complete(evidence)
  }

  claim if fails { not evidence.is_consistent() }

  var group = Group {}, next = 0
  _ = group.include(first)
  while next < group.numbers.size {
    invariant 0 <= next <= group.numbers.size
      and group.numbers.get(0) == first
      and group.is_drawn_from(evidence)
    invariant every i in 0..next { group.has_all_on(evidence, group.numbers[i]) }
    invariant every i in 0..next { group.has_all_older(evidence, group.numbers[i]) }

    number = group.numbers[next]
    group.add_all_on(state, calendar, next, number)
    group.include_all_older(state, number)
    next += 1
  }

  group
}

fn Group.add_all_on(edit self, state: State, calendar: Calendar, specimen: Size, number: Name) {
  spec evidence = state.evidence()
  proved require calendar.follows(evidence.scales),
    @is_drawn_from(evidence),
    @numbers.get(specimen) == number
  claim if succeeds {
    @is_drawn_from(evidence) and @extends(old self) and @has_all_on(evidence, number)
  }

  claim if fails { not evidence.is_consistent() }

  for row in state.statements.all().under(number) {
    invariant @is_drawn_from(evidence) and @extends(old self)
    invariant every key: StatementKey {
      if key.0 == number and evidence.standing(key) is not none {
        _rest.rows_left().has(key) or @statements.has(key)
      }
    }

    if not state.withdrawals.has(row.key()) {
      @add(proof_only(state), calendar, specimen, row.key(), row.value())
    }
  }
}

fn Group.include_all_older(edit self, state: State, number: Name) {
  spec evidence = state.evidence()
  proved require @is_drawn_from(evidence)
  claim @is_drawn_from(evidence) and @extends(old self) and @has_all_older(evidence, number)

  keys = state.statements.all_with_key(it => it.older_than, number).keys()
  prove every key: StatementKey {
    if younger_in(evidence, key) == number { keys.has(key) }
  }

  for done, key in keys {
    invariant every i in 0..done {
      evidence.standing(keys[i]) is none or @positions.has(keys[i].0)
    }

    if not state.withdrawals.has(key) { _ = @include(key.0) }
  }
}

// Returns the specimen's position, and adds it if it's new.
fn Group.include(edit self, number: Name) -> Size {
  proved require @is_numbered()
  claim @is_numbered() and @extends(old self) and @numbers.get(result) == number
  claim result <= old @numbers.size

  if @positions.get(number) is some(position) { return position }
  position = @numbers.size
  @positions[number] = position
  @numbers.push(number)
  position
}

fn Group.add(
  edit self,
  state: ProofOnly<State>,
  calendar: Calendar,
  specimen: Size,
  key: StatementKey,
  said: Statement,
) {
  spec evidence = state.evidence()
  proved require calendar.follows(evidence.scales), @is_drawn_from(evidence)
  proved require @numbers.get(specimen) == key.0, evidence.standing(key) == said.age
  claim if succeeds {
    @is_drawn_from(evidence) and @extends(old self) and @statements.has(key)
  }

  claim if fails {
    every timeline: Timeline { not evidence.holds(key, timeline) }
  }

  reason = Reason.statement(@statements.size)
  @statements.push(key)
  match said.age {
    :named(period) => {
      extent = calendar.extent(period) else fail undefined("{period}", [step_for(key, said)])
      @add_span(reason, specimen, extent.span())
    }
    :measured(span) => @add_span(reason, specimen, span)
    :older_than(other) => {
      younger = @include(other)
      @links.push(Link { reason, older: specimen, younger, gap: 1 })
    }
  }
}

fn Group.add_span(edit self, reason: Reason, point: Size, span: Span) {
  @floors.push(Bound { reason, point, ma: span.min_ma, gap: 0 })
  @ceilings.push(Bound { reason, point, ma: span.max_ma, gap: 1 })
}

fn Group.narrow(self, state: State, calendar: Calendar) -> List<Span> {
  spec evidence = state.evidence()
  proved require @is_drawn_from(evidence), @is_complete(evidence)
  claim if succeeds {
    result.size == @numbers.size
      and every i, number in @numbers { is_settled(evidence, number, result[i]) }
  }

  claim if fails { not evidence.is_consistent() }

  kinds = List.filled(@numbers.size, Kind.specimen)
  facts = Facts { kinds, floors: @floors, ceilings: @ceilings, links: @links }
  prove every timeline: Timeline {
    if evidence.allows(timeline) {
      any ages: List<Int> { allows(facts, ages) }
    }
  } by {
    restrict(self, evidence, facts, timeline)
  }

  ranges = narrowing.narrow(facts) catch found { fail @explain(state, calendar, found) }
  spans = ranges.map(it => it.whole_years())
  prove every i in 0..@numbers.size { is_settled(evidence, @numbers[i], spans[i]) } by {
    range_is_settled(self, evidence, facts, i, spans[i])
  }

  spans
}

fn step_for(key: StatementKey, statement: Statement) -> Step {
  (specimen, id) = key
  statement_step(StatementRef { specimen, id }, statement.age, statement.signature.name)
}

fn Group.explain(self, state: State, calendar: Calendar, found: Contradiction) -> Conflict {
  match found {
    :ring(ring) => contradiction(
      "{@numbers[ring.links[0].younger]} would be older than itself",
      @trace_links(state, ring.links),
    )
    :squeeze(squeeze) => {
      (floor, ceiling) = (squeeze.floor, squeeze.ceiling)
      (at_least, under) = (terms.show(floor.ma), terms.show(ceiling.ma))
      contradiction(
        "{@numbers[ceiling.point]} would be at least {at_least} Ma old, and younger than {under} Ma",
        @trace_bound(state, calendar, floor, :end).reversed()
          + @trace_links(state, squeeze.links)
          + @trace_bound(state, calendar, ceiling, :start),
      )
    }
  }
}

fn Group.trace_links(self, state: State, links: [Link]) -> List<Step> {
  links.map(link => step_for(@key(link.reason), @read(state, link.reason)))
}

// The statement, and if it names a period, how that edge of the period is dated.
fn Group.trace_bound(
  self,
  state: State,
  calendar: Calendar,
  bound: Bound,
  edge: Edge,
) -> List<Step> {
  said = @read(state, bound.reason)
  var steps: List<Step> = [step_for(@key(bound.reason), said)]
  if said.age is :named(period) { steps += calendar.trace(period, edge) }
  steps
}

fn Group.read(self, state: State, reason: Reason) -> Statement {
  state.statements.get(@key(reason)) else panic("the group was read from this State")
}

fn Group.key(self, reason: Reason) -> StatementKey {
  :statement(i) = reason else panic("only statements are read so far")
  @statements[i]
}
