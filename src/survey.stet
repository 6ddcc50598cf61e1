// Works out specimens' ages from the stored statements, and puts contradictions into words.
import ./calendar { Calendar }
import ./conflict { Conflict, contradiction, statement_step, StatementRef, Step, undefined }
import ./narrowing { Bound, Contradiction, Facts, Link }
import ./state { State, Statement, StatementKey }
import ./terms { Edge, Name, Span }

// Remembers the ages that it has found, so use it with one State only.
pub type Survey { calendar: Calendar, ages: Map<Name, Span> = Map() }

pub fn Survey.new(take calendar: Calendar) -> Survey { Survey { calendar } }

// Fails with a Conflict if the statements that bear on this specimen can't all be true.
pub fn Survey.age(edit self, state: State, number: Name) -> Span {
  if @ages.get(number) is some(known) { return known }
  group = group_around(state, @calendar, number)
  facts = Facts { count: group.numbers.size, bounds: group.bounds, links: group.links }
  spans = narrowing.narrow(facts) catch found { fail group.explain(state, @calendar, found) }
  for i, member in group.numbers { @ages[member] = spans[i] }
  spans[0]
}

// The same, for a State whose statements were all accepted.
pub fn Survey.saved_age(edit self, state: State, number: Name) -> Span {
  @age(state, number) catch _ { panic("only statements that agree are saved") }
}

// Fails with a Conflict unless the statements still agree under the revised calendar. Only a group
// that names a changed period can have stopped agreeing.
pub fn check_revision(state: State, before: Calendar, revised: Calendar) {
  var survey = Survey(revised)
  for changed in before.periods_changed_in(revised) {
    for key in state.statements
        .all_with_key(it => it.named, (changed.scale, changed.period))
        .keys() {
      _ = survey.age(state, key.0)
    }
  }
}

// Specimens that "older than" statements connect, in either direction. Nothing outside a group can
// affect its ages. Bounds and links refer to `numbers` and `statements` by position.
type Group {
  numbers: List<Name> = [],
  positions: Map<Name, Size> = Map(),
  statements: List<StatementKey> = [],
  bounds: List<Bound> = [],
  links: List<Link> = [],
}

fn group_around(state: State, calendar: Calendar, first: Name) -> Group {
  var group = Group {}, next = 0
  _ = group.include(first)
  while next < group.numbers.size {
    number = group.numbers[next]
    for row in state.statements.all().under(number) {
      if not state.withdrawals.has(row.key()) { group.add(calendar, next, row.key(), row.value()) }
    }

    for key in state.statements.all_with_key(it => it.older_than, number).keys() {
      if not state.withdrawals.has(key) { _ = group.include(key.0) }
    }

    next += 1
  }

  group
}

// Returns the specimen's position, and adds it if it's new.
fn Group.include(edit self, number: Name) -> Size {
  if @positions.get(number) is some(position) { return position }
  position = @numbers.size
  @positions[number] = position
  @numbers.push(number)
  position
}

fn Group.add(edit self, calendar: Calendar, specimen: Size, key: StatementKey, said: Statement) {
  statement = @statements.size
  @statements.push(key)
  match said.age {
    :named(period) => {
      span = calendar.span(period) else fail undefined("{period}", [step_for(key, said)])
      @bounds.push(Bound { statement, specimen, span })
    }
    :measured(span) => @bounds.push(Bound { statement, specimen, span })
    :older_than(other) => {
      younger = @include(other)
      @links.push(Link { statement, older: specimen, younger })
    }
  }
}

fn step_for(key: StatementKey, statement: Statement) -> Step {
  (specimen, id) = key
  statement_step(StatementRef { specimen, id }, statement.age, statement.signature.name)
}

fn Group.explain(self, state: State, calendar: Calendar, found: Contradiction) -> Conflict {
  match found {
    :ring(ring) => contradiction(
      "{@numbers[ring.links[0].younger]} would be older than itself",
      @trace_links(state, ring.links),
    )
    :squeeze(squeeze) => {
      (floor, ceiling) = (squeeze.floor, squeeze.ceiling)
      (at_least, under) = (terms.show(floor.span.min_ma), terms.show(ceiling.span.max_ma))
      contradiction(
        "{@numbers[ceiling.specimen]} would be at least {at_least} Ma old, and younger than {under} Ma",
        @trace_bound(state, calendar, floor, :end).reversed()
          + @trace_links(state, squeeze.links)
          + @trace_bound(state, calendar, ceiling, :start),
      )
    }
  }
}

fn Group.trace_links(self, state: State, links: [Link]) -> List<Step> {
  links.map(link => step_for(@statements[link.statement], @read(state, link.statement)))
}

// The statement, and if it names a period, how that edge of the period is dated.
fn Group.trace_bound(
  self,
  state: State,
  calendar: Calendar,
  bound: Bound,
  edge: Edge,
) -> List<Step> {
  said = @read(state, bound.statement)
  var steps: List<Step> = [step_for(@statements[bound.statement], said)]
  if said.age is :named(period) { steps += calendar.trace(period, edge) }
  steps
}

fn Group.read(self, state: State, statement: Size) -> Statement {
  state.statements.get(@statements[statement]) else panic("the group was read from this State")
}
