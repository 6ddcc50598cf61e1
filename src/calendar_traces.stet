// Traces periods and boundaries to their dates, as steps for a refusal's chain.
part of calendar

// Says how one edge of a period is dated: the period, and then each tie on the way to the date.
pub fn Calendar.trace(self, name: PeriodRef, edge: Edge) -> List<Step> {
  period = @period(name)
  [period_step(name, period)] + @trace_ties(name.scale, period.boundary(edge))
}

// The same for both edges, from the date of its start to the date of its end.
fn Calendar.trace_span(self, name: PeriodRef) -> List<Step> {
  @trace(name, :start).reversed() + @trace_ties(name.scale, @period(name).end)
}

fn Calendar.trace_ties(self, scale: Name, boundary: Name) -> List<Step> {
  var steps = List<Step>(), at = BoundaryRef { scale, boundary }
  loop {
    tie = @tie(at) else panic("a dated boundary's ties all exist")
    steps.push(tie_step(at, tie))
    :same_as(next) = tie else return steps
    at = next
  }
}

// Says why the precedence holds, from the date of its younger edge to the date of its older one.
pub fn Calendar.trace_precedence(self, precedence: Precedence) -> List<Step> {
  @trace(precedence.younger.period, precedence.younger.edge).reversed()
    + @trace(precedence.older.period, precedence.older.edge)
}

fn loop_of_ties(followed: Map<BoundaryRef, Tie>, repeated: BoundaryRef) -> Conflict {
  start = followed.keys().find(repeated) else panic("it was followed before")
  Conflict {
    error: :circular_definition,
    message: "{repeated} would be tied to itself, and never to a date",
    chain: copy steps_of(followed)[start..],
  }
}

fn steps_of(ties: Map<BoundaryRef, Tie>) -> List<Step> {
  ties.map((boundary, tie) => tie_step(boundary, tie))
}

fn loop_of_parents(
  scale: Name,
  periods: Map<Name, Period>,
  line: [Name],
  repeated: Name,
) -> Conflict {
  start = line.find(repeated) else panic("it was followed before")
  name = PeriodRef { scale, period: repeated }
  Conflict {
    error: :circular_definition,
    message: "{name} would be nested in itself",
    chain: line[start..].map(period => period_step(PeriodRef { scale, period }, periods[period])),
  }
}
