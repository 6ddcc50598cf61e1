// Dates every boundary and period of every time scale, and refuses definitions that don't fit
// together.
import graph
import json { Json }
import ./conflict { Conflict, contradiction, undefined, period_step, Step, tie_step }
import ./terms { BoundaryRef, Edge, Ma, Name, Period, PeriodRef, Span, Tie }

// A time scale, as its curator wrote it.
pub data Definition is Json {
  boundaries: Map<Name, Tie> = Map(),
  periods: Map<Name, Period> = Map(),
}

pub fn Definition.size(self) -> Int { @boundaries.size + @periods.size }

// New definitions for some of a scale's names. None removes the name.
pub data Changes is Json {
  boundaries: Map<Name, Tie?> = Map(),
  periods: Map<Name, Period?> = Map(),
}

pub fn Definition.apply(edit self, changes: Changes) {
  overwrite(edit @boundaries, changes.boundaries)
  overwrite(edit @periods, changes.periods)
}

fn overwrite<T: Copy + Owned>(edit entries: Map<Name, T>, changes: Map<Name, T?>) {
  for name, change in changes {
    if change is some(entry) {
      entries[name] = entry
    } else if entries.swap_remove(name) is none {
      fail Conflict { error: :undefined_name, message: "there's no {name} to remove", chain: [] }
    }
  }
}

// All the scales at one moment, with the dates that follow from them.
pub type Calendar {
  definitions: Frozen<Map<Name, Definition>>,
  dates: Map<BoundaryRef, Ma> = Map(),
  spans: Map<PeriodRef, Span> = Map(),
}

// Fails with a Conflict unless the definitions fit together.
pub fn Calendar.new(take scales: Map<Name, Definition>) -> Calendar {
  definitions = Frozen.of(scales)
  var calendar = Calendar { definitions }
  for scale, definition in definitions {
    for boundary, _ in definition.boundaries { calendar.add_date(BoundaryRef { scale, boundary }) }
    for period, _ in definition.periods { calendar.add_span(PeriodRef { scale, period }) }
    calendar.check_parents(scale, definition.periods)
    calendar.check_siblings(scale, definition.periods)
  }

  calendar
}

pub fn Calendar.date(self, boundary: BoundaryRef) -> Ma? { @dates.get(boundary) }

pub fn Calendar.span(self, period: PeriodRef) -> Span? { @spans.get(period) }

// The periods that have another span in `later`, or are gone from it.
pub fn Calendar.periods_changed_in(self, later: Calendar) -> List<PeriodRef> {
  @spans.keys().filter(period => later.span(period) != @span(period))
}

// Says how one edge of a period is dated: the period, and then each tie on the way to the date.
pub fn Calendar.trace(self, name: PeriodRef, edge: Edge) -> List<Step> {
  period = @period(name)
  [period_step(name, period)] + @trace_ties(name.scale, period.boundary(edge))
}

// The same for both edges, from the date of its start to the date of its end.
fn Calendar.trace_span(self, name: PeriodRef) -> List<Step> {
  @trace(name, :start).reversed() + @trace_ties(name.scale, @period(name).end)
}

fn Calendar.trace_ties(self, scale: Name, boundary: Name) -> List<Step> {
  var steps = List<Step>(), at = BoundaryRef { scale, boundary }
  loop {
    tie = @tie(at) else panic("a dated boundary's ties all exist")
    steps.push(tie_step(at, tie))
    :same_as(next) = tie else return steps
    at = next
  }
}

fn Calendar.period(self, name: PeriodRef) -> Period {
  @definitions.get(name.scale)?.periods.get(name.period) else panic("the period is defined")
}

fn Calendar.tie(self, boundary: BoundaryRef) -> Tie? {
  definition = try @definitions.get(boundary.scale)
  definition.boundaries.get(boundary.boundary)
}

// Dates every boundary on the way from `first` to a date, so that no tie is followed twice.
fn Calendar.add_date(edit self, first: BoundaryRef) {
  var followed = Map<BoundaryRef, Tie>()
  date = @follow_ties(first, edit followed)
  for boundary, _ in followed { @dates[boundary] = date }
}

fn Calendar.follow_ties(self, first: BoundaryRef, edit followed: Map<BoundaryRef, Tie>) -> Ma {
  var at = first
  loop {
    if @dates.get(at) is some(known) { return known }
    if followed.has(at) { fail loop_of_ties(followed, at) }
    tie = @tie(at) else fail undefined("{at}", steps_of(followed))
    followed[at] = tie
    match tie {
      :ma(date) => return date
      :same_as(next) => at = next
    }
  }
}

fn loop_of_ties(followed: Map<BoundaryRef, Tie>, repeated: BoundaryRef) -> Conflict {
  start = followed.keys().find(repeated) else panic("it was followed before")
  Conflict {
    error: :circular_definition,
    message: "{repeated} would be tied to itself, and never to a date",
    chain: copy steps_of(followed)[start..],
  }
}

fn steps_of(ties: Map<BoundaryRef, Tie>) -> List<Step> {
  ties.map((boundary, tie) => tie_step(boundary, tie))
}

fn Calendar.add_span(edit self, name: PeriodRef) {
  period = @period(name)
  (start, end) = (@date_edge(name, period, :start), @date_edge(name, period, :end))
  if start <= end {
    fail contradiction("{name} wouldn't start before it ends", @trace_span(name))
  }

  @spans[name] = Span { min_ma: end, max_ma: start }
}

fn Calendar.date_edge(self, name: PeriodRef, period: Period, edge: Edge) -> Ma {
  boundary = BoundaryRef { scale: name.scale, boundary: period.boundary(edge) }
  @date(boundary) else fail undefined("{boundary}", [period_step(name, period)])
}

pub fn Calendar.dated(self, name: PeriodRef) -> Span {
  @span(name) else panic("the period is dated")
}

fn Calendar.check_parents(self, scale: Name, periods: Map<Name, Period>) {
  var nestings = List<(PeriodRef, PeriodRef)>()
  for name, period in periods {
    child = PeriodRef { scale, period: name }
    parent = PeriodRef { scale, period: period.parent else continue }
    outer = @span(parent) else fail undefined("{parent}", [period_step(child, period)])
    inner = @dated(child)
    if not inner.is_inside(outer) {
      edge: Edge = if inner.max_ma > outer.max_ma { :start } else { :end }
      fail contradiction(
        "{child} wouldn't lie inside {parent}",
        @trace(child, edge).reversed() + @trace(parent, edge),
      )
    }

    nestings.push((child, parent))
  }

  // Periods with the same span would each pass as the other's parent.
  if graph.dependency_order(nestings.map(it => it.0), nestings) is :cycle(ring) {
    fail Conflict {
      error: :circular_definition,
      message: "{ring[0]} would be nested in itself",
      chain: ring.map(name => period_step(name, @period(name))),
    }
  }
}

fn Calendar.check_siblings(self, scale: Name, periods: Map<Name, Period>) {
  var families = Map<Name?, List<PeriodRef>>()
  for name, period in periods {
    families.get_or_insert(period.parent, []).push(PeriodRef { scale, period: name })
  }

  for _, family in families {
    youngest_first = family.sorted_by(name => @dated(name).min_ma)
    for i in 1..youngest_first.size {
      (younger, older) = (youngest_first[i - 1], youngest_first[i])
      if @dated(younger).overlaps(@dated(older)) {
        fail contradiction(
          "{younger} and {older} would overlap, though neither is nested in the other",
          @trace_span(older) + @trace_span(younger),
        )
      }
    }
  }
}
