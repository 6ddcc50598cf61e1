// Dates every boundary and period of every time scale, and refuses definitions that don't fit
// together. It judges them by `ma` alone, whatever their error bars.
part calendar_order, calendar_traces, calendar_spec, calendar_proofs, calendar_renames

import ./conflict { Conflict, contradiction, period_step, Step, tie_step, undefined }
import ./definitions { Definition, Rename }
import ./facts { Gap }
import ./timeline { Timeline }
import ./terms { BoundaryRef, Date, Edge, Estimate, Extent, Name, Period, PeriodRef, Tie }

// All the scales at one moment, with the dates that follow from them.
pub type Calendar {
  definitions: Frozen<Map<Name, Definition>>,
  dates: Map<BoundaryRef, Date> = Map(),
  extents: Map<PeriodRef, Extent> = Map(),
}

// Fails with a Conflict unless the definitions fit together.
pub fn Calendar.new(take scales: Map<Name, Definition>) -> Calendar {
  claim succeeds == fit_together(SpecMap.of(scales))
  claim if succeeds { result.follows(SpecMap.of(scales)) }

  definitions = Frozen.of(scales)
  var calendar = Calendar { definitions }
  for scale, definition in definitions {
    invariant calendar.is_right_so_far() and identical(calendar.definitions, definitions)
    invariant every done, _ in definitions {
      _rest.has(done)
        or (scale_fits(calendar.scales(), done)
          and calendar.has_dates_of(done)
          and calendar.has_extents_of(done))
    }

    calendar.add_scale(scale, definition)
  }

  prove every it: BoundaryRef {
    every date: Date {
      if leads_to(calendar.scales(), it, date) { calendar.dates.has(it) }
    }
  } by {
    follow_one_tie(calendar.scales(), it)
  }

  prove every it: PeriodRef {
    every extent: Extent {
      if runs_over(calendar.scales(), it, extent) { calendar.extents.has(it) }
    }
  }

  calendar
}

pub fn Calendar.date(self, boundary: BoundaryRef) -> Date? { @dates.get(boundary) }

pub fn Calendar.extent(self, period: PeriodRef) -> Extent? { @extents.get(period) }

// The periods that have other dates in `later`, or are gone from it.
pub fn Calendar.periods_changed_in(self, later: Calendar) -> List<PeriodRef> {
  claim every it: PeriodRef {
    @extent(it) is none or later.extent(it) == @extent(it) or result.has(it)
  }

  @extents.keys().filter(period => later.extent(period) != @extent(period))
}

fn Calendar.period(self, name: PeriodRef) -> Period {
  @definitions.get(name.scale)?.periods.get(name.period) else panic("the period is defined")
}

fn Calendar.tie(self, boundary: BoundaryRef) -> Tie? {
  definition = try @definitions.get(boundary.scale)
  definition.boundaries.get(boundary.boundary)
}

fn Calendar.add_scale(edit self, scale: Name, definition: Definition) {
  proved require @is_right_so_far(), identical(@definitions.get(scale), some(definition))
  claim succeeds == scale_fits(old @scales(), scale)
  claim if succeeds {
    @is_right_so_far() and @extends(old self) and @has_dates_of(scale) and @has_extents_of(scale)
  }

  for boundary, _ in definition.boundaries {
    invariant every done, _ in definition.boundaries {
      _rest.has(done) or @dates.has(BoundaryRef { scale, boundary: done })
    }

    prove tie_in(@scales(), BoundaryRef { scale, boundary }) is not none
    @add_date(BoundaryRef { scale, boundary })
  }

  prove @has_dates_of(scale)
  prove every it, date in @dates { leads_to(@scales(), it, date) }
  prove boundaries_have_dates(@scales(), scale)
  for period, _ in definition.periods {
    invariant every done, _ in definition.periods {
      _rest.has(done) or @extents.has(PeriodRef { scale, period: done })
    }

    prove period_in(@scales(), PeriodRef { scale, period }) is not none
    @add_extent(PeriodRef { scale, period })
  }

  prove @has_extents_of(scale)
  prove every it, extent in @extents { runs_over(@scales(), it, extent) }
  prove every it, _ in @extents { period_in(@scales(), it) is not none }
  prove periods_have_extents(@scales(), scale)
  @check_parents(scale, definition.periods)
  check_ancestry(scale, definition.periods)
  @check_siblings(scale, definition.periods)
}

// Dates every boundary on the way from `first` to a date, so that no tie is followed twice.
fn Calendar.add_date(edit self, first: BoundaryRef) {
  proved require @is_right_so_far()
  claim if succeeds {
    @is_right_so_far() and @extends(old self) and @dates.has(first)
  }

  claim if fails {
    every date: Date { not leads_to(old @scales(), first, date) }
  }

  var followed = Map<BoundaryRef, Tie>()
  date = @follow_ties(first, edit followed)
  for boundary, _ in followed { @dates[boundary] = date }
}

fn Calendar.follow_ties(self, first: BoundaryRef, edit followed: Map<BoundaryRef, Tie>) -> Date {
  proved require @is_right_so_far(), followed.is_empty()
  claim if fails {
    every date: Date { not leads_to(@scales(), first, date) }
  }

  claim if succeeds { @dates.has(first) or followed.has(first) }
  claim if succeeds {
    every boundary, _ in followed {
      every date: Date { leads_to(@scales(), boundary, date) == (date == result) }
    }
  }

  var at = first
  loop {
    invariant at == first or followed.has(first)
    invariant every boundary, _ in followed { lead_alike(@scales(), boundary, at) }

    // So if `at` was followed before, these ties go round for ever.
    invariant ties_stay_in(@scales(), followed, at)

    proof follow_one_tie(@scales(), at)
    proof if followed.has(at) { ring_has_no_date(@scales(), followed, at) }
    if @dates.get(at) is some(known) { return known }
    if followed.has(at) { fail loop_of_ties(followed, at) }
    tie = @tie(at) else fail undefined("{at}", steps_of(followed))
    followed[at] = tie
    match tie {
      :ma(ma) => return :exact(ma)
      :about(bar) => return :estimate(Estimate { boundary: at, bar })
      :same_as(next) => at = next
    }
  }
}

fn Calendar.add_extent(edit self, name: PeriodRef) {
  proved require @is_right_so_far(), @has_dates_of(name.scale)
  claim if succeeds {
    @is_right_so_far() and @extends(old self) and @extents.has(name)
  }

  claim if fails {
    every extent: Extent { not runs_over(old @scales(), name, extent) }
  }

  period = @period(name)
  proof follow_one_tie(@scales(), BoundaryRef { scale: name.scale, boundary: period.start })
  proof follow_one_tie(@scales(), BoundaryRef { scale: name.scale, boundary: period.end })
  (start, end) = (@date_edge(name, period, :start), @date_edge(name, period, :end))
  if start.ma() <= end.ma() {
    fail contradiction("{name} wouldn't start before it ends", @trace_span(name))
  }

  @extents[name] = Extent { start, end }
}

fn Calendar.date_edge(self, name: PeriodRef, period: Period, edge: Edge) -> Date {
  boundary = BoundaryRef { scale: name.scale, boundary: period.boundary(edge) }
  @date(boundary) else fail undefined("{boundary}", [period_step(name, period)])
}

pub fn Calendar.dated(self, name: PeriodRef) -> Extent {
  @extent(name) else panic("the period is dated")
}

fn Calendar.check_parents(self, scale: Name, periods: Map<Name, Period>) {
  proved require @is_right_so_far(), @has_just(scale, periods)
  claim succeeds == children_are_inside(@scales(), scale, periods)

  for name, period in periods {
    child = PeriodRef { scale, period: name }
    parent = PeriodRef { scale, period: period.parent else continue }
    outer = @extent(parent) else fail undefined("{parent}", [period_step(child, period)])
    inner = @dated(child)
    prove runs_over(@scales(), child, inner) and runs_over(@scales(), parent, outer)
    if not inner.span().is_inside(outer.span()) {
      edge: Edge = if inner.start.ma() > outer.start.ma() { :start } else { :end }
      fail contradiction(
        "{child} wouldn't lie inside {parent}",
        @trace(child, edge).reversed() + @trace(parent, edge),
      )
    }
  }
}

// Periods with the same span would each pass as the other's parent.
fn check_ancestry(scale: Name, periods: Map<Name, Period>) {
  claim succeeds == none_is_its_own_ancestor(periods)

  var checked = Set<Name>()
  for first, _ in periods {
    checked.add_all(follow_parents(scale, periods, first, checked))
  }
}

// Returns the periods on the way up from `first`, as far as one that's already checked.
fn follow_parents(
  scale: Name,
  periods: Map<Name, Period>,
  first: Name,
  checked: Set<Name>,
) -> Set<Name> {
  proved require every name in checked { has_top(periods, name) }
  claim succeeds == has_top(periods, first)
  claim if succeeds {
    every name in result { has_top(periods, name) }
  }

  var line = Set<Name>(), at = first
  while not checked.has(at) {
    invariant parents_stay_in(periods, line, at) and has_top(periods, at) == has_top(periods, first)
    invariant every name in line { has_top(periods, name) == has_top(periods, first) }

    proof follow_one_parent(periods, at)
    proof if line.has(at) { ring_has_no_top(periods, line, at) }
    if line.has(at) { fail loop_of_parents(scale, periods, line.keys(), at) }
    line.add(at)
    at = periods.get(at)?.parent else break
  }

  line
}

fn Calendar.check_siblings(self, scale: Name, periods: Map<Name, Period>) {
  proved require @is_right_so_far(), @has_just(scale, periods)
  claim succeeds == siblings_are_apart(@scales(), scale, periods)

  families = families_of(scale, periods)
  for _, family in families { @check_family(family) }
}

// Groups the periods by their parents.
fn families_of(scale: Name, periods: Map<Name, Period>) -> Map<Name?, List<PeriodRef>> {
  claim every name, it in periods {
    result.get(it.parent) is some(family) and family.has(PeriodRef { scale, period: name })
  }

  claim every parent, family in result { is_family(family, scale, periods, parent) }

  var families = Map<Name?, List<PeriodRef>>()
  for name, period in periods {
    invariant every done, it in periods {
      _rest.has(done)
        or (families.get(it.parent) is some(family)
          and family.has(PeriodRef { scale, period: done }))
    }

    invariant every parent, family in families { is_family(family, scale, periods, parent) }
    invariant every _, family in families {
      every it in family { not _rest.has(it.period) }
    }

    families.get_or_insert(period.parent, []).push(PeriodRef { scale, period: name })
  }

  families
}

fn Calendar.check_family(self, family: [PeriodRef]) {
  proved require @is_right_so_far(),
    are_distinct(family),
    every name in family { @extents.has(name) }
  claim succeeds == every a in family {
    every b in family { a == b or are_apart(@scales(), a, b) }
  }

  youngest_first = family.sorted_by(name => @dated(name).end.ma())
  prove are_distinct(youngest_first)
  prove every name in youngest_first { @extents.has(name) and family.has(name) }
  for i in 1..youngest_first.size {
    invariant every k in 0..min(i, youngest_first.size) {
      every j in 0..k {
        @extents[youngest_first[j]].start.ma() <= @extents[youngest_first[k]].end.ma()
      }
    }

    (younger, older) = (youngest_first[i - 1], youngest_first[i])
    prove runs_over(@scales(), younger, @extents[younger])
      and runs_over(@scales(), older, @extents[older])
    prove @extents[younger].end.ma() <= @extents[older].end.ma()
    if @dated(younger).span().overlaps(@dated(older).span()) {
      prove younger != older and not are_apart(@scales(), younger, older)
      fail contradiction(
        "{younger} and {older} would overlap, though neither is nested in the other",
        @trace_span(older) + @trace_span(younger),
      )
    }
  }

  prove every k in 0..youngest_first.size {
    every j in 0..k {
      are_apart(@scales(), youngest_first[j], youngest_first[k])
        and are_apart(@scales(), youngest_first[k], youngest_first[j])
    }
  }

  prove every name in family { youngest_first.has(name) }
}
