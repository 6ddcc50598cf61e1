// A slow model of SPEC.md and NOTES.md, which tries every age for every specimen. It shares no code
// with the server. model.tests runs the two side by side.

pub const specimen_count = 5

// Both scales use the same few names, so that mixing them up gives a wrong answer.
pub type Scale = Int where 0 <= it < 2
pub type Boundary = Int where 0 <= it < 4
pub type Period = Int where 0 <= it < 3
pub type Specimen = Int where 0 <= it < specimen_count
pub type Date = Int where 0 <= it < 5

// The Ma that each specimen is from. The sixth stands for everything older.
pub type Timeline = [Int; specimen_count]
pub const beyond_dates = 5

// An error bar is 1 or 2 Ma either way.
pub type Tie = at(Date) | same_as(Scale, Boundary) | about(Date, Error)
pub type Error = Int where 1 <= it <= 2

pub data Extent { start: Boundary, end: Boundary, parent: Period? }

pub type Said = named(Scale, Period) | measured(Date, Date) | older_than(Specimen)
pub data Statement { specimen: Specimen, said: Said }

pub data Model {
  ties: Map<(Scale, Boundary), Tie> = Map(),
  periods: Map<(Scale, Period), Extent> = Map(),
  statements: List<Statement> = [],
}

// It's the same period, with the same boundaries, parent, children and specimens. The model keeps
// no record of what was said, so it just changes the name wherever that is.
pub fn Model.renamed(self, scale: Scale, period: Period, to: Period) -> Model {
  var next = copy self
  next.periods[(scale, to)] = next.periods.swap_remove((scale, period)) else panic("it's defined")
  for (own_scale, name), it in copy next.periods {
    if own_scale == scale and it.parent == period { next.periods[(scale, name)].parent = to }
  }

  for edit it in next.statements {
    if it.said == :named(scale, period) { it.said = :named(scale, to) }
  }

  next
}

// Returns none if the ties break off or go round.
pub fn Model.date(self, scale: Scale, boundary: Boundary) -> Date? {
  var at = (scale, boundary)
  for _ in 0..@ties.size {
    match try @ties.get(at) {
      :at(date) | :about(date, _) => return date
      :same_as(next_scale, next) => at = (next_scale, next)
    }
  }

  none
}

// A period's youngest and oldest dates. An edge that has no date sets no limit.
pub fn Model.edges(self, scale: Scale, period: Period) -> (Int, Int) {
  extent = @periods.get((scale, period)) else return (0, beyond_dates + 1)
  (end, start) = (@date(scale, extent.end), @date(scale, extent.start))
  (end else 0, start.map(date => Int(date)) else beyond_dates + 1)
}

// A measurement names its first and its last Ma, in either order.
pub fn measured_edges(a: Date, b: Date) -> (Int, Int) { (min(a, b), max(a, b) + 1) }

// The youngest and oldest dates that a statement allows by itself.
pub fn Model.edges_of(self, said: Said) -> (Int, Int) {
  match said {
    :named(scale, period) => @edges(scale, period)
    :measured(a, b) => measured_edges(a, b)
    :older_than(_) => (0, beyond_dates + 1)
  }
}

pub fn is_between(age: Int, edges: (Int, Int)) -> Bool { edges.0 <= age < edges.1 }

fn all_timelines() -> List<Timeline> {
  List.filled_by(7_776, n => [n % 6, n / 6 % 6, n / 36 % 6, n / 216 % 6, n / 1_296])
}

const every_timeline = all_timelines()

// Specimens that are in order may share a Ma, so long as there's some way to put them all in order.
pub fn Model.timelines(self) -> List<Timeline> {
  var timelines = copy every_timeline, orders = copy every_timeline
  for statement in @statements {
    own = statement.specimen
    match statement.said {
      :named(scale, period) => {
        edges = @edges(scale, period)
        timelines.retain(ages => is_between(ages[own], edges))
      }
      :measured(a, b) => timelines.retain(ages => is_between(ages[own], measured_edges(a, b)))
      :older_than(other) => {
        timelines.retain(ages => ages[own] >= ages[other])
        orders.retain(places => places[own] > places[other])
      }
    }
  }

  if orders.is_empty() { [] } else { timelines }
}

pub fn Model.is_exact(self) -> Bool { not @ties.any((_, tie) => tie is :about(_, _)) }

fn Model.has_reading(self) -> Bool {
  if @is_exact() { not @timelines().is_empty() } else { @allows([]) }
}

// Whether fewer statements than the chain has would conflict, out of its own "older than"s and all
// the names and measurements of the specimens on it.
pub fn Model.has_shortcut_for(self, chain: [Statement]) -> Bool {
  usable = @statements.filter(it => {
    if it.said is :older_than(_) { return chain.has(it) }
    chain.any(step => step.specimen == it.specimen or step.said == :older_than(it.specimen))
  })

  Model { ..self, statements: [] }.conflicts_with_some_of(usable, chain.size - 1)
}

// Tries every way to add up to `count` of these statements.
fn Model.conflicts_with_some_of(self, statements: [Statement], count: Int) -> Bool {
  if count == 0 or statements.is_empty() { return not @has_reading() }
  with_first = Model { ..self, statements: @statements + [statements[0]] }
  with_first.conflicts_with_some_of(statements[1..], count - 1)
    or @conflicts_with_some_of(statements[1..], count)
}

// The errors that these facts may be refused with. If there's none, they have to be accepted.
pub fn Model.errors(self) -> List<Text> {
  var errors = List<Text>()
  if @names_what_is_missing_from(self) { errors.push("undefined_name") }
  if @has_ring_of_ties() or @has_ring_of_parents() { errors.push("circular_definition") }
  if @has_misplaced_period() or not @has_reading() { errors.push("contradiction") }
  errors
}

pub fn Model.names_what_is_missing_from(self, whole: Model) -> Bool {
  @ties.any((_, tie) => tie is :same_as(scale, boundary) and not whole.ties.has((scale, boundary)))
    or @periods.any((name, it) => {
      not whole.ties.has((name.0, it.start))
        or not whole.ties.has((name.0, it.end))
        or (it.parent is some(parent) and not whole.periods.has((name.0, parent)))
    })
    or @statements.any(it => {
      it.said is :named(scale, period) and not whole.periods.has((scale, period))
    })
}

fn Model.has_ring_of_ties(self) -> Bool {
  @ties.keys().any(first => {
    var at = first
    for _ in 0..@ties.size {
      some(:same_as(scale, boundary)) = @ties.get(at) else return false
      at = (scale, boundary)
      if at == first { return true }
    }

    false
  })
}

fn Model.has_ring_of_parents(self) -> Bool {
  @periods.keys().any(first => {
    var at = first
    for _ in 0..@periods.size {
      at = (at.0, @periods.get(at)?.parent else return false)
      if at == first { return true }
    }

    false
  })
}

// Whether both boundaries have dates, and the first is the older.
fn Model.is_older(self, scale: Scale, a: Boundary, b: Boundary) -> Bool {
  @date(scale, a) is some(first) and @date(scale, b) is some(second) and first > second
}

fn Model.has_misplaced_period(self) -> Bool {
  for (scale, name), it in @periods {
    if @date(scale, it.start) is some(start)
        and @date(scale, it.end) is some(end)
        and start <= end {
      return true
    }

    for (other_scale, other_name), other in @periods {
      if other_scale != scale or other_name == name { continue }
      sticks_out = @is_older(scale, it.start, other.start) or @is_older(scale, other.end, it.end)
      overlaps = @is_older(scale, it.start, other.end) and @is_older(scale, other.start, it.end)
      if it.parent == other_name and sticks_out { return true }
      if it.parent == other.parent and overlaps { return true }
    }
  }

  false
}

// With error bars there are too many readings to try. So the rest of this file writes down every
// comparison that a reading has to meet, and answers a question by asking if one more could be met.

// No error bar or measurement reaches past this many Ma.
pub const last_date = 7

pub type Thing = specimen(Specimen) | boundary(Scale, Boundary) | date(Int)

const thing_count = specimen_count + 8 + last_date + 1

fn Thing.index(self) -> Int {
  match self {
    :specimen(it) => it
    :boundary(scale, it) => specimen_count + scale * 4 + it
    :date(it) => specimen_count + 8 + it
  }
}

pub data Comparison { smaller: Thing, larger: Thing, is_strict: Bool }

pub fn less(smaller: Thing, larger: Thing) -> Comparison {
  Comparison { smaller, larger, is_strict: true }
}

pub fn at_most(smaller: Thing, larger: Thing) -> Comparison {
  Comparison { smaller, larger, is_strict: false }
}

fn between(it: Thing, end: Thing, start: Thing) -> List<Comparison> {
  [at_most(end, it), less(it, start)]
}

// A period's end and start.
pub fn Model.ends(self, scale: Scale, period: Period) -> (Thing, Thing)? {
  it = try @periods.get((scale, period))
  (:boundary(scale, it.end), :boundary(scale, it.start))
}

fn Model.comparisons(self) -> List<Comparison> {
  var all = List.filled_by(last_date, date => less(:date(date), :date(date + 1)))
  for it in 0..specimen_count { all.push(at_most(:date(0), :specimen(it))) }
  for (scale, name), tie in @ties {
    (low, high) = match tie {
      :at(date) => (Thing.date(date), Thing.date(date))
      :about(date, error) => (Thing.date(date - error), Thing.date(date + error))
      :same_as(other_scale, other) =>
        (Thing.boundary(other_scale, other), Thing.boundary(other_scale, other))
    }

    all += [at_most(low, :boundary(scale, name)), at_most(:boundary(scale, name), high)]
  }

  for (scale, name), it in @periods {
    (end, start) = @ends(scale, name) else panic("it's defined")
    all.push(less(end, start))
    for (other_scale, other_name), other in @periods {
      if other_scale != scale { continue }
      (other_end, other_start) = @ends(scale, other_name) else panic("it's defined")
      if it.parent == other_name {
        all += [at_most(other_end, end), at_most(start, other_start)]
      }

      if it.parent == other.parent
          and @date(scale, other.start) is some(younger)
          and @date(scale, it.end) is some(older)
          and younger <= older {
        all.push(at_most(other_start, end))
      }
    }
  }

  for statement in @statements {
    own = Thing.specimen(statement.specimen)
    match statement.said {
      :named(scale, period) => if @ends(scale, period) is some((end, start)) {
        all += between(own, end, start)
      }
      :measured(a, b) =>
        all += between(own, :date(measured_edges(a, b).0), :date(measured_edges(a, b).1))
      :older_than(other) => all.push(less(:specimen(other), own))
    }
  }

  all
}

// Whether some reading meets these too. It does unless something would be less than itself.
pub fn Model.allows(self, extra: [Comparison]) -> Bool {
  all = @comparisons() + extra
  var above = List.filled_by(thing_count, i => 1 << i)
  for it in all { above[it.smaller.index()] |= 1 << it.larger.index() }
  for via in 0..thing_count {
    for i in 0..thing_count {
      if (above[i] >> via) & 1 == 1 { above[i] |= above[via] }
    }
  }

  not all.any(it => it.is_strict and (above[it.larger.index()] >> it.smaller.index()) & 1 == 1)
}

// The closest dates that every reading has the thing between. The older is none if there isn't one.
pub fn Model.limits_of(self, thing: Thing) -> (Int, Int?) {
  var youngest = 0, oldest: Int? = none
  for date in 0..=last_date {
    if not @allows([less(thing, :date(date))]) { youngest = date }
    if oldest is none and not @allows([less(:date(date), thing)]) { oldest = date }
  }

  (youngest, oldest)
}

pub fn Model.may_be_in(self, specimen: Specimen, ends: (Thing, Thing)) -> Bool {
  @allows(between(:specimen(specimen), ends.0, ends.1))
}

pub fn Model.may_be_outside(self, specimen: Specimen, ends: (Thing, Thing)) -> Bool {
  @allows([less(:specimen(specimen), ends.0)]) or @allows([at_most(ends.1, :specimen(specimen))])
}
