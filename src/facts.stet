// What's known about a group of points in time, which are specimens' ages and boundaries' dates.
// It knows nothing of names or storage: points, statements and precedences are numbered from 0.
import graph { Graph }
import ./terms { ErrorBar, Ma, Range, Span }

// Ages here are in ticks, and "older" means by at least one. A tick is far shorter than the year
// that dates are given to, so any real number of points can be in order within one year.
pub const ticks_per_year = 100_000_000

pub type Tick = Int where 0 <= it <= 13_800_000_000 * ticks_per_year

pub fn tick_of(ma: Ma) -> Tick { ma.units * ticks_per_year }

// Both ends are included.
pub data Ticks { first: Tick, last: Tick } where first <= last

pub spec fn Ticks.has(self, tick: Int) -> Bool { @first <= tick <= @last }

// A specimen's range, rounded outward.
pub fn Ticks.whole_years(self) -> Span {
  Span { min_ma: Ma.units(@first / ticks_per_year), max_ma: Ma.units(@last / ticks_per_year + 1) }
}

// A boundary's range, rounded outward.
pub fn Ticks.range(self) -> Range {
  Range {
    min_ma: Ma.units(@first / ticks_per_year),
    max_ma: Ma.units(@last.ceil_div(ticks_per_year)),
  }
}

// A boundary with an exact date isn't a point. It's a floor or a ceiling for those next to it.
pub type Kind = specimen | boundary(ErrorBar)

// Where a point could be if nothing else were known.
pub fn Kind.limits(self) -> Ticks {
  match self {
    :specimen => Ticks { first: 0, last: tick_of(13_800) - 1 }
    :boundary(bar) => Ticks { first: tick_of(bar.youngest()), last: tick_of(bar.oldest()) }
  }
}

// Whether one point is always younger than another, is always at least as old, or may be either.
pub type Side = younger | older | either

// A precedence is an order that a scale's periods put on two of their edges.
pub type Reason = statement(Size) | precedence(Size) | error_bar

// The fewest ticks between two things that are in order. It's 0 if they may coincide.
pub type Gap = Int where 0 <= it <= 1

// A floor, which a point is older than, or a ceiling, which it's younger than.
pub data Bound { reason: Reason, point: Size, ma: Ma, gap: Gap }

pub fn Bound.is_below(self, age: Int) -> Bool { tick_of(@ma) + @gap <= age }
pub fn Bound.is_above(self, age: Int) -> Bool { age <= tick_of(@ma) - @gap }

// One point is older than another.
pub data Link { reason: Reason, older: Size, younger: Size, gap: Gap }

// Leads from something younger to something older, both by number.
pub trait Directed { ends(self) -> (Int, Int) }

pub Link is Directed {
  fn ends(self) -> (Int, Int) { (@younger, @older) }
}

pub fn graph_of<T: Directed>(count: Size, edges: [T]) -> Graph {
  Graph.from_edges(count, edges.map(it => it.ends())) else panic("the group fits a graph")
}

// A span has its younger edge and not its older one, so a specimen is never level with what's said
// to be older than it. The facts about boundaries alone have to agree, as a calendar's do.
pub data Facts { kinds: List<Kind>, floors: List<Bound>, ceilings: List<Bound>, links: List<Link> }
  where floors.all(it => it.point < kinds.size),
    ceilings.all(it => it.point < kinds.size and (it.gap == 1 or kinds[it.point] is :boundary(_))),
    links.all(it => it.older < kinds.size and it.younger < kinds.size),
    links.all(it => it.gap == 1 or kinds[it.younger] is :boundary(_))

pub fn Facts.count(self) -> Size { @kinds.size }

pub fn Facts.has_boundaries(self) -> Bool { @kinds.any(kind => kind is :boundary(_)) }

// Whether all the facts are true if the points have these ages.
pub spec fn allows(facts: Facts, ages: [Int]) -> Bool {
  ages.size == facts.kinds.size
    and (every i in 0..ages.size { facts.kinds[i].limits().has(ages[i]) })
    and (every it in facts.floors { tick_of(it.ma) + it.gap <= ages[it.point] })
    and (every it in facts.ceilings { ages[it.point] + it.gap <= tick_of(it.ma) })
    and (every it in facts.links { ages[it.younger] + it.gap <= ages[it.older] })
}

// Links are listed from the youngest point to the oldest.
pub type Contradiction = ring(Ring) | squeeze(Squeeze)

// A point would be older than itself.
pub data Ring { links: List<Link> }
  where links.any(link => link.gap == 1) and leads(links[0].younger, links, links[0].younger)

// The ceiling's point is the floor's, or is older. Yet there's no room between the two.
pub data Squeeze { floor: Bound, links: List<Link>, ceiling: Bound }
  where leads(floor.point, links, ceiling.point),
    ceiling.ma <= floor.ma,
    ceiling.gap == 1 or links.any(link => link.gap == 1)

// Whether the links lead from one point to the other, each starting where the last one ended.
fn leads(from: Size, links: [Link], to: Size) -> Bool {
  if links.is_empty() { return from == to }
  links[0].younger == from
    and links[links.size - 1].older == to
    and every i in 1..links.size { links[i].younger == links[i - 1].older }
}

pub spec fn Contradiction.is_drawn_from(self, facts: Facts) -> Bool {
  match self {
    :ring(it) => every link in it.links { facts.links.has(link) }
    :squeeze(it) => facts.has_floor(it.floor)
      and facts.has_ceiling(it.ceiling)
      and every link in it.links { facts.links.has(link) }
  }
}

// The ends of an error bar count too.
pub spec fn Facts.has_floor(self, it: Bound) -> Bool {
  @floors.has(it) or (@bar_behind(it) is some(bar) and it.ma == bar.youngest())
}

pub spec fn Facts.has_ceiling(self, it: Bound) -> Bool {
  @ceilings.has(it) or (@bar_behind(it) is some(bar) and it.ma == bar.oldest())
}

spec fn Facts.bar_behind(self, it: Bound) -> ErrorBar? {
  if it.reason is :error_bar and it.gap == 0 and @kinds.get(it.point) is some(:boundary(bar)) {
    bar
  } else {
    none
  }
}
