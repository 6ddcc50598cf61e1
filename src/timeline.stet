// The things whose place in time is unknown, and what it means to give each of them one.
import ./facts { Kind, tick_of }
import ./terms { Date, Estimate, Name }

pub type Point = specimen(Name) | boundary(Estimate)

pub fn Point.kind(self) -> Kind {
  match self {
    :specimen(_) => :specimen
    :boundary(it) => :boundary(it.bar)
  }
}

// One way that things might really be: a tick for every specimen, and for every estimate.
pub spec data Timeline { ticks: SpecMap<Point, Int> }

pub spec fn Timeline.at(self, point: Point) -> Int {
  @ticks.get(point) else point.kind().limits().first
}

pub spec fn Timeline.age(self, number: Name) -> Int { @at(:specimen(number)) }

pub spec fn Timeline.date(self, date: Date) -> Int {
  match date {
    :exact(ma) => tick_of(ma)
    :estimate(it) => @at(:boundary(it))
  }
}

// Each boundary is within its error bar, and no specimen is as old as the universe.
pub spec fn Timeline.is_within_limits(self) -> Bool {
  every point: Point { point.kind().limits().has(@at(point)) }
}
