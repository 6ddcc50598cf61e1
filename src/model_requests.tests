// How the model's values are written in requests, and named in replies.
import json { Json }
import ./department { measured, named }
import ./slow_model { Boundary, Extent, measured_edges, Period, Said, specimen_count, Tie }
import ./terms { Age, BoundaryRef, Ma, Name }

// None removes the boundary or the period.
pub type Edit = boundary(Boundary, Tie?) | period(Period, Extent?) | rename(Period, Period)
pub type Edits = List<Edit> where it.size <= 3

pub const scale_names: [Str; 2] = ["S", "T"]

// These are in order. Some begin with another, and some have to be escaped in a URL.
pub const numbers: [Str; specimen_count] = ["A", "A/1", "A1", "a &b", "é"]

pub fn ma(date: Int) -> Ma { Ma.units(date * 1_000_000) }

pub fn age_for(said: Said) -> Age {
  match said {
    :named(scale, period) => named(scale_names[scale], "p{period}")
    :measured(a, b) => measured(ma(measured_edges(a, b).0), ma(measured_edges(a, b).1))
    :older_than(other) => :older_than(numbers[other])
  }
}

// The server's own types can't hold an error bar that reaches outside time.
pub data TieJson is Json { ma: Ma? = none, plus_minus: Ma? = none, same_as: BoundaryRef? = none }

pub data RenameJson is Json { period: Name, to: Name }

pub data Changes is Json {
  boundaries: Map<Name, TieJson?> = Map(),
  periods: Map<Name, terms.Period?> = Map(),
  rename: RenameJson? = none,
}

pub fn changes_for(edits: [Edit]) -> Changes {
  var changes = Changes {}
  for it in edits {
    match it {
      :boundary(name, tie) => changes.boundaries["b{name}"] = tie.map(given => match given {
        :at(date) => TieJson { ma: ma(date) }
        :about(date, error) => TieJson { ma: ma(date), plus_minus: ma(error) }
        :same_as(scale, other) => TieJson {
          same_as: BoundaryRef { scale: scale_names[scale], boundary: "b{other}" },
        }
      })
      :period(name, extent) => changes.periods["p{name}"] = extent.map(given => terms.Period {
        start: "b{given.start}",
        end: "b{given.end}",
        parent: if given.parent is some(parent) { "p{parent}" } else { none },
      })
      :rename(period, to) => changes.rename = RenameJson { period: "p{period}", to: "p{to}" }
    }
  }

  changes
}

pub fn digit_in(name: Str) -> Int {
  name[1..].to_int() else panic("a name is a letter and a digit")
}
