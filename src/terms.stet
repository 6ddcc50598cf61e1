// The values that the whole catalog is written in.
import bytes { Bytes }
import format
import json { Json }
import unicode

// Names a scale, a boundary, a period or a specimen. Names are compared exactly, since case tells
// many of geology's symbols apart.
pub type Name = Text
  where is_name(it),
    "must be 1 to 100 printable characters, with no space at either end and no . or .. part"

const path_separators = ascii_set("/\\;")

// A name has to work in a path, which can't have "." or ".." between separators, even escaped ones.
pub fn is_name(text: Str) -> Bool {
  1 <= text.char_count() <= 100
    and text == unicode.trim(text)
    and not text.split_in(path_separators).any(part => part == "." or part == "..")
    and not text.char_list().any(char => char.is_unsafe_to_print())
}

// A description, a source or a reason, in someone's own words.
pub type Remark = Text where it.size <= 2_000, "may have at most 2,000 bytes"

// An age in millions of years, to the year. Nothing is older than the universe.
pub type Ma = Decimal(6) where 0 <= it <= 13_800

pub fn show(age: Ma) -> Text { age.text().without_trailing_zeros() }

// A stretch of time. It has the moment `min_ma`, and everything older up to `max_ma`, but not that
// moment itself. So two spans that only touch have nothing in common.
pub data Span is Json { min_ma: Ma, max_ma: Ma }
  where min_ma < max_ma, "min_ma must be less than max_ma"

pub fn Span.is_inside(self, other: Span) -> Bool {
  other.min_ma <= @min_ma and @max_ma <= other.max_ma
}

pub fn Span.overlaps(self, other: Span) -> Bool {
  @min_ma < other.max_ma and other.min_ma < @max_ma
}

// Where a boundary may lie. Both ends are included, and they're the same if its date is exact.
pub data Range is Json { min_ma: Ma, max_ma: Ma }

pub data BoundaryRef is Json, Bytes { scale: Name, boundary: Name }

pub BoundaryRef is Shown {
  fn text(self) -> Text { "boundary {@boundary} ({@scale})" }
}

pub data PeriodRef is Json, Bytes { scale: Name, period: Name }

pub PeriodRef is Shown {
  fn text(self) -> Text { "{@period} ({@scale})" }
}

// A date that's only known to within `plus_minus` of `ma`, either way. Both ends are included.
pub data ErrorBar { ma: Ma, plus_minus: Ma } where plus_minus > 0, stays_in_time(ma, plus_minus)

fn stays_in_time(ma: Ma, plus_minus: Ma) -> Bool { plus_minus <= ma and ma + plus_minus <= 13_800 }

pub fn ErrorBar.youngest(self) -> Ma { @ma - @plus_minus }
pub fn ErrorBar.oldest(self) -> Ma { @ma + @plus_minus }

// What fixes a boundary: an exact date, another boundary, or a date with an error bar.
pub type Tie = ma(Ma) | same_as(BoundaryRef) | about(ErrorBar)

pub Tie is Json {
  fn put_to(self, edit out: json.Out, levels: format.Levels) {
    fields = match self {
      :ma(ma) => TieFields { ma }
      :same_as(other) => TieFields { same_as: other }
      :about(bar) => TieFields { ma: bar.ma, plus_minus: bar.plus_minus }
    }

    fields.put_to(edit out, levels)
  }

  fn get_from<I: format.Reader of json.In>(edit input: I, levels: format.Levels) -> Tie? {
    (try TieFields.get_from(edit input, levels)).tie()
  }
}

// A Tie, as it's written in JSON.
data TieFields { ma: Ma? = none, plus_minus: Ma? = none, same_as: BoundaryRef? = none }
  where (ma is none) != (same_as is none), "must have either ma or same_as",
    plus_minus is none or same_as is none, "can't have plus_minus with same_as",
    stays_in_time(ma else 0, plus_minus else 0), "must have its error bar within 0 to 13,800 Ma"

TieFields is Json { null_is_none = false }

fn TieFields.tie(self) -> Tie {
  if @same_as is some(other) { return :same_as(other) }
  ma = @ma else panic("it has one or the other")
  if @plus_minus is some(plus_minus) and plus_minus > 0 {
    :about(ErrorBar { ma, plus_minus })
  } else {
    :ma(ma)
  }
}

// A boundary that has an error bar of its own. All that are tied to it share its one true date.
pub data Estimate { boundary: BoundaryRef, bar: ErrorBar }

// What a boundary's ties lead to.
pub type Date = exact(Ma) | estimate(Estimate)

pub fn Date.ma(self) -> Ma {
  match self {
    :exact(ma) => ma
    :estimate(it) => it.bar.ma
  }
}

// The dates that a period runs between.
pub data Extent { start: Date, end: Date } where end.ma() < start.ma()

// Going by `ma` alone.
pub fn Extent.span(self) -> Span { Span { min_ma: @end.ma(), max_ma: @start.ma() } }

pub fn Extent.is_exact(self) -> Bool { @start is :exact(_) and @end is :exact(_) }

// A named stretch of time, of any rank. It starts at the older of its boundaries. Those, and its
// parent, are in its own scale.
pub data Period is Json { start: Name, end: Name, parent: Name? }

pub type Edge = start | end

pub fn Period.boundary(self, edge: Edge) -> Name {
  match edge {
    :start => @start
    :end => @end
  }
}

// What a researcher says about a specimen's age. A name stays a name, and never becomes its dates.
pub type Age = named(PeriodRef) | measured(Span) | older_than(Name)
pub Age is Json

expect is_name("K/Pg") and is_name("Jiangshanian 江山") and is_name("é".repeat(100))
expect not is_name(each("", " a", "a ", "a\nb", ".", "..", "a/../b", "a".repeat(101)))
