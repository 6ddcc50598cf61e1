// The search for specimens of a period, in any scale.
part search_rules

import codec
import error
import json { Json }
import server/http { Request, SignedIn }
import server/verbs { Verbs }
import ./calendar { Calendar, runs_over }
import ./evidence { Evidence, has_tick, year_of }
import ./facts { tick_of }
import ./routing { PageSize }
import ./specimens { SpecimenView }
import ./state { database, State }
import ./survey { Survey }
import ./terms { Extent, Name, PeriodRef, Span }
import ./timeline { Timeline }

pub fn add_routes(edit router: http.Router<Text>) { router.read("GET /search", show) }

// `possible` means only possibly, so no specimen is both.
pub type Match = certain | possible

pub fn classify(age: Span, period: Span) -> Match? {
  // A match is certain if every age in the range is in the period, and there's no match if none is.
  claim (result == :certain) == every tick: Int {
    if has_tick(age, tick) { has_tick(period, tick) }
  }

  claim (result is none) == every tick: Int { not (has_tick(age, tick) and has_tick(period, tick)) }

  // These are the ages that settle it.
  prove has_tick(age, tick_of(age.min_ma)) and has_tick(age, tick_of(age.max_ma) - 1)
  prove has_tick(period, tick_of(period.min_ma))
  if age.is_inside(period) { :certain } else if age.overlaps(period) { :possible } else { none }
}

pub data Query is http.Query {
  scale: Name,
  period: Name,
  only: Match? = none,
  from: Text = "",
  limit: PageSize = 100,
}

pub data Results is Json {
  searched: Span,
  certain: List<SpecimenView>,
  possible: List<SpecimenView>,
  next: Text?,
}

fn show(_: SignedIn<Text>, request: Request, query: Query) -> Results {
  database.read(request, state => run(state, query))
}

// A page has up to `limit` specimens between its two lists, in order of their numbers.
pub fn run(state: State, query: Query) -> Results {
  spec period = PeriodRef { scale: query.scale, period: query.period }

  // Nothing is called certain unless the whole of its range lies inside the period.
  claim if succeeds {
    every it in result.certain {
      result.searched.min_ma <= it.age.min_ma and it.age.max_ma <= result.searched.max_ma
    }
  }

  // Any period that's defined can be searched, over the span that its ties give it.
  claim succeeds == any it: Extent { runs_over(state.evidence().scales, period, it) }
  claim if succeeds {
    any it: Extent {
      runs_over(state.evidence().scales, period, it) and it.span() == result.searched
    }
  }

  // A page has just the matches between its two cursors, so the pages together miss none.
  claim if succeeds and state.is_sound() {
    stretch = Stretch { after: number_in(query.from), last: number_in(result.next else "") }
    lists_just(result.certain, :certain, state, result.searched, query.only, stretch)
      and lists_just(result.possible, :possible, state, result.searched, query.only, stretch)
  }

  // It keeps to the limit, and each cursor is further on than the last, so the pages come to an
  // end.
  claim if succeeds { result.certain.size + result.possible.size <= query.limit }
  claim if succeeds and result.next is some(next) {
    number_in(next) is some(last) and Stretch { after: number_in(query.from), last: none }.has(last)
  }

  calendar = state.calendar()
  extent = calendar.extent(PeriodRef { scale: query.scale, period: query.period })
    else fail error.not_found("there's no such period in that scale")

  searched = extent.span()
  page = fill_page(state, calendar, searched, query, number_in(query.from))
  Results {
    searched,
    certain: page.certain,
    possible: page.possible,
    next: page.last.map(number => cursor_after(number)),
  }
}

// The store's own pages aren't used here, since a proof can't tell which rows are on them.
fn cursor_after(number: Name) -> Text {
  claim number_in(result) == number

  codec.hex(number)
}

// Anything but a cursor asks for the first page, as it does in the other lists.
fn number_in(cursor: Str) -> Name? {
  claim if cursor.is_empty() { result is none }

  bytes = try codec.from_hex(cursor)
  Name.of(try bytes.utf8())
}

// A page ends early once its descriptions are this long.
const max_page_bytes = 1 << 20

// `last` is the number of the page's last match, or none if no match comes after that.
data Page {
  certain: List<SpecimenView> = [],
  possible: List<SpecimenView> = [],
  last: Name? = none,
}

fn Page.size(self) -> Int { @certain.size + @possible.size }

spec fn Page.list(self, kind: Match) -> [SpecimenView] {
  if kind == :certain { @certain } else { @possible }
}

fn fill_page(
  state: State,
  take calendar: Calendar,
  searched: Span,
  query: Query,
  after: Name?,
) -> Page {
  proved require calendar.follows(state.evidence().scales)
  claim every it in result.certain { it.age.is_inside(searched) }
  claim result.size() <= query.limit
  claim if result.last is some(last) { Stretch { after, last: none }.has(last) }
  claim if state.is_sound() {
    lists_just(result.certain, :certain, state, searched, query.only, Stretch {
      after,
      last: result.last,
    })
  }

  claim if state.is_sound() {
    lists_just(result.possible, :possible, state, searched, query.only, Stretch {
      after,
      last: result.last,
    })
  }

  var survey = Survey(state, calendar), page = Page {}, bytes = 0
  for row in state.specimens.all().after(after) {
    invariant identical(survey.state, state) and page.size() <= query.limit
    invariant if page.last is some(last) {
      Stretch { after, last: none }.has(last) and every number: Name {
        if _rest.rows_left().has(number) { last < number }
      }
    } else {
      page.size() == 0 and bytes == 0
    }

    invariant every kind: Match {
      is_in_order(page.list(kind))
        and every it in page.list(kind) { Stretch { after, last: page.last }.has(it.number) }
    }

    invariant if state.is_sound() {
      every kind: Match {
        every it in page.list(kind) {
          is_wanted(it.number, kind, state, searched, query.only)
            and state.evidence().gives_range(it.number, it.age)
        }
      }
    }

    invariant if state.is_sound() {
      every kind: Match {
        every number: Name {
          if Stretch { after, last: none }.has(number)
              and is_wanted(number, kind, state, searched, query.only) {
            _rest.rows_left().has(number) or any it in page.list(kind) { it.number == number }
          }
        }
      }
    }

    number = row.key()
    age = survey.saved_age(number)
    proof range_decides(state.evidence(), number, age, searched)
    kind = classify(age, searched) else continue
    if query.only is some(wanted) and kind != wanted { continue }
    if page.size() == query.limit or bytes >= max_page_bytes { return page }

    found = specimens.view(number, row.value(), age)
    bytes += found.description.size
    page.add(kind, found)
  }

  Page { ..page, last: none }
}

fn Page.add(edit self, kind: Match, take found: SpecimenView) {
  @last = found.number
  match kind {
    :certain => @certain.push(found)
    :possible => @possible.push(found)
  }
}
