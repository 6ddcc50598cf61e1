// The search for specimens of a period, in any scale.
part search_spec

import codec
import error
import json { Json }
import server/http { Request, SignedIn }
import server/verbs { Verbs }
import ./calendar { are_siblings, has_one_extent, rename_keeps_extent, runs_over }
import ./definitions { Rename }
import ./evidence { Evidence, is_in, may_be_level, rounds_to_range }
import ./facts { Side }
import ./renames { is_renamed, rename_keeps_readings }
import ./routing { PageSize }
import ./specimens { SpecimenView }
import ./state { database, State, StatementKey }
import ./survey { Borders, Survey }
import ./terms { Extent, Name, PeriodRef, Span }
import ./timeline { Timeline }

pub fn add_routes(edit router: http.Router<Text>) { router.read("GET /search", show) }

// `possible` means only possibly, so no specimen is both.
pub type Match = certain | possible

// Goes by which side of each of the period's edges the specimen is on.
table classify(end: Side, start: Side) -> Match? {
  :older   | :younger => :certain
  :younger | _        => none
  _        | :older   => none
  _        | _        => :possible
}

pub data Query is http.Query {
  scale: Name,
  period: Name,
  only: Match? = none,
  from: Text = "",
  limit: PageSize = 100,
}

pub data Results is Json {
  searched: Span,
  certain: List<SpecimenView>,
  possible: List<SpecimenView>,
  next: Text?,
}

fn show(_: SignedIn<Text>, request: Request, query: Query) -> Results {
  database.read(request, state => run(state, query))
}

// A page has up to `limit` specimens between its two lists, in order of their numbers.
pub fn run(state: State, query: Query) -> Results {
  spec period = PeriodRef { scale: query.scale, period: query.period }

  // Nothing is called certain unless the whole of its range lies inside the period's widest extent.
  claim if succeeds and state.is_sound() {
    every it in result.certain {
      result.searched.min_ma <= it.age.min_ma and it.age.max_ma <= result.searched.max_ma
    }
  }

  // Any period that's defined can be searched, between the dates that its ties lead to.
  claim succeeds == any it: Extent { runs_over(state.evidence().scales, period, it) }
  claim if succeeds and state.is_sound() {
    every it: Extent {
      if runs_over(state.evidence().scales, period, it) {
        state.evidence().gives_widest(it, result.searched)
      }
    }
  }

  // A page has just the matches between its two cursors, so the pages together miss none.
  claim if succeeds and state.is_sound() {
    stretch = Stretch { after: number_in(query.from), last: number_in(result.next else "") }
    every it: Extent {
      if runs_over(state.evidence().scales, period, it) {
        lists_just(result.certain, :certain, state, it, query.only, stretch)
          and lists_just(result.possible, :possible, state, it, query.only, stretch)
      }
    }
  }

  // It keeps to the limit, and each cursor is further on than the last, so the pages come to an
  // end.
  claim if succeeds { result.certain.size + result.possible.size <= query.limit }
  claim if succeeds and result.next is some(next) {
    number_in(next) is some(last) and Stretch { after: number_in(query.from), last: none }.has(last)
  }

  var survey = Survey(state, state.calendar())
  extent = survey.calendar.extent(PeriodRef { scale: query.scale, period: query.period })
    else fail error.not_found("there's no such period in that scale")

  page = fill_page(state, edit survey, extent, query, number_in(query.from))
  searched = survey.widest(extent)
  prove if state.is_sound() {
    every it in page.certain { it.age.is_inside(searched) }
  } by {
    prove every it in page.certain { it.age.is_inside(searched) } by {
      certain_is_inside(state.evidence(), it.number, it.age, extent, searched)
    }
  }

  Results {
    searched,
    certain: page.certain,
    possible: page.possible,
    next: page.last.map(number => cursor_after(number)),
  }
}

// A search's cursor begins with this. No name can, and no other list's cursor does.
const cursor_mark = "./"

// The store's own pages aren't used here, since a proof can't tell which rows are on them.
fn cursor_after(number: Name) -> Text {
  claim number_in(result) == number

  cursor_mark + codec.hex(number)
}

// Anything but a cursor asks for the first page, as it does in the other lists.
fn number_in(cursor: Str) -> Name? {
  claim if cursor.is_empty() { result is none }

  bytes = try codec.from_hex(try cursor.strip_prefix(cursor_mark))
  Name.of(try bytes.utf8())
}

// A page ends early once its descriptions are this long.
const max_page_bytes = 1 << 20

// `last` is the number of the page's last match, or none if no match comes after that.
data Page {
  certain: List<SpecimenView> = [],
  possible: List<SpecimenView> = [],
  last: Name? = none,
}

fn Page.size(self) -> Int { @certain.size + @possible.size }

spec fn Page.list(self, kind: Match) -> [SpecimenView] {
  if kind == :certain { @certain } else { @possible }
}

fn fill_page(
  state: State,
  edit survey: Survey,
  searched: Extent,
  query: Query,
  after: Name?,
) -> Page {
  proved require identical(survey.state, state), is_period(state.evidence(), searched)
  claim identical(survey.state, state)
  claim result.size() <= query.limit
  claim if result.last is some(last) { Stretch { after, last: none }.has(last) }
  claim if state.is_sound() {
    lists_just(result.certain, :certain, state, searched, query.only, Stretch {
      after,
      last: result.last,
    })
  }

  claim if state.is_sound() {
    lists_just(result.possible, :possible, state, searched, query.only, Stretch {
      after,
      last: result.last,
    })
  }

  borders = survey.borders(searched)
  var page = Page {}, bytes = 0
  for row in state.specimens.all().after(after) {
    invariant identical(survey.state, state) and page.size() <= query.limit
    invariant if page.last is some(last) {
      Stretch { after, last: none }.has(last) and every number: Name {
        if _rest.rows_left().has(number) { last < number }
      }
    } else {
      page.size() == 0 and bytes == 0
    }

    invariant every kind: Match {
      is_in_order(page.list(kind))
        and every it in page.list(kind) { Stretch { after, last: page.last }.has(it.number) }
    }

    invariant if state.is_sound() {
      every kind: Match {
        every it in page.list(kind) {
          is_wanted(it.number, kind, state, searched, query.only)
            and state.evidence().gives_range(it.number, it.age)
        }
      }
    }

    invariant if state.is_sound() {
      every kind: Match {
        every number: Name {
          if Stretch { after, last: none }.has(number)
              and is_wanted(number, kind, state, searched, query.only) {
            _rest.rows_left().has(number) or any it in page.list(kind) { it.number == number }
          }
        }
      }
    }

    number = row.key()
    (matched, age) = judge(edit survey, borders, proof_only(searched), number)
    kind = matched else continue
    if query.only is some(wanted) and kind != wanted { continue }
    if page.size() == query.limit or bytes >= max_page_bytes { return page }

    found = specimens.view(number, row.value(), age)
    bytes += found.description.size
    page.add(kind, found)
  }

  Page { ..page, last: none }
}

// Returns the specimen's range too.
fn judge(
  edit survey: Survey,
  borders: Borders,
  period: ProofOnly<Extent>,
  number: Name,
) -> (Match?, Span) {
  spec evidence = (old survey.state).evidence()
  proved require is_period(survey.state.evidence(), period)
  proved require if survey.state.evidence().is_consistent() {
    borders.start.divides(survey.state.evidence(), period.start)
      and borders.end.divides(survey.state.evidence(), period.end)
  }

  claim identical(survey.state, old survey.state)
  claim if evidence.is_consistent() {
    result.0 == true_match(evidence, number, period) and evidence.gives_range(number, result.1)
  }

  ticks = survey.ticks(:specimen(number)) catch _ { survey.state.panic_as_unsound() }
  age = ticks.whole_years()
  proof if evidence.is_consistent() {
    rounds_to_range(evidence, number, ticks)
    sides_decide(evidence, number, period)
  }

  (classify(borders.end.side_of(number, ticks), borders.start.side_of(number, ticks)), age)
}

fn Page.add(edit self, kind: Match, take found: SpecimenView) {
  @last = found.number
  match kind {
    :certain => @certain.push(found)
    :possible => @possible.push(found)
  }
}
