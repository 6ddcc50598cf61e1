// The search for specimens of a period, in any scale.
import error
import json { Json }
import server/http { Request, SignedIn }
import server/verbs { Verbs }
import ./narrowing { first_tick, has_tick, last_tick }
import ./routing { PageSize }
import ./specimens { SpecimenView }
import ./state { database, State }
import ./survey { Survey }
import ./terms { Name, PeriodRef, Span }

pub fn add_routes(edit router: http.Router<Text>) { router.read("GET /search", show) }

// `possible` means only possibly, so no specimen is both.
pub type Match = certain | possible

pub fn classify(age: Span, period: Span) -> Match? {
  // A match is certain if every age in the range is in the period, and there's no match if none is.
  claim (result == :certain) == every tick: Int {
    if has_tick(age, tick) { has_tick(period, tick) }
  }

  claim (result is none) == every tick: Int { not (has_tick(age, tick) and has_tick(period, tick)) }

  // These are the ages that settle it.
  prove has_tick(age, first_tick(age)) and has_tick(age, last_tick(age))
  prove has_tick(period, first_tick(period))
  if age.is_inside(period) { :certain } else if age.overlaps(period) { :possible } else { none }
}

pub data Query is http.Query {
  scale: Name,
  period: Name,
  only: Match? = none,
  from: Text = "",
  limit: PageSize = 100,
}

pub data Results is Json {
  searched: Span,
  certain: List<SpecimenView>,
  possible: List<SpecimenView>,
  next: Text?,
}

fn show(_: SignedIn<Text>, request: Request, query: Query) -> Results {
  database.read(request, state => run(state, query))
}

// A page has up to `limit` specimens between its two lists, in order of their numbers.
pub fn run(state: State, query: Query) -> Results {
  // Nothing is called certain unless the whole of its range lies inside the period.
  claim if succeeds {
    every it in result.certain {
      result.searched.min_ma <= it.age.min_ma and it.age.max_ma <= result.searched.max_ma
    }
  }

  calendar = state.calendar()
  searched = calendar.span(PeriodRef { scale: query.scale, period: query.period })
    else fail error.not_found("there's no such period in that scale")

  var survey = Survey(state, calendar)
  page = state.specimens.all().page(query.from, query.limit, (number, specimen) => {
    age = survey.saved_age(number)
    kind = try classify(age, searched)
    if query.only is some(wanted) and kind != wanted { return none }
    specimens.view(number, specimen, age)
  })

  Results {
    searched,
    certain: page.items.filter(it => classify(it.age, searched) == :certain),
    possible: page.items.filter(it => classify(it.age, searched) == :possible),
    next: page.next,
  }
}
