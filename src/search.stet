// The search for specimens of a period, in any scale.
import error
import json { Json }
import server/http { Request, SignedIn }
import server/verbs { Verbs }
import ./routing { PageSize }
import ./specimens { SpecimenView }
import ./state { database, State }
import ./survey { Survey }
import ./terms { Name, PeriodRef, Span }

pub fn add_routes(edit router: http.Router<Text>) { router.read("GET /search", show) }

// `possible` means only possibly, so no specimen is both.
pub type Match = certain | possible

pub fn classify(age: Span, period: Span) -> Match? {
  if age.is_inside(period) { :certain } else if age.overlaps(period) { :possible } else { none }
}

pub data Query is http.Query {
  scale: Name,
  period: Name,
  only: Match? = none,
  from: Text = "",
  limit: PageSize = 100,
}

pub data Results is Json {
  searched: Span,
  certain: List<SpecimenView>,
  possible: List<SpecimenView>,
  next: Text?,
}

fn show(_: SignedIn<Text>, request: Request, query: Query) -> Results {
  database.read(request, state => run(state, query))
}

// A page has up to `limit` specimens between its two lists, in order of their numbers.
pub fn run(state: State, query: Query) -> Results {
  calendar = state.calendar()
  searched = calendar.span(PeriodRef { scale: query.scale, period: query.period })
    else fail error.not_found("there's no such period in that scale")

  var survey = Survey(calendar)
  page = state.specimens.all().page(query.from, query.limit, (number, specimen) => {
    kind = try classify(survey.saved_age(state, number), searched)
    if query.only is some(wanted) and kind != wanted { return none }
    (kind, specimens.view(state, edit survey, number, specimen))
  })

  var results = Results { searched, certain: [], possible: [], next: page.next }
  for (kind, specimen) in page.items {
    match kind {
      :certain => results.certain.push(specimen)
      :possible => results.possible.push(specimen)
    }
  }

  results
}
