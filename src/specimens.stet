// The routes for specimens.
import error
import json { Json }
import server/http { Created, Reply, Request, Response, SignedIn }
import server/verbs { Verbs }
import ./access { Researcher }
import ./routing { name_in, Paging, Segment }
import ./state { database, sign, Specimen, State }
import ./survey { Survey }
import ./terms { Name, Remark, Span }

pub fn add_routes(edit router: http.Router<Text>) {
  router.write("POST /specimens", add)
  router.read("GET /specimens", list)
  router.read("GET /specimens/:number*", show)
}

pub data SpecimenView is Json {
  number: Name,
  description: Text,
  added_by: Text,
  added_at: Moment,
  age: Span,
}

pub fn view(number: Name, specimen: Specimen, age: Span) -> SpecimenView {
  SpecimenView {
    number,
    description: specimen.description,
    added_by: specimen.signature.name,
    added_at: specimen.signature.at,
    age,
  }
}

fn look_up(state: State, number: Name) -> SpecimenView {
  claim if succeeds and state.evidence().is_consistent() {
    state.evidence().gives_range(number, result.age)
  }

  specimen = error.found(state.specimens.get(number))
  var survey = Survey(state, state.calendar())
  view(number, specimen, survey.saved_age(number))
}

fn show(_: SignedIn<Text>, request: Request, number: Segment) -> SpecimenView {
  database.read(request, state => look_up(state, name_in(number)))
}

data Specimens is Json { specimens: List<SpecimenView>, next: Text? }

fn list(_: SignedIn<Text>, request: Request, paging: Paging) -> Specimens {
  database.read(request, state => {
    var survey = Survey(state, state.calendar())
    page = state.specimens.all().page(paging.from, paging.limit, (number, specimen) => {
      view(number, specimen, survey.saved_age(number))
    })

    Specimens { specimens: page.items, next: page.next }
  })
}

data NewSpecimen is Json { number: Name, description: Remark = "" }

fn add(researcher: Researcher, request: Request, new: NewSpecimen) -> Response {
  database.write(request, researcher.caller, (state, tx) => {
    if state.specimens.has(new.number) {
      fail error.conflict("a specimen already has that number", code: "taken")
    }

    state.specimens.insert(new.number, Specimen {
      description: new.description,
      signature: sign(tx),
    })

    Created(look_up(state, new.number)).respond()
  })
}
