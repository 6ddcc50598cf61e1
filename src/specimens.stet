// The routes for specimens.
import error
import json { Json }
import server/http { Created, Reply, Request, Response, SignedIn }
import server/verbs { Verbs }
import ./access { Researcher }
import ./state { database, sign, Specimen }
import ./terms { Name, Remark }

pub fn add_routes(edit router: http.Router<Text>) { router.write("POST /specimens", add) }

data NewSpecimen is Json { number: Name, description: Remark = "" }

fn add(researcher: Researcher, request: Request, new: NewSpecimen) -> Response {
  database.write(request, researcher.caller, (state, tx) => {
    if state.specimens.has(new.number) {
      fail error.conflict("a specimen already has that number", code: "taken")
    }

    state.specimens.insert(new.number, Specimen {
      description: new.description,
      signature: sign(tx),
    })

    Created(new).respond()
  })
}
