// What the routes have in common.
import error
import json
import server/http { Request, Response, SignedIn }
import server/saved_state { Tx }
import ./conflict { Conflict }
import ./state { database, State }
import ./terms { Name }

pub type PageSize = Int where 1 <= it <= 1_000

// `from` is the previous page's `next`.
pub data Paging is http.Query { from: Text = "", limit: PageSize = 100 }

// What a route's `:name*` matches. `http.WithSlashes` won't do, since it takes a lone U+FFFD for a
// segment that couldn't be decoded, and that's a valid name. So this decodes what was sent.
pub data Segment { text: Text }

pub Segment is http.Input {
  source = :starred
  fn read(request: Request, name: Str) -> Segment {
    place = request.route().split('/').list().find(":{name}*") else panic("the route has that name")
    sent = request.target().cut('?').0.split('/').get(place) else panic("the path fits its route")
    Segment { text: error.found(sent.percent_decode()) }
  }
}

// Nothing is found under a name that nothing could have.
pub fn name_in(segment: Segment) -> Name { error.found(Name.of(segment.text)) }

// Makes a change, or answers its Conflict with 409 and the chain.
pub fn write_or_explain(
  request: Request,
  caller: SignedIn<Text>,
  change: fn(edit State, edit Tx) -> Response fails Conflict | error.Error,
) -> Response {
  database.write(request, caller, (state, tx) => {
    before = copy state
    change(edit state, edit tx) catch Conflict(conflict) {
      // The store discards a change that answers with a 4xx, but the rules' proofs don't know that.
      state = before
      http.json(409, json.encode(conflict))
    }
  })
}
