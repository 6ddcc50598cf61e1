// What the routes have in common.
import error
import json
import server/http { Response, WithSlashes }
import ./conflict { Conflict }
import ./terms { Name }

pub type PageSize = Int where 1 <= it <= 1_000

// `from` is the previous page's `next`.
pub data Paging is http.Query { from: Text = "", limit: PageSize = 100 }

// Nothing is found under a name that nothing could have.
pub fn name_in(segment: WithSlashes) -> Name { error.found(Name.of(segment.text)) }

// Answers a Conflict with 409 and its chain. The store discards a change that answers with a 4xx.
pub fn respond_or_explain(respond: fn() -> Response fails Conflict | error.Error) -> Response {
  respond() catch Conflict(conflict) { http.json(409, json.encode(conflict)) }
}
