// Dates every boundary of every time scale, and refuses definitions that don't fit together.
import json { Json }
import ./conflict { Conflict, label, Step, tie_step }
import ./terms { BoundaryRef, Ma, Name, Tie }

// A time scale, as its curator wrote it.
pub data Definition is Json { boundaries: Map<Name, Tie> = Map() }

// All the scales at one moment, with the dates that follow from them.
pub type Calendar { definitions: Map<Name, Definition>, dates: Map<BoundaryRef, Ma> = Map() }

pub fn Calendar.new(take definitions: Map<Name, Definition>) -> Calendar {
  var calendar = Calendar { definitions }
  for boundary in calendar.boundaries() { calendar.add_date(boundary) }
  calendar
}

pub fn Calendar.date(self, boundary: BoundaryRef) -> Ma? { @dates.get(boundary) }

fn Calendar.boundaries(self) -> List<BoundaryRef> {
  var all = List<BoundaryRef>()
  for scale, definition in @definitions {
    for boundary, _ in definition.boundaries { all.push(BoundaryRef { scale, boundary }) }
  }

  all
}

fn Calendar.tie(self, boundary: BoundaryRef) -> Tie? {
  definition = try @definitions.get(boundary.scale)
  definition.boundaries.get(boundary.boundary)
}

// Dates every boundary on the way from `first` to a date, so that no tie is followed twice.
fn Calendar.add_date(edit self, first: BoundaryRef) {
  var followed = Map<BoundaryRef, Tie>()
  date = @follow_ties(first, edit followed)
  for boundary, _ in followed { @dates[boundary] = date }
}

fn Calendar.follow_ties(self, first: BoundaryRef, edit followed: Map<BoundaryRef, Tie>) -> Ma {
  var at = first
  loop {
    if @dates.get(at) is some(known) { return known }
    if followed.has(at) { fail loop_of_ties(followed, at) }
    tie = @tie(at) else fail undefined(label(at), steps_of(followed))
    followed[at] = tie
    match tie {
      :ma(date) => return date
      :same_as(next) => at = next
    }
  }
}

fn undefined(what: Str, take chain: List<Step>) -> Conflict {
  Conflict { error: :undefined_name, message: "{what} is needed, but wouldn't exist", chain }
}

fn loop_of_ties(followed: Map<BoundaryRef, Tie>, repeated: BoundaryRef) -> Conflict {
  start = followed.keys().find(repeated) else panic("it was followed before")
  Conflict {
    error: :circular_definition,
    message: "{label(repeated)} would be tied to itself, and never to a date",
    chain: copy steps_of(followed)[start..],
  }
}

fn steps_of(ties: Map<BoundaryRef, Tie>) -> List<Step> {
  ties.map((boundary, tie) => tie_step(boundary, tie))
}
