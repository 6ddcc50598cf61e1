// How a refused change is explained: by the chain of facts that can't all stand.
import format { Flat }
import json { Json }
import ./terms { Age, BoundaryRef, Name, Period, PeriodRef, show, Tie }

pub data Conflict is Json { error: Problem, message: Text, chain: List<Step> }

pub type Problem = contradiction | undefined_name | circular_definition

pub fn contradiction(message: Str, take chain: List<Step>) -> Conflict {
  Conflict { error: :contradiction, message, chain }
}

pub fn undefined(what: Str, take chain: List<Step>) -> Conflict {
  Conflict { error: :undefined_name, message: "{what} is needed, but wouldn't exist", chain }
}

// One fact, as a sentence for people and as the place where it can be changed.
pub data Step { text: Text, source: Flat<Source> }

pub data StatementRef { specimen: Name, id: Text }

pub type Source = boundary(BoundaryRef) | period(PeriodRef) | statement(StatementRef)
pub Source is Json { tag = :member("kind") }

pub fn tie_step(boundary: BoundaryRef, tie: Tie) -> Step {
  text = match tie {
    :ma(date) => "{boundary} is at {show(date)} Ma"
    :about(bar) => "{boundary} is at {show(bar.ma)} ± {show(bar.plus_minus)} Ma"
    :same_as(other) => "{boundary} is tied to {other}"
  }

  Step { text, source: Flat(:boundary(boundary)) }
}

pub fn period_step(name: PeriodRef, period: Period) -> Step {
  within = period.parent.map(parent => ", within {parent}") else ""
  text = "{name} runs from {period.start} to {period.end}{within}"
  Step { text, source: Flat(:period(name)) }
}

// `age` is as it was recorded, and `period_now` is its period's present name, if that's another.
pub fn statement_step(statement: StatementRef, age: Age, period_now: Name?, author: Str) -> Step {
  said = match age {
    :named(period) => "is {period}"
    :measured(span) => "measures {show(span.min_ma)} to {show(span.max_ma)} Ma"
    :older_than(other) => "is older than {other}"
  }

  var text = "{statement.specimen} {said}, says {author}"
  if period_now is some(name) { text.add(", and that period is now called {name}") }

  Step { text, source: Flat(:statement(statement)) }
}
