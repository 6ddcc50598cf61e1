// How a refused change is explained: by the chain of facts that can't all stand.
import format { Flat }
import json { Json }
import ./terms { BoundaryRef, show, Tie }

pub data Conflict is Json { error: Problem, message: Text, chain: List<Step> }

pub type Problem = undefined_name | circular_definition

// One fact, as a sentence for people and as the place where it can be changed.
pub data Step { text: Text, source: Flat<Source> }

pub type Source = boundary(BoundaryRef)
pub Source is Json { tag = :member("kind") }

pub fn tie_step(boundary: BoundaryRef, tie: Tie) -> Step {
  text = match tie {
    :ma(date) => "{label(boundary)} is at {show(date)} Ma"
    :same_as(other) => "{label(boundary)} is tied to {label(other)}"
  }

  Step { text, source: Flat(:boundary(boundary)) }
}

pub fn label(boundary: BoundaryRef) -> Text { "boundary {boundary.boundary} ({boundary.scale})" }
