// Which side of a period's edges each specimen is on.
part of survey

// `sides` has the specimens in the boundary's own group. Any other is free of it.
pub type Border { ticks: Ticks, sides: Map<Name, Side> = Map() }

pub data Borders { start: Border, end: Border }

pub fn Border.side_of(self, number: Name, age: Ticks) -> Side {
  @sides.get(number) else side_by_ticks(age, @ticks)
}

fn side_by_ticks(age: Ticks, date: Ticks) -> Side {
  if age.first >= date.last { :older } else if age.last < date.first { :younger } else { :either }
}

pub spec fn Border.divides(self, evidence: Evidence, date: Date) -> Bool {
  every number: Name {
    every age: Ticks {
      if evidence.gives_ticks(:specimen(number), age) {
        @side_of(number, age) == evidence.side(number, date)
      }
    }
  }
}

// This is for a State whose statements were all accepted.
pub fn Survey.borders(edit self, period: Extent) -> Borders {
  spec evidence = (old @state).evidence()
  claim if evidence.is_consistent() {
    result.start.divides(evidence, period.start) and result.end.divides(evidence, period.end)
  }

  // The estimates are all in one group, so either edge leads to it.
  group = match (period.start, period.end) {
    (:estimate(it), _) | (_, :estimate(it)) => group_around(
      @state,
      @calendar,
      :boundary(it),
    ) catch _ {
      @state.panic_as_unsound()
    }
    (:exact(_), :exact(_)) => Group {}
  }

  facts = group.facts()
  ticks = group.narrow(facts, @state, @calendar) catch _ { @state.panic_as_unsound() }
  for i, member in group.points { @known_ticks[member] = ticks[i] }
  Borders {
    start: group.border(proof_only(@state), facts, ticks, period.start),
    end: group.border(proof_only(@state), facts, ticks, period.end),
  }
}

fn Group.border(self, state: ProofOnly<State>, facts: Facts, ticks: [Ticks], date: Date) -> Border {
  spec evidence = state.evidence()
  proved require @stands_for(evidence, facts), are_extremes(facts, ticks)
  claim if evidence.is_consistent() { result.divides(evidence, date) }

  match date {
    :exact(ma) => {
      prove every number: Name {
        every age: Ticks {
          if evidence.gives_ticks(:specimen(number), age) {
            evidence.side(number, date)
              == side_by_ticks(age, Ticks { first: tick_of(ma), last: tick_of(ma) })
          }
        }
      } by {
        if evidence.gives_ticks(:specimen(number), age) {
          ticks_decide_exact(evidence, number, age, ma)
        }
      }

      Border { ticks: Ticks { first: tick_of(ma), last: tick_of(ma) } }
    }
    :estimate(it) => {
      pivot = @positions.get(:boundary(it)) else panic("the group has every estimate")
      sides = narrowing.sides_of(pivot, facts, ticks)
      proof if evidence.is_consistent() { group_decides(self, evidence, facts, ticks, it, pivot) }
      Border { ticks: ticks[pivot], sides: @by_number(sides) }
    }
  }
}

fn Group.by_number(self, sides: [Side]) -> Map<Name, Side> {
  proved require @is_numbered(), sides.size == @points.size
  claim every number: Name {
    result.get(number) == if @positions.get(:specimen(number)) is some(i) { sides[i] } else { none }
  }

  var named = Map<Name, Side>()
  for i, point in @points {
    invariant every number: Name {
      named.get(number)
        == if @positions.get(:specimen(number)) is some(at) and at < i { sides[at] } else { none }
    }

    if point is :specimen(number) { named[number] = sides[i] }
  }

  named
}
