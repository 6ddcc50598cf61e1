// Puts the chain that chains.stet picked into words.
part of survey

fn Group.explain(
  self,
  facts: Facts,
  state: State,
  calendar: Calendar,
  found: Contradiction,
) -> Conflict {
  (message, steps) = match found {
    :ring(ring) => @explain_ring(state, calendar, ring.links)
    :squeeze(squeeze) => {
      (floor, ceiling) = (squeeze.floor, squeeze.ceiling)
      passed = [floor.point] + squeeze.links.map(link => link.older)
      oldest = passed.filter_map(point => @number_at(point)).pop() else panic("it has a specimen")
      (at_least, under) = (terms.show(floor.ma), terms.show(ceiling.ma))
      (
        "{oldest} would be at least {at_least} Ma old, and younger than {under} Ma",
        @trace(state, calendar, floor.reason, floor.gap)
          + @trace_links(state, calendar, squeeze.links)
          + @trace(state, calendar, ceiling.reason, ceiling.gap),
      )
    }
  }

  contradiction(message, chains.steps_to_show(facts, steps))
}

// A ring that passes boundaries is shown from one of them round to itself.
fn Group.explain_ring(self, state: State, calendar: Calendar, links: [Link]) -> (Text, List<Step>) {
  for i, link in links {
    if @number_at(link.younger) is some(number) and @points[link.older] is :boundary(it) {
      return (
        "{number} would be at least as old as {it.boundary}, and younger than it",
        @trace_links(state, calendar, links[i + 1..] + links[..=i]),
      )
    }
  }

  number = @number_at(links[0].younger) else panic("boundaries alone don't conflict")
  ("{number} would be older than itself", @trace_links(state, calendar, links))
}

fn Group.number_at(self, point: Size) -> Name? {
  if @points[point] is :specimen(number) { number } else { none }
}

fn Group.trace_links(self, state: State, calendar: Calendar, links: [Link]) -> List<Step> {
  links.flat_map(link => @trace(state, calendar, link.reason, link.gap))
}

// Says why one place is older than another, from the younger to the older. Each period's edge is
// followed to its date, so an error bar needs no step of its own.
fn Group.trace(self, state: State, calendar: Calendar, reason: Reason, gap: Gap) -> List<Step> {
  match reason {
    :error_bar => []
    :precedence(i) => calendar.trace_precedence(@precedences[i])
    :statement(i) => {
      said = state.statements.get(@statements[i]) else panic("the group was read from this State")
      own: List<Step> = [step_for(state, @statements[i], said)]
      :named(period) = labels.meaning(state, said) else return own

      // Only at a period's end may a specimen be level with the boundary.
      if gap == 0 {
        calendar.trace(period, :end).reversed() + own
      } else {
        own + calendar.trace(period, :start)
      }
    }
  }
}

fn step_for(state: State, key: StatementKey, statement: Statement) -> Step {
  (specimen, id) = key
  period_now = labels.period_now(state, statement)
  statement_step(StatementRef { specimen, id }, statement.age, period_now, statement.signature.name)
}
