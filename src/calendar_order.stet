// The order that the periods put on their boundaries' true dates, wherever in their error bars
// those lie.
part of calendar

// One edge of a period.
pub data Mark { period: PeriodRef, edge: Edge, date: Date }

// One edge is older than another. That's always so by `ma`, which the calendar has checked.
pub data Rule { younger: Mark, older: Mark, gap: Gap }
  where younger.date.ma().units + gap <= older.date.ma().units

// The estimates that the boundaries lead to, each as often as it's led to.
pub fn Calendar.estimates(self) -> List<Estimate> {
  claim if result.is_empty() { @is_exact() }

  var estimates = List<Estimate>()
  for _, date in @dates {
    if date is :estimate(it) { estimates.push(it) }
  }

  estimates
}

// The periods that start or end at an estimate.
pub fn Calendar.inexact_periods(self) -> List<PeriodRef> {
  claim every it: PeriodRef {
    if @extent(it) is some(extent) and not extent.is_exact() { result.has(it) }
  }

  @extents.keys().filter(period => not @dated(period).is_exact())
}

pub fn Calendar.rules(self) -> List<Rule> {
  proved require @follows(@scales())
  claim every timeline: Timeline {
    all_hold(result, timeline) == keep_shape(@scales(), timeline)
  }

  var rules = List<Rule>()
  for scale, definition in @definitions {
    for parent, family in families_of(scale, definition.periods) {
      rules += @family_rules(parent.map(period => PeriodRef { scale, period }), family)
    }
  }

  rules
}

// Each sibling is only compared with the next, since the rest follows.
fn Calendar.family_rules(self, parent: PeriodRef?, family: [PeriodRef]) -> List<Rule> {
  youngest_first = family.sorted_by(name => @dated(name).end.ma())
  var rules = List<Rule>()
  for i, name in youngest_first {
    (start, end) = (@mark(name, :start), @mark(name, :end))
    rules.push(Rule { younger: end, older: start, gap: 1 })
    if parent is some(outer) {
      rules.push(Rule { younger: @mark(outer, :end), older: end, gap: 0 })
      rules.push(Rule { younger: start, older: @mark(outer, :start), gap: 0 })
    }

    if i > 0 {
      rules.push(Rule { younger: @mark(youngest_first[i - 1], :start), older: end, gap: 0 })
    }
  }

  rules
}

fn Calendar.mark(self, period: PeriodRef, edge: Edge) -> Mark {
  extent = @dated(period)
  Mark { period, edge, date: if edge == :start { extent.start } else { extent.end } }
}

// Says why the rule holds, from the date of its younger edge to the date of its older one.
pub fn Calendar.trace_rule(self, rule: Rule) -> List<Step> {
  @trace(rule.younger.period, rule.younger.edge).reversed()
    + @trace(rule.older.period, rule.older.edge)
}
