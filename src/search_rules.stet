// What search's claims mean. This is rule 1 of NOTES.md, and uses none of the code that it judges.
part of search

// A specimen is a match if the evidence lets it be from the period. It's only possibly one if the
// evidence also lets it be from some other time.
spec fn true_match(evidence: Evidence, number: Name, period: Span) -> Match? {
  opaque
  may_be_in = any it: Timeline { evidence.allows(it) and has_tick(period, it.age(number)) }
  may_be_out = any it: Timeline { evidence.allows(it) and not has_tick(period, it.age(number)) }
  if not may_be_in { none } else if may_be_out { :possible } else { :certain }
}

// A page covers the numbers after `after`, up to and including `last`. None leaves that end open.
spec data Stretch { after: Name?, last: Name? }

spec fn Stretch.has(self, number: Name) -> Bool {
  (if @after is some(after) { after < number }) and (if @last is some(last) { number <= last })
}

// The list has each match of this kind in the stretch, unless the other kind was asked for, and
// nothing else. They come once each, in order, and with their own exact ranges.
spec fn lists_just(
  list: [SpecimenView],
  kind: Match,
  state: State,
  period: Span,
  only: Match?,
  stretch: Stretch,
) -> Bool {
  (every number: Name {
    if stretch.has(number) and is_wanted(number, kind, state, period, only) {
      any it in list { it.number == number }
    }
  })
    and (every it in list {
      stretch.has(it.number) and is_wanted(it.number, kind, state, period, only)
    })
    and (every it in list { state.evidence().gives_range(it.number, it.age) })
    and is_in_order(list)
}

spec fn is_wanted(number: Name, kind: Match, state: State, period: Span, only: Match?) -> Bool {
  state.specimens.row(number) is not none
    and true_match(state.evidence(), number, period) == kind
    and (only is none or only == kind)
}

spec fn is_in_order(list: [SpecimenView]) -> Bool {
  every i in 1..list.size { list[i - 1].number < list[i].number }
}

// Judging a specimen by its range is the same as trying every timeline.
proof fn range_decides(evidence: Evidence, number: Name, age: Span, period: Span) {
  claim if evidence.gives_range(number, age) {
    classify(age, period) == true_match(evidence, number, period)
  }

  if evidence.gives_range(number, age) {
    prove every it: Timeline {
      if evidence.allows(it) { has_tick(age, it.age(number)) }
    } by {
      prove evidence.allows_year(number, year_of(it.age(number)))
    }

    // These are the years that settle it.
    prove evidence.allows_year(number, age.min_ma.units)
      and evidence.allows_year(number, age.max_ma.units - 1)
    prove if age.overlaps(period) {
      evidence.allows_year(number, max(age.min_ma.units, period.min_ma.units))
    }
  }
}
