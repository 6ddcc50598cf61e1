// What search's claims mean. This is rule 1 of NOTES.md, and uses none of the code that it judges.
part of search

// A specimen is a match if some reading has it in the period. It's only possibly one if some other
// reading doesn't.
spec fn true_match(evidence: Evidence, number: Name, period: Extent) -> Match? {
  opaque
  may_be_in = any it: Timeline { evidence.allows(it) and is_in(number, period, it) }
  may_be_out = any it: Timeline { evidence.allows(it) and not is_in(number, period, it) }
  if not may_be_in { none } else if may_be_out { :possible } else { :certain }
}

// However wide the error bars, a search finds a specimen for certain under the name that it was
// given, and never under that period's siblings. So a slip above can't blur every match.
pub proof fn names_are_believed(
  state: State,
  key: StatementKey,
  named: PeriodRef,
  searched: PeriodRef,
  extent: Extent,
) {
  require state.is_sound(), state.evidence().standing(key) == :named(named)
  require runs_over(state.evidence().scales, searched, extent)

  spec found = true_match(state.evidence(), key.0, extent)
  claim if searched == named { found == :certain }
  claim if are_siblings(state.evidence().scales, named, searched) { found is none }

  evidence = state.evidence()
  has_one_extent(evidence.scales, named)
  prove every it: Timeline {
    if evidence.allows(it) { evidence.holds(key, it) }
  }

  prove every own: Extent {
    every it: Timeline {
      if are_siblings(evidence.scales, named, searched)
          and runs_over(evidence.scales, named, own)
          and evidence.allows(it) {
        not (is_in(key.0, own, it) and is_in(key.0, extent, it))
      }
    }
  }
}

// A search by the new name is over the same extent as one by the old name was, and any extent has
// the same matches.
pub proof fn rename_keeps_matches(was: Evidence, now: Evidence, scale: Name, rename: Rename) {
  require is_renamed(was, now, scale, rename)
  claim every it: Extent {
    runs_over(now.scales, PeriodRef { scale, period: rename.to }, it)
      == runs_over(was.scales, PeriodRef { scale, period: rename.period }, it)
  }

  claim every number: Name {
    every it: Extent { true_match(now, number, it) == true_match(was, number, it) }
  }

  rename_keeps_extent(was.scales, now.scales, scale, rename, PeriodRef { scale, period: rename.to })
  rename_keeps_readings(was, now, scale, rename)
}

// Whatever could be a catalog number, as any count could, starts a search at its first page.
pub proof fn no_name_is_a_cursor(from: Name) { claim number_in(from) is none }

// A page covers the numbers after `after`, up to and including `last`. None leaves that end open.
spec data Stretch { after: Name?, last: Name? }

spec fn Stretch.has(self, number: Name) -> Bool {
  (if @after is some(after) { after < number }) and (if @last is some(last) { number <= last })
}

// The list has each match of this kind in the stretch, unless the other kind was asked for, and
// nothing else. They come once each, in order, and with their own exact ranges.
spec fn lists_just(
  list: [SpecimenView],
  kind: Match,
  state: State,
  period: Extent,
  only: Match?,
  stretch: Stretch,
) -> Bool {
  (every number: Name {
    if stretch.has(number) and is_wanted(number, kind, state, period, only) {
      any it in list { it.number == number }
    }
  })
    and (every it in list {
      stretch.has(it.number) and is_wanted(it.number, kind, state, period, only)
    })
    and (every it in list { state.evidence().gives_range(it.number, it.age) })
    and is_in_order(list)
}

spec fn is_wanted(number: Name, kind: Match, state: State, period: Extent, only: Match?) -> Bool {
  state.specimens.row(number) is not none
    and true_match(state.evidence(), number, period) == kind
    and (only is none or only == kind)
}

spec fn is_in_order(list: [SpecimenView]) -> Bool {
  every i in 1..list.size { list[i - 1].number < list[i].number }
}

spec fn is_period(evidence: Evidence, extent: Extent) -> Bool {
  any name: PeriodRef { runs_over(evidence.scales, name, extent) }
}

// Judging a specimen against each edge in turn is the same as trying every reading.
proof fn sides_decide(evidence: Evidence, number: Name, period: Extent) {
  require evidence.is_consistent(), is_period(evidence, period)
  claim classify(evidence.side(number, period.end), evidence.side(number, period.start))
    == true_match(evidence, number, period)

  // Being right at the period's end is being in it.
  prove every it: Timeline {
    if evidence.allows(it) { it.date(period.end) < it.date(period.start) }
  }

  // A specimen that may be too young, and may be old enough, may be right at the period's end.
  prove every younger: Timeline {
    every older: Timeline {
      if evidence.allows(younger)
          and younger.age(number) < younger.date(period.end)
          and evidence.allows(older)
          and older.age(number) >= older.date(period.end) {
        any it: Timeline { evidence.allows(it) and is_in(number, period, it) }
      }
    }
  } by {
    may_be_level(evidence, number, period.end, younger, older)
  }
}

// A certain match's range lies inside the period's widest extent.
proof fn certain_is_inside(
  evidence: Evidence,
  number: Name,
  age: Span,
  period: Extent,
  widest: Span,
) {
  require true_match(evidence, number, period) == :certain
  require evidence.gives_range(number, age), evidence.gives_widest(period, widest)
  claim widest.min_ma <= age.min_ma and age.max_ma <= widest.max_ma

  // These are the years that settle it.
  prove evidence.allows_year(number, age.min_ma.units)
    and evidence.allows_year(number, age.max_ma.units - 1)
}
